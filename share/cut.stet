// A cut is a list of clips, in the order that they're shown.
import ./brief { Brief }
import ./footage { Second, Shot, find_shot }

// A part of a shot that's kept, which includes both `first` and `last`.
pub data Clip { shot_id: Int, first: Second, last: Second } where first <= last

pub fn Clip.length(self) -> Int { @last - @first + 1 }

pub fn Clip.keeps(self, second: Int) -> Bool { @first <= second <= @last }

pub fn Clip.overlaps(self, other: Clip) -> Bool {
  @shot_id == other.shot_id and @first <= other.last and other.first <= @last
}

pub fn running_time(clips: [Clip]) -> Int {
  claim result == clips.sum(clip => clip.last - clip.first + 1)

  clips.sum(clip => clip.length())
}

// Whether a cut uses only this brief's footage, with no second twice and not too many clips from a
// shot. Even work in progress has to.
pub fn fits(brief: Brief, clips: [Clip]) -> Bool {
  // No shot is stretched or repeated to fill the running time.
  claim if result {
    every clip in clips {
      (any shot in brief.shots { shot.id == clip.shot_id and clip.last <= shot.length })
        and clips.count(other => other.shot_id == clip.shot_id) <= brief.assignment.most_clips
    }
  }

  claim if result { are_apart(clips) }

  // Any other cut fits, as long as no two shots have the same id.
  claim if not result {
    not are_apart(clips) or any clip in clips {
      clips.count(other => other.shot_id == clip.shot_id) > brief.assignment.most_clips
        or (every shot in brief.shots { shot.id != clip.shot_id })
        or (any shot in brief.shots { shot.id == clip.shot_id and shot.length < clip.last })
    }
  }

  clips.all(clip => {
    find_shot(brief.shots, clip.shot_id) is some(shot)
      and clip.last <= shot.length
      and clips.count(other => other.shot_id == clip.shot_id) <= brief.assignment.most_clips
      and clips.count(other => other.overlaps(clip)) == 1
  })
}

// Of any two clips from one shot, one ends before the other begins.
pub spec fn are_apart(clips: [Clip]) -> Bool {
  every i, one in clips {
    every j, other in clips {
      i == j or one.shot_id != other.shot_id or one.last < other.first or other.last < one.first
    }
  }
}

// What to tell someone whose cut doesn't fit.
pub fn what_fits(brief: Brief) -> Text {
  most = brief.assignment.most_clips.with_noun("clip", "clips")
  "A cut can only use this contest's footage, with no second twice and up to {most} from a shot."
}

// The longest run of a shot's seconds that no clip keeps, and the earliest of those that tie.
pub fn longest_unused(shot: Shot, clips: [Clip]) -> Clip? {
  claim (result is none) == every second in 1..=shot.length { is_used(clips, shot.id, second) }
  claim if result is some(run) {
    run.shot_id == shot.id
      and run.last <= shot.length
      and every second in run.first..=run.last { not is_used(clips, shot.id, second) }
  }

  var longest: Clip? = none, first = 1
  for second in 1..=shot.length {
    if clips.any(clip => clip.shot_id == shot.id and clip.keeps(second)) {
      first = second + 1
    } else if second - first + 1 > (longest?.length() else 0) {
      longest = Clip { shot_id: shot.id, first, last: second }
    }
  }

  longest
}

spec fn is_used(clips: [Clip], shot_id: Int, second: Int) -> Bool {
  any clip in clips {
    clip.shot_id == shot_id and clip.first <= second <= clip.last
  }
}

// The position at which the final shot begins. That's the last clip, with any clips of the same
// shot directly before it.
pub fn final_shot_start(clips: [Clip]) -> Size {
  claim result < clips.size or result == 0

  // A clip is in the final shot just when the film never cuts away to another shot after it.
  claim every position, clip in clips {
    (position >= result)
      == every later in position..clips.size { clips[later].shot_id == clip.shot_id }
  }

  last = clips.last() else return 0
  cutaway = clips.find_last_where(clip => clip.shot_id != last.shot_id) else return 0
  cutaway + 1
}

// One second of a film. `position` is its clip's place in the cut.
pub data Frame { position: Size, shot_id: Int, second: Int }

// The film, a second at a time.
pub fn frames(clips: [Clip]) -> List<Frame> {
  // The film that's played is exactly as long as the running time, and shows nothing that was cut.
  claim result.size == running_time(clips)
  claim every frame in result {
    clips.get(frame.position) is some(clip)
      and clip.shot_id == frame.shot_id
      and clip.first <= frame.second <= clip.last
  }

  // The clips play in their order, and each one's seconds in theirs, with none skipped or repeated.
  claim every index, frame in result {
    index == running_time(clips[..frame.position]) + frame.second - clips[frame.position].first
  }

  claim every position, clip in clips {
    every second in clip.first..=clip.last {
      result.get(running_time(clips[..position]) + second - clip.first)
        == Frame { position, shot_id: clip.shot_id, second }
    }
  }

  var shown = List<Frame>()
  for position, clip in clips {
    for second in clip.first..=clip.last {
      shown.push(Frame { position, shot_id: clip.shot_id, second })
    }
  }

  shown
}

// What a viewer would object to, said of the film and not of its clips.
pub proof fn no_second_is_shown_twice(brief: Brief, clips: [Clip]) {
  require fits(brief, clips)
  claim frames(clips).all_distinct(frame => (frame.shot_id, frame.second))
}
