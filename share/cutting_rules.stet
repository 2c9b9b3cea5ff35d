// The rules that work in progress may break, and a cut that's handed in may not: the running time,
// the shortest clip and the reveal. cut.fits has those that both keep.
import ./assignment { Assignment }
import ./brief { Brief }
import ./cut { Clip, final_shot_start, running_time }
import ./footage { Shot, find_shot }

pub type Timing = too_short | within | too_long

// How a running time compares with the brief's limits, which are themselves allowed.
pub fn timing(brief: Brief, seconds: Int) -> Timing {
  if seconds > brief.assignment.longest { return :too_long }
  if seconds < brief.assignment.shortest { :too_short } else { :within }
}

// The fewest seconds that a clip of this shot may have.
pub fn shortest_clip_of(brief: Brief, shot: Shot) -> Int {
  min(brief.assignment.shortest_clip, shot.length)
}

pub fn is_too_short(brief: Brief, clip: Clip) -> Bool {
  // A clip is measured alone, and one that's under the limit has to be the whole of its shot.
  claim if find_shot(brief.shots, clip.shot_id) is some(shot) and clip.last <= shot.length {
    result
      == (clip.last - clip.first + 1 < brief.assignment.shortest_clip
        and (clip.first, clip.last) != (1, shot.length))
  }

  find_shot(brief.shots, clip.shot_id) is some(shot)
    and clip.length() < shortest_clip_of(brief, shot)
}

// This is true of any cut if there's no reveal.
pub fn shows_reveal(brief: Brief, clips: [Clip]) -> Bool {
  // Some clip has the reveal's second, and the film never cuts away to another shot after that.
  claim result
    == if brief.find_reveal() is some((shot, clue)) {
      any position, clip in clips {
        clip.first <= clue.second <= clip.last
          and every later in position..clips.size { clips[later].shot_id == shot.id }
      }
    }

  (shot, clue) = brief.find_reveal() else return true
  clips[final_shot_start(clips)..].any(clip => clip.shot_id == shot.id and clip.keeps(clue.second))
}

// Whether a cut keeps the shortest clip and the reveal, whatever its running time.
pub fn are_kept(brief: Brief, clips: [Clip]) -> Bool {
  claim result
    == (shows_reveal(brief, clips) and every clip in clips { not is_too_short(brief, clip) })

  short_clips(brief, clips) is none and shows_reveal(brief, clips)
}

// ## In words, for the cutting room and the server's refusals

// Returns why work can't be handed in, or none if it can. The page and the server both go by this.
pub fn objection(brief: Brief, clips: [Clip]) -> Text? {
  claim (result is none)
    == (brief.assignment.shortest <= running_time(clips) <= brief.assignment.longest
      and are_kept(brief, clips))

  seconds = running_time(clips)
  Assignment { shortest, longest, .. } = brief.assignment
  if timing(brief, seconds) != :within {
    return "This cut runs for {seconds} s, and has to run for {shortest} to {longest} s."
  }

  if short_clips(brief, clips) is some(why) { return why }
  if shows_reveal(brief, clips) { none } else { reveal_is_missing }
}

pub const reveal_is_missing = "The final shot doesn't show the reveal."

// Returns none if no clip is too short.
pub fn short_clips(brief: Brief, clips: [Clip]) -> Text? {
  count = clips.count(clip => is_too_short(brief, clip))
  if count == 0 { return none }
  "{count.with_noun("clip is", "clips are")} shorter than {brief.assignment.shortest_clip} s."
}
