// What the viewer makes of a whole cut, second by second, and which shots are responsible.
import ./brief { Brief }
import ./cut { Clip, Frame, frames }
import ./viewer { Memory, Sighting, Tally }

// The viewer's mind in the film's second `at`. `levels` is in the cast's order, and `suspect` is a
// character's id.
pub data Beat { at: Int, frame: Frame, levels: List<Int>, suspect: Int? }

// The clips from the position `final_shot_start` on are the final shot.
pub data Screening {
  sightings: List<Sighting>,
  beats: List<Beat>,
  memory: Memory,
  final_shot_start: Size,
}

pub fn screen(brief: Brief, clips: [Clip]) -> Screening {
  claim result.beats.size == cut.running_time(clips)
  claim viewer.sightings(brief.shots, clips) returns _
  claim result.sightings == viewer.sightings(brief.shots, clips)
  claim result.memory == brief.assignment.memory
  claim result.final_shot_start == cut.final_shot_start(clips)

  // Every figure that's charted or scored is the viewer's suspicion from just those sightings.
  claim every index in 0..result.beats.size {
    result.beats[index].levels == brief.story.cast.map(character => {
      viewer.suspicion(result.sightings, character.id, index + 1, brief.assignment.memory)
    })
  }

  // The same again, in the terms that splits.stet follows.
  claim every index, beat in result.beats {
    every billing, character in brief.story.cast {
      tally = Tally { character_id: character.id, now: index + 1, memory: brief.assignment.memory }
      beat.levels[billing] == max(tally.total(result.sightings), 0)
    }
  }

  // Each beat is the next second of the film.
  claim every index, beat in result.beats {
    beat.at == index + 1 and frames(clips).get(index) == beat.frame
  }

  // The suspect is whoever has reached the line and is ahead of everyone else, if anyone is.
  claim every beat in result.beats {
    every character_id: Int {
      (beat.suspect == character_id) == any billing, character in brief.story.cast {
        character.id == character_id
          and beat.levels[billing] >= viewer.threshold
          and every other, level in beat.levels { other == billing or level < beat.levels[billing] }
      }
    }
  }

  sightings = viewer.sightings(brief.shots, clips)
  var beats = List<Beat>()
  for index, frame in frames(clips) { beats.push(beat_at(brief, sightings, index + 1, frame)) }

  final_shot_start = cut.final_shot_start(clips)
  Screening { sightings, beats, memory: brief.assignment.memory, final_shot_start }
}

fn beat_at(brief: Brief, sightings: [Sighting], at: Int, frame: Frame) -> Beat {
  (cast, memory) = (brief.story.cast, brief.assignment.memory)
  levels = cast.map(character => viewer.suspicion(sightings, character.id, at, memory))
  suspect = viewer.prime_suspect(levels).map(position => cast[position].id)
  Beat { at, frame, levels, suspect }
}

// A playhead that's past the end, as it may be after a trim, rests on the last second.
pub fn Screening.beat_near(self, at: Int) -> Beat? { @beats.get(min(at, @beats.size) - 1) }

// A clue that's still on the viewer's mind, and the points that it has left.
pub data Reason { seen: Sighting, points: Int }

// The reasons for a character's suspicion in the second `at`, in the order that they were seen.
pub fn Screening.reasons(self, character_id: Int, at: Int) -> List<Reason> {
  claim every reason in result {
    @sightings.has(reason.seen)
      and reason.seen.clue.character_id == character_id
      and reason.points == reason.seen.pull(at, @memory)
  }

  claim every seen in @sightings {
    if seen.clue.character_id == character_id and seen.pull(at, @memory) != 0 {
      any reason in result { reason.seen == seen }
    }
  }

  // The reasons that are shown add up to the figure that's charted.
  claim max(result.sum(reason => reason.points), 0)
    == viewer.suspicion(@sightings, character_id, at, @memory)

  @sightings
    .filter(seen => seen.clue.character_id == character_id)
    .map(seen => Reason { seen, points: seen.pull(at, @memory) })
    .filter(reason => reason.points != 0)
    .sorted_by(reason => reason.seen.at)
}

// The ids of the shots that count against a character in the second `at`.
pub fn Screening.accusing_shots(self, character_id: Int, at: Int) -> List<Int> {
  claim every shot_id: Int {
    result.has(shot_id) == any seen in @sightings {
      seen.shot_id == shot_id
        and seen.clue.character_id == character_id
        and seen.pull(at, @memory) > 0
    }
  }

  @reasons(character_id, at).filter(reason => reason.points > 0).map(reason => reason.seen.shot_id)
}

// The ids of the shots whose alibis count for a character in the second `at`. None do unless the
// clues against that character would otherwise reach the line.
pub fn Screening.clearing_shots(self, character_id: Int, at: Int) -> List<Int> {
  claim every shot_id: Int {
    result.has(shot_id)
      == (@points_against(character_id, at) >= viewer.threshold and any seen in @sightings {
        seen.shot_id == shot_id
          and seen.clue.character_id == character_id
          and seen.pull(at, @memory) < 0
      })
  }

  if @points_against(character_id, at) < viewer.threshold { return [] }
  @reasons(character_id, at).filter(reason => reason.points < 0).map(reason => reason.seen.shot_id)
}

// What's left of the clues against a character in the second `at`, alibis aside.
fn Screening.points_against(self, character_id: Int, at: Int) -> Int {
  @sightings
    .filter(seen => seen.clue.character_id == character_id and seen.clue.strength != :alibi)
    .sum(seen => seen.pull(at, @memory))
}

// Seconds in a row in which the viewer suspects the same character, or nobody.
pub data Stretch { key first: Int, last: Int, suspect: Int?, shot_ids: Set<Int> = Set() }

pub fn Screening.stretches(self) -> List<Stretch> {
  var stretches = List<Stretch>()
  for beat in @beats {
    if not (stretches.last() is some(latest) and latest.suspect == beat.suspect) {
      stretches.push(Stretch { first: beat.at, last: beat.at, suspect: beat.suspect })
    }

    edit stretch = stretches[stretches.size - 1]
    stretch.last = beat.at
    suspect = beat.suspect else continue
    stretch.shot_ids.extend(@accusing_shots(suspect, beat.at))
  }

  stretches
}
