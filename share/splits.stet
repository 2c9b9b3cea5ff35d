// Proves that a split alone changes no running time, suspicion or score. Nothing calls this code.
import ./assignment { Aim }
import ./brief { Brief }
import ./changes
import ./cut { Clip, final_shot_start, running_time }
import ./footage { Shot, find_shot }
import ./scoring { Mark, is_marked_rightly, is_overlooked, judged_beats, marks, score }
import ./screening { Beat, Screening, screen }
import ./viewer { Tally, sightings, suspicion }

// `parts` is `clips` with the one at `at` in two.
spec fn is_split(clips: [Clip], parts: [Clip], at: Int) -> Bool {
  0 <= at < clips.size
    and parts.size == clips.size + 1
    and parts[..at] == clips[..at]
    and parts[at + 2..] == clips[at + 1..]
    and parts[at].shot_id == clips[at].shot_id
    and parts[at + 1].shot_id == clips[at].shot_id
    and parts[at].first == clips[at].first
    and parts[at].last + 1 == parts[at + 1].first
    and parts[at + 1].last == clips[at].last
}

// ## The running time and the suspicions

proof fn same_time(clips: [Clip], parts: [Clip], at: Int) {
  require is_split(clips, parts, at)
  claim running_time(parts) == running_time(clips)

  prove clips == clips[..at] + [clips[at]] + clips[at + 1..]
  prove parts == clips[..at] + [parts[at], parts[at + 1]] + clips[at + 1..]
}

// A tally is added up from the last clip back, so this takes clips off the end until it's the
// split.
proof fn same_tally(shots: [Shot], clips: [Clip], parts: [Clip], at: Int, tally: Tally) {
  require is_split(clips, parts, at)
  decreases clips.size
  claim tally.of_cut(shots, parts) == tally.of_cut(shots, clips)

  (fewer_clips, fewer_parts) = (clips[..clips.size - 1], parts[..parts.size - 1])
  if at < fewer_clips.size {
    same_time(fewer_clips, fewer_parts, at)
    same_tally(shots, fewer_clips, fewer_parts, at, tally)
    prove parts.last() == clips.last()
  } else {
    prove fewer_parts[..at] == fewer_clips
    (head, tail, elapsed) = (parts[at], parts[at + 1], running_time(fewer_clips))
    prove running_time(fewer_parts) == elapsed + head.length()
    if find_shot(shots, head.shot_id) is some(shot) {
      prove every n in 0..=shot.clues.size {
        tally.of_clues(shot.clues[..n], clips[at], elapsed)
          == tally.of_clues(shot.clues[..n], head, elapsed)
            + tally.of_clues(shot.clues[..n], tail, elapsed + head.length())
      }
    }
  }
}

spec fn tally_of(brief: Brief, billing: Int, index: Size) -> Tally {
  Tally {
    character_id: brief.story.cast[billing].id,
    now: index + 1,
    memory: brief.assignment.memory,
  }
}

proof fn same_beat(brief: Brief, clips: [Clip], parts: [Clip], at: Int, index: Size) {
  require is_split(clips, parts, at), index < running_time(clips)
  require screen(brief, clips) returns _, screen(brief, parts) returns _
  claim screen(brief, parts).beats[index].levels == screen(brief, clips).beats[index].levels
  claim screen(brief, parts).beats[index].suspect == screen(brief, clips).beats[index].suspect

  same_time(clips, parts, at)
  prove every billing in 0..brief.story.cast.size {
    tally_of(brief, billing, index).of_cut(brief.shots, parts)
      == tally_of(brief, billing, index).of_cut(brief.shots, clips)
  } by {
    same_tally(brief.shots, clips, parts, at, tally_of(brief, billing, index))
  }
}

// ## What comes before the final shot

// How many seconds come before the final shot.
spec fn build_up(clips: [Clip]) -> Int { running_time(clips[..final_shot_start(clips)]) }

proof fn same_build_up(clips: [Clip], parts: [Clip], at: Int) {
  require is_split(clips, parts, at)
  claim final_shot_start(parts) == final_shot_start(clips) + Int(at < final_shot_start(clips))
  claim build_up(parts) == build_up(clips)

  start = final_shot_start(clips)
  prove every i in 0..parts.size {
    parts[i].shot_id == clips[if i <= at { i } else { i - 1 }].shot_id
  }

  prove every i in 0..clips.size {
    clips[i].shot_id == parts[if i <= at { i } else { i + 1 }].shot_id
  }

  prove final_shot_start(parts) == start + Int(at < start)
  if at < start {
    same_time(clips[..start], parts[..start + 1], at)
  } else {
    prove parts[..start] == clips[..start]
  }
}

proof fn judged_by_time(brief: Brief, clips: [Clip]) {
  spec screening = screen(brief, clips)
  claim every index, beat in screening.beats {
    (beat.frame.position < screening.final_shot_start) == (index < build_up(clips))
  }
}

// Whether a clip before the final shot keeps a clue against the character.
spec fn is_planted(brief: Brief, clips: [Clip], character_id: Int) -> Bool {
  any position in 0..final_shot_start(clips) {
    find_shot(brief.shots, clips[position].shot_id) is some(shot) and any clue in shot.clues {
      clips[position].keeps(clue.second)
        and clue.character_id == character_id
        and clue.strength != :alibi
    }
  }
}

proof fn planted_if_seen(brief: Brief, clips: [Clip], character_id: Int) {
  claim is_planted(brief, clips, character_id) == any seen in sightings(brief.shots, clips) {
    seen.position < final_shot_start(clips)
      and seen.clue.character_id == character_id
      and seen.clue.strength != :alibi
  }
}

proof fn same_planting(brief: Brief, clips: [Clip], parts: [Clip], at: Int, character_id: Int) {
  require is_split(clips, parts, at)
  claim is_planted(brief, parts, character_id) == is_planted(brief, clips, character_id)

  same_build_up(clips, parts, at)
  prove every i in 0..at { parts[i] == clips[i] }
  prove every i in at + 1..clips.size { parts[i + 1] == clips[i] }
  prove every i in at + 2..parts.size { parts[i] == clips[i - 1] }
}

// ## The marks and the score

// The viewer thinks the same in each second of both, and their final shots begin together.
spec fn look_alike(one: Screening, other: Screening) -> Bool {
  one.beats.size == other.beats.size and every index, beat in one.beats {
    beat.levels == other.beats[index].levels
      and beat.suspect == other.beats[index].suspect
      and (beat.frame.position < one.final_shot_start)
        == (other.beats[index].frame.position < other.final_shot_start)
  }
}

proof fn same_screening(brief: Brief, clips: [Clip], parts: [Clip], at: Int) {
  require is_split(clips, parts, at)
  require screen(brief, clips) returns _, screen(brief, parts) returns _
  claim look_alike(screen(brief, clips), screen(brief, parts))

  (one, other) = (screen(brief, clips), screen(brief, parts))
  same_time(clips, parts, at)
  same_build_up(clips, parts, at)
  judged_by_time(brief, clips)
  judged_by_time(brief, parts)
  prove every index in 0..one.beats.size {
    one.beats[index].levels == other.beats[index].levels
      and one.beats[index].suspect == other.beats[index].suspect
  } by {
    same_beat(brief, clips, parts, at, index)
  }
}

proof fn same_judged_beats(one: Screening, other: Screening, aim: Aim) {
  require look_alike(one, other)
  claim are_alike(judged_beats(one, aim), judged_beats(other, aim))

  if aim is :unmask | :clear { return }
  prove every n in 0..=one.beats.size {
    are_alike(
      one.beats[..n].filter(beat => beat.frame.position < one.final_shot_start),
      other.beats[..n].filter(beat => beat.frame.position < other.final_shot_start),
    )
  }
}

spec fn are_alike(ones: [Beat], others: [Beat]) -> Bool {
  ones.size == others.size and every i, beat in ones {
    beat.levels == others[i].levels and beat.suspect == others[i].suspect
  }
}

proof fn same_counts(brief: Brief, ones: [Beat], others: [Beat], id: Int) {
  require are_alike(ones, others)
  claim ones.count(beat => beat.suspect == id) == others.count(beat => beat.suspect == id)
  claim ones.count(beat => is_overlooked(brief, beat, id))
    == others.count(beat => is_overlooked(brief, beat, id))
}

proof fn same_mark(brief: Brief, clips: [Clip], parts: [Clip], at: Int, one: Mark, other: Mark) {
  require is_split(clips, parts, at), one.goal == other.goal
  require is_marked_rightly(brief, screen(brief, clips), one)
  require is_marked_rightly(brief, screen(brief, parts), other)
  require screen(brief, clips) returns _, screen(brief, parts) returns _
  claim one.met == other.met and one.judged == other.judged

  (aim, id) = (one.goal.aim, one.goal.character_id)
  if aim == :plant {
    planted_if_seen(brief, clips, id)
    planted_if_seen(brief, parts, id)
    same_planting(brief, clips, parts, at, id)
  } else {
    (before, after) = (screen(brief, clips), screen(brief, parts))
    same_screening(brief, clips, parts, at)
    same_judged_beats(before, after, aim)
    same_counts(brief, judged_beats(before, aim), judged_beats(after, aim), id)
  }
}

proof fn same_score(brief: Brief, clips: [Clip], parts: [Clip], at: Int) {
  require is_split(clips, parts, at)
  require score(brief, clips) returns _, score(brief, parts) returns _
  claim score(brief, parts) == score(brief, clips)

  (ones, others) = (marks(brief, screen(brief, clips)), marks(brief, screen(brief, parts)))
  prove ones.size == others.size
  prove every i in 0..ones.size {
    ones[i].met == others[i].met and ones[i].judged == others[i].judged
  } by {
    same_mark(brief, clips, parts, at, ones[i], others[i])
  }

  prove ones.map(mark => mark.percent()) == others.map(mark => mark.percent())
}

// The scoring panics on a brief that couldn't be saved, so this is about the calls that return.
pub proof fn a_split_changes_nothing(
  brief: Brief,
  clips: [Clip],
  clip: Clip,
  second: Int,
  parts: [Clip],
) {
  require changes.after(clips, [:split(clip, second)]) returns _
  require parts == changes.after(clips, [:split(clip, second)])
  require score(brief, clips) returns _, score(brief, parts) returns _
  claim running_time(parts) == running_time(clips)
  claim screen(brief, parts).beats.map(beat => copy beat.levels)
    == screen(brief, clips).beats.map(beat => copy beat.levels)
  claim score(brief, parts) == score(brief, clips)

  if parts == clips { return }
  at = clips.find(clip) else return
  same_time(clips, parts, at)
  same_screening(brief, clips, parts, at)
  same_score(brief, clips, parts, at)
}
