// Scores a cut against its assignment, and names the shots that helped or hurt.
import ./assignment { Aim, Goal }
import ./brief { Brief }
import ./cut { Clip }
import ./screening { Beat, Screening, screen }
import ./viewer { threshold }

pub type Percent = Int where 0 <= it <= 100

// How a cut did on one goal, which was `met` in that many of the `judged` seconds. A goal that's
// simply met or not is judged once. `helped` and `hurt` are the ids of shots.
pub data Mark {
  goal: Goal,
  met: Int = 0,
  judged: Int = 0,
  helped: Set<Int> = Set(),
  hurt: Set<Int> = Set(),
}

// A film of one shot has no seconds before its final one, and earns nothing for them.
pub fn Mark.percent(self) -> Percent {
  claim (result == 100) == (0 < @judged <= @met)
  claim if @judged == 0 { result == 0 }
  claim if 0 <= @met <= @judged and @judged > 0 {
    result * @judged <= @met * 100 < (result + 1) * @judged
  }

  if @judged <= 0 or @met <= 0 { 0 } else if @met >= @judged { 100 } else { @met * 100 / @judged }
}

// Every goal counts equally.
pub fn total(percents: [Percent]) -> Percent {
  // Rounding never gives full marks to a cut that fell short.
  claim (result == 100) == (percents.size > 0 and every percent in percents { percent == 100 })
  claim if percents.is_empty() {
    result == 0
  } else {
    result * percents.size <= percents.sum(percent => percent) < (result + 1) * percents.size
  }

  if percents.is_empty() { 0 } else { percents.sum(percent => percent) / percents.size }
}

pub fn score(brief: Brief, clips: [Clip]) -> Percent {
  spec earned = marks(brief, screen(brief, clips))
  spec goal_count = brief.assignment.goals.size

  // It's the average over all of the goals, rounded down.
  claim if goal_count > 0 {
    result * goal_count <= earned.sum(mark => mark.percent()) < (result + 1) * goal_count
  }

  // A cut that misses any goal, even for one second, never ties with one that meets them all.
  claim (result == 100) == (goal_count > 0 and every mark in earned { 0 < mark.judged == mark.met })

  total(marks(brief, screen(brief, clips)).map(mark => mark.percent()))
}

pub fn marks(brief: Brief, screening: Screening) -> List<Mark> {
  claim result.map(mark => mark.goal) == brief.assignment.goals
  claim every mark in result { is_marked_rightly(brief, screening, mark) }

  // No shot gets the credit or the blame unless the viewer saw a clue in it.
  claim every mark in result { names_only_what_was_seen(screening, mark) }

  // Nor does an alibi, unless there was enough against its character for it to matter.
  claim every mark in result {
    names_no_idle_alibi(screening, mark, judged_beats(screening, mark.goal.aim))
  }

  build_up = screening.beats.filter(beat => beat.frame.position < screening.final_shot_start)
  ending = screening.beats[max(screening.beats.size - 1, 0)..]

  brief.assignment.goals.map(goal => match goal.aim {
    :mislead => mark_suspected(brief, screening, goal, build_up)
    :conceal => mark_overlooked(brief, screening, goal, build_up)
    :plant => mark_planted(screening, goal)
    :unmask => mark_suspected(brief, screening, goal, ending)
    :clear => mark_overlooked(brief, screening, goal, ending)
  })
}

fn mark_suspected(brief: Brief, screening: Screening, goal: Goal, beats: [Beat]) -> Mark {
  proved require goal.aim is :mislead | :unmask
  claim result.goal == goal and result.judged == beats.size
  claim result.met == beats.count(beat => beat.suspect == goal.character_id)
  claim names_only_what_was_seen(screening, result)
  claim names_no_idle_alibi(screening, result, beats)

  var mark = Mark { goal, judged: beats.size }
  for beat in beats {
    if beat.suspect == goal.character_id {
      mark.met += 1
      mark.helped.extend(screening.accusing_shots(goal.character_id, beat.at))
    } else {
      mark.hurt.extend(obstacles(brief, screening, goal.character_id, beat))
    }
  }

  mark
}

// The shots that stand between a character and suspicion: their alibis, and the clues against
// anyone who looks at least as guilty.
fn obstacles(brief: Brief, screening: Screening, character_id: Int, beat: Beat) -> List<Int> {
  claim every shot_id in result {
    has_telling_alibi(screening, shot_id, character_id, beat.at)
      or accuses_another(screening, shot_id, character_id)
  }

  bar = max(level_of(brief, beat, character_id), threshold)
  rivals =
    brief.story.cast.filter(it => it.id != character_id and level_of(brief, beat, it.id) >= bar)
  alibis = screening.clearing_shots(character_id, beat.at)
  distractions = rivals.flat_map(rival => screening.accusing_shots(rival.id, beat.at))
  prove every shot_id in alibis { has_telling_alibi(screening, shot_id, character_id, beat.at) }
  prove every shot_id in distractions { accuses_another(screening, shot_id, character_id) }
  alibis + distractions
}

fn mark_overlooked(brief: Brief, screening: Screening, goal: Goal, beats: [Beat]) -> Mark {
  proved require goal.aim is :conceal | :clear
  claim result.goal == goal and result.judged == beats.size
  claim result.met == beats.count(beat => is_overlooked(brief, beat, goal.character_id))
  claim names_only_what_was_seen(screening, result)
  claim names_no_idle_alibi(screening, result, beats)

  var mark = Mark { goal, judged: beats.size }
  for beat in beats {
    if level_of(brief, beat, goal.character_id) < threshold {
      mark.met += 1
      mark.helped.extend(screening.clearing_shots(goal.character_id, beat.at))
    } else {
      mark.hurt.extend(screening.accusing_shots(goal.character_id, beat.at))
    }
  }

  mark
}

fn mark_planted(screening: Screening, goal: Goal) -> Mark {
  planted = screening.sightings.filter(seen => {
    seen.position < screening.final_shot_start
      and seen.clue.character_id == goal.character_id
      and seen.clue.strength != :alibi
  })

  helped = Set.of(planted.map(seen => seen.shot_id))
  Mark { goal, met: min(planted.size, 1), judged: 1, helped }
}

fn level_of(brief: Brief, beat: Beat, character_id: Int) -> Int {
  beat.levels[brief.billing(character_id) else panic("a brief's goals only name its cast")]
}

// ## What the claims above mean
// These follow the "How it works" screen, and are kept apart from the code that they check.

spec fn is_before_final_shot(screening: Screening, position: Int) -> Bool {
  position < screening.final_shot_start
}

pub spec fn judged_beats(screening: Screening, aim: Aim) -> [Beat] {
  if aim is :unmask | :clear {
    if screening.beats.last() is some(last) { [last] } else { [] }
  } else {
    screening.beats.filter(beat => is_before_final_shot(screening, beat.frame.position))
  }
}

pub spec fn is_overlooked(brief: Brief, beat: Beat, character_id: Int) -> Bool {
  brief.billing(character_id) is some(billing)
    and beat.levels.get(billing) is some(level)
    and level < threshold
}

pub spec fn is_marked_rightly(brief: Brief, screening: Screening, mark: Mark) -> Bool {
  (id, beats) = (mark.goal.character_id, judged_beats(screening, mark.goal.aim))
  match mark.goal.aim {
    :mislead | :unmask =>
      mark.judged == beats.size and mark.met == beats.count(beat => beat.suspect == id)
    :conceal | :clear =>
      mark.judged == beats.size and mark.met == beats.count(beat => is_overlooked(brief, beat, id))
    :plant => {
      is_planted = any seen in screening.sightings {
        is_before_final_shot(screening, seen.position)
          and seen.clue.character_id == id
          and seen.clue.strength != :alibi
      }

      mark.judged == 1 and mark.met == Int(is_planted)
    }
  }
}

spec fn names_only_what_was_seen(screening: Screening, mark: Mark) -> Bool {
  every shot_id: Int {
    if mark.helped.has(shot_id) or mark.hurt.has(shot_id) {
      any seen in screening.sightings { seen.shot_id == shot_id }
    }
  }
}

// Whether a shot has an alibi that still has points in a second when the clues against its
// character, alibis aside, add up to the line or more.
spec fn has_telling_alibi(screening: Screening, shot_id: Int, character_id: Int, at: Int) -> Bool {
  own = screening.sightings.filter(seen => seen.clue.character_id == character_id)
  against = own.filter(seen => seen.clue.strength != :alibi)
  against.sum(seen => seen.pull(at, screening.memory)) >= threshold and any seen in own {
    seen.shot_id == shot_id
      and seen.clue.strength == :alibi
      and seen.pull(at, screening.memory) != 0
  }
}

spec fn accuses_another(screening: Screening, shot_id: Int, character_id: Int) -> Bool {
  any seen in screening.sightings {
    seen.shot_id == shot_id
      and seen.clue.character_id != character_id
      and seen.clue.strength != :alibi
  }
}

// Only an alibi can help someone to be overlooked. A shot can keep them from being suspected by an
// alibi, or by accusing someone else.
spec fn names_no_idle_alibi(screening: Screening, mark: Mark, beats: [Beat]) -> Bool {
  id = mark.goal.character_id
  every shot_id: Int {
    is_telling = any beat in beats { has_telling_alibi(screening, shot_id, id, beat.at) }
    match mark.goal.aim {
      :conceal | :clear => if mark.helped.has(shot_id) { is_telling }
      :mislead | :unmask => if mark.hurt.has(shot_id) {
        is_telling or accuses_another(screening, shot_id, id)
      }
      :plant => true
    }
  }
}
