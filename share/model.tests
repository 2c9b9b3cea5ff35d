// A slow, plain viewer and judge, written from the "How it works" screen and NOTES.md, and compared
// with the real ones. It shares no function or figure with them, so that one slip can't change
// both.
import ./assignment { Aim, Goal }
import ./brief { Brief }
import ./cut { Clip }
import ./drawn
import ./examples { busiest_cut, clip, largest_brief }
import ./footage { Strength }
import ./scoring
import ./screening

const line = 20

table points_of(strength: Strength) -> Int {
  :hint    => 15
  :lead    => 35
  :damning => 60
  :alibi   => -40
}

// A clue that has been seen, and the points that it has left.
data Thought { shot_id: Int, character_id: Int, points: Int }

// One second of the film, and what the viewer thinks during it.
data Instant { shot_id: Int, second: Int, thoughts: List<Thought> }

data Remembered { shot_id: Int, character_id: Int, points: Int, seconds_left: Int }

fn watch(brief: Brief, clips: [Clip]) -> List<Instant> {
  memory = brief.assignment.memory
  var instants = List<Instant>(), mind = List<Remembered>()
  for Clip { shot_id, first, last } in clips {
    for second in first..=last {
      for shot in brief.shots.filter(it => it.id == shot_id) {
        for clue in shot.clues.filter(it => it.second == second) {
          (character_id, points) = (clue.character_id, points_of(clue.strength))
          mind.push(Remembered { shot_id, character_id, points, seconds_left: memory })
        }
      }

      thoughts = mind.map(it => Thought {
        shot_id: it.shot_id,
        character_id: it.character_id,
        points: it.points * it.seconds_left / memory,
      })

      instants.push(Instant { shot_id, second, thoughts: thoughts.filter(it => it.points != 0) })
      for edit remembered in mind { remembered.seconds_left -= 1 }
      mind.retain(it => it.seconds_left > 0)
    }
  }

  instants
}

fn Instant.about(self, id: Int) -> List<Thought> { @thoughts.filter(it => it.character_id == id) }

fn Instant.level(self, id: Int) -> Int { max(@about(id).sum(it => it.points), 0) }

// The characters who have the most points, if that reaches the line.
fn Instant.leaders(self) -> List<Int> {
  ids = distinct(@thoughts.map(it => it.character_id))
  most = ids.map(id => @level(id)).max() else 0
  ids.filter(id => most >= line and @level(id) == most)
}

fn Instant.suspect(self) -> Int? {
  [only] = @leaders() else return none
  only
}

fn Instant.against(self, id: Int) -> List<Int> {
  @about(id).filter(it => it.points > 0).map(it => it.shot_id)
}

// An alibi only counts if the other clues alone would put its character on the line or over it.
fn Instant.in_favor_of(self, id: Int) -> List<Int> {
  if @about(id).sum(it => max(it.points, 0)) < line { return [] }
  @about(id).filter(it => it.points < 0).map(it => it.shot_id)
}

// The shots that draw the viewer's eye away from a character.
fn Instant.distractions(self, id: Int) -> List<Int> {
  @thoughts
    .filter(it => it.points > 0 and it.character_id != id)
    .filter(it => @level(it.character_id) >= line and @level(it.character_id) >= @level(id))
    .map(it => it.shot_id)
}

fn distinct(ids: [Int]) -> List<Int> { Set.of(ids).keys().sorted() }

data Verdict { goal: Goal, met: Int, judged: Int, percent: Int, helped: List<Int>, hurt: List<Int> }

fn judge(instants: [Instant], goal: Goal) -> Verdict {
  id = goal.character_id

  // The final shot is all that's shown since the film last cut from another shot.
  var build_up: List<Instant> = copy instants
  while build_up.last() is some(latest) and latest.shot_id == instants.last()?.shot_id {
    _ = build_up.pop()
  }

  if goal.aim == :plant {
    helped = distinct(build_up.flat_map(it => it.against(id)))
    met = Int(not helped.is_empty())
    return Verdict { goal, met, judged: 1, percent: met * 100, helped, hurt: [] }
  }

  ending: List<Instant> = if instants.last() is some(last) { [copy last] } else { [] }
  judged = if goal.aim is :mislead | :conceal { build_up } else { ending }
  wants_suspicion = goal.aim is :mislead | :unmask
  var met = 0, helped = List<Int>(), hurt = List<Int>()
  for instant in judged {
    is_met = if wants_suspicion { instant.suspect() == id } else { instant.level(id) < line }
    met += Int(is_met)
    match (wants_suspicion, is_met) {
      (true, true) => helped.extend(instant.against(id))
      (true, false) => hurt.extend(instant.in_favor_of(id) + instant.distractions(id))
      (false, true) => helped.extend(instant.in_favor_of(id))
      (false, false) => hurt.extend(instant.against(id))
    }
  }

  percent = if judged.is_empty() { 0 } else { 100 * met / judged.size }
  Verdict {
    goal,
    met,
    judged: judged.size,
    percent,
    helped: distinct(helped),
    hurt: distinct(hurt),
  }
}

// Each run of seconds with one suspect: its first and last second, the suspect and the shots.
fn turns(instants: [Instant]) -> List<(Int, Int, Int?, List<Int>)> {
  var found = List<(Int, Int, Int?, List<Int>)>(), start = 0
  for end in 1..=instants.size {
    suspect = instants[start].suspect()
    if end < instants.size and instants[end].suspect() == suspect { continue }
    shot_ids = if suspect is some(id) {
      instants[start..end].flat_map(it => it.against(id))
    } else {
      []
    }

    found.push((start + 1, end, suspect, distinct(shot_ids)))
    start = end
  }

  found
}

// ## The comparisons

fn compare_charts(brief: Brief, clips: [Clip]) {
  (real, plain) = (screening.screen(brief, clips), watch(brief, clips))
  expect real.beats.size == plain.size
  for index, instant in plain {
    beat = real.beats[index]
    expect (beat.at, beat.frame.shot_id, beat.frame.second)
      == (index + 1, instant.shot_id, instant.second)
    expect beat.levels == brief.story.cast.map(character => instant.level(character.id))
    expect beat.suspect == instant.suspect()
    for character in brief.story.cast {
      expect real.reasons(character.id, beat.at).map(it => (it.seen.shot_id, it.points))
        == instant.about(character.id).map(it => (it.shot_id, it.points))
    }
  }

  expect real.stretches().map(it => (it.first, it.last, it.suspect, it.shot_ids.keys().sorted()))
    == turns(plain)
}

fn compare_marks(brief: Brief, clips: [Clip]) {
  plain = watch(brief, clips)
  verdicts = brief.assignment.goals.map(goal => judge(plain, goal))
  real = scoring.marks(brief, screening.screen(brief, clips)).map(mark => Verdict {
    goal: mark.goal,
    met: mark.met,
    judged: mark.judged,
    percent: mark.percent(),
    helped: mark.helped.keys().sorted(),
    hurt: mark.hurt.keys().sorted(),
  })

  expect real == verdicts
  expect scoring.score(brief, clips) == verdicts.sum(it => it.percent) / verdicts.size
}

test "the chart, its reasons and its turns are the plain viewer's" (seed: u64) {
  (brief, clips) = drawn.contest(seed)
  compare_charts(brief, clips)
}

test "each goal's marks, the shots responsible and the score are the plain judge's" (seed: u64) {
  (brief, clips) = drawn.contest(seed)
  compare_marks(brief, clips)
}

test "the longest cut of the largest brief is charted and marked as the plain ones do" {
  set_time_limit(2m)
  clips = each(List.filled_by(30, i => clip(30 - i, 1 + i % 20, 10 + i % 20)), busiest_cut())
  compare_charts(largest_brief(), clips)
  compare_marks(largest_brief(), clips)
}

// The comparisons would pass on dull contests too, so this keeps the drawing honest.
test "the drawn contests have ties, crowded seconds, and each aim both met and missed" {
  var ties = 0, crowded = 0, on_the_line = 0, outcomes = Set<(Int, Bool)>()
  for seed in 0..100 {
    (brief, clips) = drawn.contest(u64(seed))
    instants = watch(brief, clips)
    ties += Int(instants.any(it => it.leaders().size > 1))
    crowded += Int(instants.first() is some(opening) and opening.thoughts.size > 1)
    on_the_line += Int(instants.any(it => brief.story.cast.any(who => it.level(who.id) == line)))
    for goal in brief.assignment.goals {
      outcomes.add((Int(goal.aim), judge(instants, goal).percent == 100))
    }
  }

  expect ties >= 5 and crowded >= 5 and on_the_line >= 5
  expect outcomes.size == Aim.all.size * 2
}

test "the drawn cuts return to their final shot, split it, and have it only once" {
  var returned = 0, split = 0, single = 0
  for seed in 0..100 {
    ids = drawn.contest(u64(seed)).1.map(it => it.shot_id)
    [.., before, last] = ids else continue
    split += Int(before == last)
    returned += Int(before != last and ids.count(id => id == last) > 1)
    single += Int(ids.count(id => id == last) == 1)
  }

  expect returned >= 10 and split >= 10 and single >= 10
}

test "a split changes no running time, suspicion, mark or score" (seed: u64) {
  (brief, clips) = drawn.contest(seed)
  unsplit = screening.screen(brief, clips)
  for position, Clip { shot_id, first, last } in clips {
    for second in first..last {
      parts = [clip(shot_id, first, second), clip(shot_id, second + 1, last)]
      divided = clips[..position] + parts + clips[position + 1..]
      again = screening.screen(brief, divided)
      expect again.beats.map(it => copy it.levels) == unsplit.beats.map(it => copy it.levels)
      expect scoring.marks(brief, again) == scoring.marks(brief, unsplit)
      expect scoring.score(brief, divided) == scoring.score(brief, clips)
    }
  }
}
