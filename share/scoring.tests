import ./assignment { Aim }
import ./examples {
  clip, driver, endless_cut, garage, goal, hall, niece, perfect_cut, slow_cut, study, the_will,
}

// Returns the seconds met and judged, and the shots that helped and hurt.
fn judge(aim: Aim, character_id: Int, clips: [Clip]) -> (Int, Int, List<Int>, List<Int>) {
  var contest = the_will()
  contest.assignment.goals = [goal(aim, character_id)]
  mark = copy marks(contest, screen(contest, clips))[0]
  (mark.met, mark.judged, mark.helped.keys(), mark.hurt.keys())
}

expect score(the_will(), perfect_cut()) == 100
expect score(the_will(), slow_cut()) == 85
expect score(the_will(), endless_cut()) == 50
expect score(the_will(), []) == 0
expect total([100, 100, 99]) == 99

test "misleading is judged in each second before the final shot" {
  expect judge(:mislead, driver, slow_cut()) == (7, 10, [garage], [])

  // The driver has 60, 54 and 48 points, and then the alibi leaves him 2.
  with_alibi = [clip(garage, 4, 5), clip(hall, 7, 8), clip(study, 1, 6)]
  expect judge(:mislead, driver, with_alibi) == (3, 4, [garage], [hall])

  // The niece has 60, 54 and 48 points, and the driver passes her in the third second.
  upstaged = [clip(study, 5, 6), clip(garage, 4, 5), clip(hall, 1, 1)]
  expect judge(:mislead, driver, upstaged) == (2, 4, [garage], [study])
}

test "a film of one shot earns nothing for what comes before its final shot" {
  aim: Aim = each(:mislead, :conceal, :plant)
  var contest = the_will()
  contest.assignment.goals = [goal(aim, driver)]
  expect score(contest, [clip(garage, 4, 10)]) == 0
}

test "the final shot takes in the clips of that shot directly before it, and no earlier ones" {
  (early, late) = (clip(hall, 1, 2), clip(hall, 3, 4))
  expect judge(:mislead, driver, [clip(garage, 4, 6), late, early]) == (3, 3, [garage], [])
  expect judge(:plant, niece, [clip(garage, 4, 6), early, late]) == (0, 1, [], [])
  expect judge(:mislead, driver, [early, clip(garage, 4, 6), late]) == (3, 5, [garage], [])
  expect judge(:plant, niece, [early, clip(garage, 4, 6), late]) == (1, 1, [hall], [])
  expect judge(:conceal, niece, [early, late]) == (0, 0, [], [])
}

test "a hint can be planted without giving a character away" {
  expect judge(:conceal, niece, perfect_cut()) == (7, 7, [], [])
  expect judge(:plant, niece, perfect_cut()) == (1, 1, [hall], [])
  expect judge(:plant, niece, slow_cut()) == (0, 1, [], [])
  expect judge(:conceal, driver, slow_cut()) == (3, 10, [], [garage])
}

test "an alibi isn't a planted clue" {
  expect judge(:plant, driver, [clip(hall, 1, 8), clip(study, 1, 6)]) == (0, 1, [], [])
}

test "the ending is judged by the last second alone" {
  expect judge(:unmask, niece, slow_cut()) == (1, 1, [study], [])
  expect judge(:unmask, niece, [clip(study, 5, 6), clip(garage, 4, 4)]) == (0, 1, [], [garage])
  expect judge(:clear, driver, [clip(garage, 4, 5), clip(hall, 8, 8)]) == (1, 1, [hall], [])
  expect judge(:clear, driver, [clip(garage, 4, 5), clip(hall, 7, 7)]) == (0, 1, [], [garage])
}

test "a character who is exactly on the line isn't overlooked" {
  // With this memory, the driver has 20 points left in the fifth second.
  var contest = the_will()
  contest.assignment.memory = 6
  contest.assignment.goals = [goal(:clear, driver)]
  expect score(contest, [clip(garage, 4, 8)]) == 0
  expect score(contest, [clip(garage, 4, 9)]) == 100
}

test "each stretch of the film names its suspect and the shots responsible" {
  stretches = screen(the_will(), slow_cut()).stretches()
  expect stretches.map(it => (it.first, it.last, it.suspect, it.shot_ids.keys()))
    == [(1, 3, none, []), (4, 10, driver, [garage]), (11, 14, none, []), (15, 16, niece, [study])]
}

test "an alibi is named when the clues that it answers are exactly on the line" {
  // With this memory, the driver's clue has 20 points left in the fifth second, and then 10.
  var contest = the_will()
  contest.assignment.memory = 6
  contest.assignment.goals = [goal(:clear, driver), goal(:unmask, driver)]
  for (last, is_named) in [(7, true), (8, false)] {
    earned = marks(contest, screen(contest, [clip(garage, 4, last), clip(hall, 8, 8)]))
    expect (earned[0].helped.has(hall), earned[1].hurt.has(hall)) == (is_named, is_named)
  }
}
