import random
import ../share/assignment { Assignment, Reveal }
import ../share/cut { Clip }
import ../share/footage { Clue }
import ../share/brief { Story }
import ../share/examples { clip, driver, goal, niece, study, the_will }

fn changed(change: fn(edit Brief)) -> Brief {
  var brief = the_will()
  change(edit brief)
  brief
}

expect mistake(the_will()) is none
expect still_needed(the_will()).is_empty()

test "a brief whose parts disagree is explained" {
  expect mistake(changed(it => it.story.cast[1].name = "the  DRIVER"))
    == "Each character needs a name of their own."
  expect mistake(changed(it => it.shots[1].title = "garage"))
    == "Each shot needs a title of its own."
  expect mistake(changed(it => it.shots[0].length = 4)) is none
  expect mistake(changed(it => it.shots[0].length = 3))
    == "“Garage” ends at second 3, so it can't have a clue at second 4."
  expect mistake(changed(it => it.story.cast.truncate(1)))
    == "A clue in “Hall” would point to someone who isn't in the cast."
  expect mistake(changed(it => it.assignment.goals = [goal(:clear, 9)]))
    == "A goal would be about someone who isn't in the cast."
  expect mistake(changed(it => it.assignment.shortest = 17))
    == "The shortest running time can't be more than the longest."
}

test "the reveal has to be a clue in the shot that it names" {
  (shot_id, clue_id) = each((study, 5), (study, 4), (9, 5))
  found = mistake(changed(it => it.assignment.the_reveal = :clue(shot_id, clue_id)))
  expect (found is none) == ((shot_id, clue_id) == (study, 5))
}

test "goals that no cut could meet together are refused" {
  expect mistake(changed(it => it.assignment.goals.push(goal(:conceal, niece)))) is none
  expect mistake(changed(it => it.assignment.goals.push(goal(:conceal, driver))))
    == "No cut can meet both “Viewers suspect the driver until the final shot” and “Viewers overlook the driver until the final shot”."
  second_ending = Goal { id: 9, aim: :unmask, character_id: each(driver, niece) }
  expect mistake(changed(it => it.assignment.goals.push(second_ending))) is not none
}

test "a draft lists what it needs before it can open" {
  expect still_needed(Brief { story: Story { title: "Empty" } }) == [
    "Name at least two characters.",
    "Describe at least two shots.",
    "Give the assignment a goal.",
  ]

  // Without the garage there are 14 seconds, and the driver has only an alibi.
  thin = changed(it => {
    _ = it.shots.remove(0)
    it.assignment.shortest = 15
  })

  expect still_needed(thin) == [
    "Add footage or shorten the running time: there are only 14 seconds.",
    "Add a clue against the driver, since a goal needs one.",
  ]
}

// ## Whether any cut could be handed in

// A few short shots, each with a clue, and a narrow running time that there's enough footage for.
fn tight_brief(seed: u64) -> Brief {
  var rng = random.new(seed)
  shots = List.filled_by(2 + rng.below(2), id => {
    length = 1 + rng.below(5)
    clue = Clue { id: 0, second: 1 + rng.below(length), character_id: driver, detail: "Ash" }
    Shot { id, title: "Shot {id}", length, clues: [clue] }
  })

  shortest = 2 + rng.below(shots.sum(it => it.length) - 1)
  assignment = Assignment {
    goals: [goal(:unmask, driver)],
    shortest,
    longest: shortest + rng.below(2),
    most_clips: 1 + rng.below(4),
    shortest_clip: 1 + rng.below(5),
    the_reveal: if rng.below(3) == 0 {
      Reveal.no_clue
    } else {
      Reveal.clue(rng.below(shots.size), 0)
    },
  }

  Brief { story: the_will().story, shots, assignment }
}

// Tries every cut that ends with these clips, by the tests that a hand-in has to pass.
fn can_lead_up_to(brief: Brief, ending: [Clip]) -> Bool {
  seconds = cut.running_time(ending)
  if seconds > brief.assignment.longest or not cut.fits(brief, ending) { return false }
  if ending.any(it => cutting_rules.is_too_short(brief, it)) { return false }
  if seconds >= brief.assignment.shortest and cutting_rules.are_kept(brief, ending) { return true }
  for shot in brief.shots {
    for first in 1..=shot.length {
      for last in first..=shot.length {
        // Any clip may be the last. The order of the rest is left out, to keep this quick.
        if ending.size > 1 and (shot.id, first) < (ending[0].shot_id, ending[0].first) { continue }
        if can_lead_up_to(brief, [clip(shot.id, first, last)] + ending) { return true }
      }
    }
  }

  false
}

test "a draft can open just when a search of its cuts finds one to hand in" (seed: u64) {
  set_time_limit(2m)
  brief = tight_brief(seed)
  expect still_needed(brief).is_empty() == can_lead_up_to(brief, [])
}

test "the tight briefs are often ruled out by the shortest clip, and by the reveal" {
  var can_open = 0, by_length = 0, by_reveal = 0
  for seed in 0..200 {
    brief = tight_brief(u64(seed))
    unrevealed = Brief {
      ..brief,
      assignment: Assignment { ..brief.assignment, the_reveal: :no_clue },
    }

    can_open += Int(can_be_cut(brief))
    by_length += Int(not can_be_cut(unrevealed))
    by_reveal += Int(can_be_cut(unrevealed) and not can_be_cut(brief))
  }

  expect can_open >= 50 and by_length >= 5 and by_reveal >= 5
}
