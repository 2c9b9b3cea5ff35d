import ../share/brief { Story }
import ../share/examples { driver, goal, niece, study, the_will }

fn changed(change: fn(edit Brief)) -> Brief {
  var brief = the_will()
  change(edit brief)
  brief
}

expect mistake(the_will()) is none
expect still_needed(the_will()).is_empty()

test "a brief whose parts disagree is explained" {
  expect mistake(changed(it => it.story.cast[1].name = "the  DRIVER"))
    == "Each character needs a name of their own."
  expect mistake(changed(it => it.shots[1].title = "garage"))
    == "Each shot needs a title of its own."
  expect mistake(changed(it => it.shots[0].length = 4)) is none
  expect mistake(changed(it => it.shots[0].length = 3))
    == "“Garage” ends at second 3, so it can't have a clue at second 4."
  expect mistake(changed(it => it.story.cast.truncate(1)))
    == "A clue in “Hall” would point to someone who isn't in the cast."
  expect mistake(changed(it => it.assignment.goals = [goal(:clear, 9)]))
    == "A goal would be about someone who isn't in the cast."
  expect mistake(changed(it => it.assignment.shortest = 17))
    == "The shortest running time can't be more than the longest."
}

test "the reveal has to be a clue in the shot that it names" {
  (shot_id, clue_id) = each((study, 5), (study, 4), (9, 5))
  found = mistake(changed(it => it.assignment.the_reveal = :clue(shot_id, clue_id)))
  expect (found is none) == ((shot_id, clue_id) == (study, 5))
}

test "goals that no cut could meet together are refused" {
  expect mistake(changed(it => it.assignment.goals.push(goal(:conceal, niece)))) is none
  expect mistake(changed(it => it.assignment.goals.push(goal(:conceal, driver))))
    == "No cut can meet both “Viewers suspect the driver until the final shot” and “Viewers overlook the driver until the final shot”."
  second_ending = Goal { id: 9, aim: :unmask, character_id: each(driver, niece) }
  expect mistake(changed(it => it.assignment.goals.push(second_ending))) is not none
}

test "a draft lists what it needs before it can open" {
  expect still_needed(Brief { story: Story { title: "Empty" } }) == [
    "Name at least two characters.",
    "Describe at least two shots.",
    "Give the assignment a goal.",
  ]

  // Without the garage there are 14 seconds, and the driver has only an alibi.
  thin = changed(it => {
    _ = it.shots.remove(0)
    it.assignment.shortest = 15
  })

  expect still_needed(thin) == [
    "Add footage or shorten the running time: there are only 14 seconds.",
    "Add a clue against the driver, since a goal needs one.",
  ]
}
