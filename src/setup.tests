import server/scenarios { TestClient }
import ../share/examples { the_will }
import ./account { joined, signed_in }
import ./contests
import ./main { play }
import ./scenes { brief_of, drafted, mentor, opened }

with scenarios

// Returns the refusal of each call that changes or opens a draft.
fn refusals(caller: TestClient, id: Str) -> Set<Text> {
  brief = the_will()
  (story, shot, assignment) = (brief.story, brief.shots[0], brief.assignment)
  Set.of([
    refusal(() => _ = caller.send(Server.setup.save_story(id, Edit.of(story, story)))),
    refusal(
      () => _ = caller.send(Server.setup.save_assignment(id, Edit.of(assignment, assignment)))
    ),
    refusal(() => caller.send(Server.setup.add_shot(id, Shot { title: "Attic", length: 3 }))),
    refusal(() => _ = caller.send(Server.setup.save_shot(id, shot.id, Edit.of(shot, shot)))),
    refusal(() => caller.send(Server.setup.remove_shot(id, Seen.of(shot)))),
    refusal(() => caller.send(Server.contests.open(id, Seen.of(brief)))),
    refusal(() => caller.send(Server.contests.delete(id, Seen.of(brief)))),
  ])
}

fn refusal(call: fn() fails calls.CallError) -> Text {
  call() catch error { return error.message }
  "It was accepted."
}

test "nobody else can find or change a draft" {
  play(() => {
    id = drafted(mentor("mia"))
    for stranger in [mentor("max"), joined("ann")] {
      expect refusals(stranger, id).keys() == ["There's no such contest. It may have been deleted."]
      expect stranger.send(Server.contests.one(id)) fails e and e.kind is :not_found
    }
  })
}

test "once a contest is open, not even its mentor can change or delete it" {
  play(() => {
    mia = mentor("mia")
    id = opened(mia)
    expect refusals(mia, id).keys()
      == ["This contest has been opened, so its footage and assignment are fixed."]
    expect refusals(mentor("max"), id).keys() == ["Only this contest's mentor can do that."]
    expect brief_of(joined("ann"), id) == the_will()
  })
}

test "a draft isn't opened from a screen that's out of date, or before it's ready" {
  play(() => {
    mia = mentor("mia")
    id = drafted(mia)
    mia.send(Server.setup.remove_shot(id, Seen.of(the_will().shots[0])))
    expect mia.send(Server.contests.open(id, Seen.of(the_will()))) fails e
      and e.code == "changed_elsewhere"
    expect mia.send(Server.contests.open(id, Seen.of(brief_of(mia, id)))) fails e
      and e.message == "Add a clue against the driver, since a goal needs one."
  })
}

test "a contest has room for 30 shots" {
  play(() => {
    mia = mentor("mia")
    id = drafted(mia)
    for take_number in 4..=30 {
      mia.send(Server.setup.add_shot(id, Shot { title: "Take {take_number}", length: 5 }))
    }

    expect mia.send(Server.setup.add_shot(id, Shot { title: "One more", length: 5 })) fails e
      and e.message == "A contest can have up to 30 shots."
  })
}

test "only its mentor closes a contest, once, and only after opening it" {
  play(() => {
    mia = mentor("mia")
    (draft, id) = (drafted(mia), opened(mia))
    expect mia.send(Server.contests.close(draft)) fails e and e.kind is :invalid
    for other in [mentor("max"), joined("ann"), signed_in("admin")] {
      expect other.send(Server.contests.close(id)) fails e and e.kind is :forbidden
    }

    mia.send(Server.contests.close(id))
    expect mia.send(Server.contests.close(id)) fails e
      and e.message == "This contest has already closed."
  })
}
