import test_tabs { BrowserTab, css }
import server/scenarios { TestClient }
import ../share/examples { slow_cut, the_will }
import ./account { joined, signed_in }
import ./contests
import ./main { play }
import ./people { invited }
import ./scenes { brief_of, drafted, hand_in, mentor, opened }

with scenarios

// Returns the refusal of each call that changes or opens a draft.
fn refusals(caller: TestClient, id: Str) -> Set<Text> {
  brief = the_will()
  (story, shot, assignment) = (brief.story, brief.shots[0], brief.assignment)
  Set.of([
    refusal(() => _ = caller.send(Server.setup.save_story(id, Edit.of(story, story)))),
    refusal(
      () => _ = caller.send(Server.setup.save_assignment(id, Edit.of(assignment, assignment)))
    ),
    refusal(() => caller.send(Server.setup.add_shot(id, Shot { title: "Attic", length: 3 }))),
    refusal(() => _ = caller.send(Server.setup.save_shot(id, shot.id, Edit.of(shot, shot)))),
    refusal(() => caller.send(Server.setup.remove_shot(id, Seen.of(shot)))),
    refusal(() => caller.send(Server.contests.open(id, Seen.of(brief)))),
    refusal(() => caller.send(Server.contests.delete(id, Seen.of(brief)))),
  ])
}

fn refusal(call: fn() fails calls.CallError) -> Text {
  call() catch error { return error.message }
  "It was accepted."
}

test "nobody else can find or change a draft" {
  play(() => {
    id = drafted(mentor("mia"))
    for stranger in [mentor("max"), joined("ann")] {
      expect refusals(stranger, id).keys() == ["There's no such contest. It may have been deleted."]
      expect stranger.send(Server.contests.one(id)) fails e and e.kind is :not_found
    }
  })
}

test "once a contest is open, not even its mentor can change or delete it" {
  play(() => {
    mia = mentor("mia")
    id = opened(mia)
    expect refusals(mia, id).keys()
      == ["This contest has been opened, so its footage and assignment are fixed."]
    expect refusals(mentor("max"), id).keys() == ["Only this contest's mentor can do that."]
    expect brief_of(joined("ann"), id) == the_will()
  })
}

test "a draft isn't opened from a screen that's out of date, or before it's ready" {
  play(() => {
    mia = mentor("mia")
    id = drafted(mia)
    mia.send(Server.setup.remove_shot(id, Seen.of(the_will().shots[0])))
    expect mia.send(Server.contests.open(id, Seen.of(the_will()))) fails e
      and e.code == "changed_elsewhere"
    expect mia.send(Server.contests.open(id, Seen.of(brief_of(mia, id)))) fails e
      and e.message == "Add a clue against the driver, since a goal needs one."
  })
}

test "a contest has room for 30 shots" {
  play(() => {
    mia = mentor("mia")
    id = drafted(mia)
    for take_number in 4..=30 {
      mia.send(Server.setup.add_shot(id, Shot { title: "Take {take_number}", length: 5 }))
    }

    expect mia.send(Server.setup.add_shot(id, Shot { title: "One more", length: 5 })) fails e
      and e.message == "A contest can have up to 30 shots."
  })
}

test "only its mentor closes a contest, once, and only after opening it" {
  play(() => {
    mia = mentor("mia")
    (draft, id) = (drafted(mia), opened(mia))
    expect mia.send(Server.contests.close(draft)) fails e and e.kind is :invalid
    for other in [mentor("max"), joined("ann"), signed_in("admin")] {
      expect other.send(Server.contests.close(id)) fails e and e.kind is :forbidden
    }

    mia.send(Server.contests.close(id))
    expect mia.send(Server.contests.close(id)) fails e
      and e.message == "This contest has already closed."
  })
}

test "a mentor who is made a trainee still runs their contest, but can't enter it or set another" {
  play(() => {
    (mia, mia_id) = invited("mia", :mentor)
    id = drafted(mia)
    signed_in("admin").send(Server.people.set_role(mia_id, :trainee))
    demoted = signed_in("mia")
    demoted.send(Server.contests.open(id, Seen.of(the_will())))
    expect hand_in(demoted, id, slow_cut()) fails e and e.kind is :forbidden
    expect demoted.send(Server.contests.reuse(id)) fails e and e.kind is :forbidden
    demoted.send(Server.contests.close(id))
    expect demoted.send(Server.contests.one(id)).stage == :closed
  })
}

// ## Through the page

fn describe_shot(tab: BrowserTab, title: Str, length: Str, clue_second: Str, character: Str) {
  tab.click("Add a shot")
  tab.type("Title", title)
  tab.type("Length (s)", length)
  tab.click("Add a clue")
  tab.type("At second", clue_second)
  tab.type("Points to", character)
  tab.type("What it reveals", "A glance")
  tab.click("Save")
}

test "a mentor writes a contest from nothing, and opens it" with test_tabs {
  play(() => {
    tab = mentor("mia").open_tab("/")
    tab.click("New contest")
    tab.type("Title", "The Cake")
    tab.click("Create draft")
    expect tab.is_disabled("Open contest") and tab.count(css(".to-do li")) == 3

    tab.click("Edit the story")
    for i, name in ["The cook", "Rex"] {
      tab.click("Add a character")
      tab.type("Character {i + 1}", name)
    }

    tab.click("Save")
    describe_shot(tab, "Kitchen", "12", "3", "The cook")
    describe_shot(tab, "Kennel", "9", "9", "Rex")

    tab.click("Edit the assignment")
    tab.click("Add a goal")
    tab.click("Add a goal")
    tab.type("Aim of goal 2", "Viewers suspect … at the very end")
    tab.type("Character in goal 2", "Rex")
    tab.type("Shortest cut (s)", "15")
    tab.click("Save")

    tab.click("Open contest")
    tab.click("Open it")
    expect tab.texts(css(".byline")) == ["Open Set by mia"] and not tab.is_visible("Add a shot")
    expect tab.texts(css(".goals li"))
      == ["Viewers suspect the cook until the final shot", "Viewers suspect Rex at the very end"]
    expect tab.texts(css(".limits dd")) == ["15 to 45 s", "20 s"]
    expect tab.texts(css(".clue-facts"))
      == ["The cook Lead +35 at second 3", "Rex Lead +35 at second 9"]
  })
}

test "a mentor's mistakes are explained, and what was typed stays" with test_tabs {
  play(() => {
    mia = mentor("mia")
    tab = mia.open_tab("/contests/{drafted(mia)}")
    describe_shot(tab, "Attic", "5", "6", "The niece")
    expect tab.is_visible("“Attic” ends at second 5, so it can't have a clue at second 6.")
    tab.type("Length (s)", "31")
    tab.click("Save")
    expect tab.is_visible("Enter a number from 1 to 30.") and tab.value("Title") == "Attic"
    tab.click("Cancel")

    tab.click("Edit the story")
    tab.click("Remove character 1")
    tab.click("Save")
    expect tab.is_visible("A clue in “Garage” would point to someone who isn't in the cast.")
  })
}

test "a mentor edits one shot and removes another" with test_tabs {
  play(() => {
    mia = mentor("mia")
    tab = mia.open_tab("/contests/{drafted(mia)}")
    tab.click("Edit Hall")
    tab.click("Remove clue 1")
    tab.type("At second", "7")
    tab.click("Save")
    tab.click("Remove Garage")
    tab.click("Remove")
    expect tab.texts(css(".clue-facts"))
      == ["The driver Alibi −40 at second 7", "The niece Damning +60 at second 5"]
  })
}

test "a form that's left open can't change a contest that has opened meanwhile" with test_tabs {
  play(() => {
    mia = mentor("mia")
    id = drafted(mia)
    tab = mia.open_tab("/contests/{id}")
    tab.click("Edit the assignment")
    tab.type("Longest cut (s)", "99")
    mia.send(Server.contests.open(id, Seen.of(the_will())))
    tab.click("Save")
    expect tab.is_visible("This contest has been opened, so its footage and assignment are fixed.")
    expect brief_of(mia, id) == the_will()
  })
}
