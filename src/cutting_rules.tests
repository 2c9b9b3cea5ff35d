// The rules that a mentor sets for the cutting. These scenes use the sample, unless they say not.
import calls { Edit, Seen }
import test_tabs { BrowserTab, css }
import server/scenarios { wait }
import ../share/brief { Brief }
import ../share/assignment { Assignment, Reveal }
import ../share/examples { clip, driver, goal, the_will }
import ../share/footage { Clue, Shot }
import ./account { joined }
import ./entries
import ./contests
import ./main { play }
import ./rooms { Room }
import ./sample { dinner, flashes, garage, intercut, plain_cut, tight_cut, train, unrevealing }
import ./scenes { brief_of, draft_sample, drafted, hand_in, mentor, open_sample, opened }
import ./setup

with scenarios, test_tabs

fn rules_shown(tab: BrowserTab) -> List<Text> { tab.texts(css(".cutting-rules dd")) }

const reveal_field = "The reveal, which the final shot must show"

const sapphire = "The morning train, second 7: Something blue glitters in her palm."

const reveal_is_gone =
  "The reveal would be a clue that isn't in the footage. Set it to something else first."

test "a new draft starts with 3, 2 and none, and the sample has 3, 3 and the train's clue" {
  play(() => {
    tab = mentor("mia").open_tab("/")
    tab.click("New contest")
    tab.type("Title", "The Cake")
    tab.click("Create draft")
    expect rules_shown(tab) == ["3", "2 s", "None"]
    tab.visit("/")
    tab.click("Load the sample")
    expect rules_shown(tab) == ["3", "3 s", sapphire]
  })
}

test "a mentor changes each rule, and reusing the footage copies them" {
  play(() => {
    mia = mentor("mia")
    id = draft_sample(mia)
    tab = mia.open_tab("/contests/{id}")
    tab.click("Edit the assignment")
    tab.type("Most clips from one shot", "5")
    tab.type("Shortest clip (s)", "11")
    tab.click("Save")
    expect tab.is_visible("Enter a number from 1 to 4.")
      and tab.is_visible("Enter a number from 1 to 10.")

    // The garage has a clue with the same id as this one.
    doctor = "Dinner, second 3: The doctor asks what it's insured for."
    tab.type("Most clips from one shot", "4")
    tab.type("Shortest clip (s)", "10")
    tab.type(reveal_field, doctor)
    tab.click("Save")
    expect brief_of(mia, id).assignment.the_reveal == :clue(dinner, 3)

    tab.click("Open contest")
    tab.click("Open it")
    tab.click("Reuse footage")
    expect tab.texts(css(".byline")) == ["Draft Set by mia"]
    expect rules_shown(tab) == ["4", "10 s", doctor]
  })
}

test "the reveal follows its clue, which can't be removed until the reveal is something else" {
  play(() => {
    mia = mentor("mia")
    tab = mia.open_tab("/contests/{draft_sample(mia)}")
    tab.click("Edit The morning train")
    tab.type("At second", "2")
    tab.click("Save")
    expect rules_shown(tab)[2] == sapphire.replace("second 7", "second 2")

    tab.click("Edit The morning train")
    tab.click("Remove clue 1")
    tab.click("Save")
    expect tab.is_visible(reveal_is_gone)
    tab.click("Cancel")
    tab.click("Remove The morning train")
    tab.click("Remove")
    expect tab.is_visible(reveal_is_gone) and tab.count(css(".shot")) == 11

    tab.click("Edit the assignment")
    tab.type(reveal_field, "None")
    tab.press("escape")
    tab.click("Keep editing")
    tab.click("Save")
    tab.click("Remove The morning train")
    tab.click("Remove")
    expect rules_shown(tab)[2] == "None" and tab.count(css(".shot")) == 10
  })
}

test "no cutting rule changes once a contest is open" {
  play(() => {
    mia = mentor("mia")
    (id, rules) = (open_sample(mia), sample.brief().assignment)
    for changed in [
      Assignment { ..rules, most_clips: 4 },
      Assignment { ..rules, shortest_clip: 1 },
      Assignment { ..rules, the_reveal: :no_clue },
    ] {
      expect mia.send(Server.setup.save_assignment(id, Edit.of(rules, changed))) fails e
        and e.message == "This contest has been opened, so its footage and assignment are fixed."
    }

    expect brief_of(mia, id) == sample.brief()
  })
}

test "two tabs that choose different reveals never end up with a third" {
  play(() => {
    mia = mentor("mia")
    rules = Assignment { ..sample.brief().assignment, the_reveal: :clue(dinner, 3) }
    id = drafted(mia, Brief { ..sample.brief(), assignment: rules })
    tab = mia.open_tab("/contests/{id}")
    tab.click("Edit the assignment")
    tab.type(reveal_field, "Dinner, second 9: The niece's eyes follow the key.")

    // This changes only the shot, where the form has changed only the clue.
    other = Assignment { ..rules, the_reveal: :clue(garage, 3) }
    _ = mia.send(Server.setup.save_assignment(id, Edit.of(rules, other)))
    wait(3s)
    tab.click("Save")
    expect tab.value(reveal_field) == "{dinner}/9" and brief_of(mia, id).assignment == other
    tab.click("Keep mine")
    tab.click("Save")
    expect brief_of(mia, id).assignment.the_reveal == :clue(dinner, 9)
  })
}

// ## Keeping them

const no_reveal = "The final shot doesn't show the reveal."

test "any clip of the final shot may show the reveal, but not an earlier clip of that shot" {
  play(() => {
    room = Room([])
    (id, cy, tab) = (room.id, room.editor, room.tab)
    (middle, boarding, palm) =
      (intercut()[..5].map(it => it), clip(train, 1, 4), clip(train, 5, 10))
    hand_in(cy, id, middle + [palm, boarding])
    expect cy.send(Server.entries.mine(id))?.score == 85

    framed = [boarding] + middle + [palm]
    room.start_over(framed)
    expect tab.texts(css(".marks .because"))[0].starts_with("Met in 26 of 46 seconds.")
    expect tab.count(css(".clip .badge.primary")) == 1 and room.objections().is_empty()
    tab.click("Hand in")
    tab.click("Hand it in")
    expect cy.send(Server.entries.mine(id))?.score == 84

    spoiled = [palm] + middle + [boarding]
    room.start_over(spoiled)
    expect room.percents() == ["54%", "100%", "52%", "0%"] and room.figures() == "52 s, 51"
    expect room.objections() == [no_reveal] and tab.is_disabled("Hand in")
    expect hand_in(cy, id, spoiled) fails e and e.message == no_reveal
  })
}

test "work with short clips or no reveal is saved and scored, but can't be handed in" {
  play(() => {
    room = Room(flashes())
    (id, cy, tab) = (room.id, room.editor, room.tab)
    expect room.figures() == "45 s, 98" and tab.is_disabled("Hand in")
    expect tab.texts(css(".clip:has(.too-short) h3")) == ["The garage", "Dinner", "Footprints"]
    expect room.objections() == ["3 clips are shorter than 3 s."]
    expect hand_in(cy, id, flashes()) fails e and e.message == "3 clips are shorter than 3 s."

    room.start_over(unrevealing())
    expect room.figures() == "48 s, 96" and room.objections() == [no_reveal]
    expect hand_in(cy, id, unrevealing()) fails e and e.message == no_reveal

    room.start_over(tight_cut())
    expect room.figures() == "45 s, 100" and tab.is_enabled("Hand in")
    expect tab.texts(css(".clip:has(.badge.warning) h3")) == ["The morning train"]
    hand_in(cy, id, tight_cut())
    expect cy.send(Server.entries.mine(id))?.score == 100
  })
}

fn readiness(room: Room) -> (Text, Text, Bool) {
  (room.timing(), room.figures(), room.tab.is_enabled("Hand in"))
}

test "the room offers a hand-in at just the shortest and the longest running time, and no further" {
  play(() => {
    room = Room(plain_cut())
    tab = room.tab
    tab.type("First second of Dinner", "8")
    expect readiness(room) == ("45 s within 45 to 60 s", "45 s, 84", true)
    tab.type("First second of Dinner", "9")
    expect readiness(room) == ("44 s too short for 45 to 60 s", "44 s, 84", false)

    tab.type("First second of Dinner", "1")
    tab.click("Use The back stairs")
    room.move(6, "up", 1)
    expect room.titles()[4..] == ["The back stairs", "The morning train"]
    expect readiness(room) == ("61 s too long for 45 to 60 s", "61 s, 81", false)
    tab.type("Last second of The back stairs", "8")
    expect readiness(room) == ("60 s within 45 to 60 s", "60 s, 81", true)
  })
}

test "a clip is measured alone, even where it carries straight on from another" {
  play(() => {
    (id, ann) = (open_sample(mentor("mia")), joined("ann"))
    rest = tight_cut()[1..].map(it => it)
    hand_in(ann, id, [clip(garage, 3, 5), clip(garage, 6, 8)] + rest)
    expect hand_in(ann, id, [clip(garage, 3, 6), clip(garage, 7, 8)] + rest) fails e
      and e.message == "1 clip is shorter than 3 s."
  })
}

// ## Drafts whose rules can't be kept

// Shot 1 has 4 seconds and shot 2 has 2. Each has a clue whose id is 0.
fn six_seconds(shortest: Int, longest: Int, shortest_clip: Int, the_reveal: Reveal) -> Brief {
  clue = Clue { id: 0, second: 2, character_id: driver, detail: "Ash" }
  Brief {
    story: the_will().story,
    shots: [
      Shot { id: 1, title: "Long", length: 4, clues: [clue] },
      Shot { id: 2, title: "Short", length: 2, clues: [clue] },
    ],
    assignment: Assignment {
      goals: [goal(:unmask, driver)],
      shortest,
      longest,
      most_clips: 3,
      shortest_clip,
      the_reveal,
    },
  }
}

test "a draft can't open if no cut could keep its rules and its running time, and says so" {
  brief = each(six_seconds(5, 5, 4, :no_clue), six_seconds(2, 3, 4, :clue(1, 0)))
  play(() => {
    mia = mentor("mia")
    (id, why) =
      (drafted(mia, brief), "Change the cutting rules or the running time: no cut could keep both.")
    tab = mia.open_tab("/contests/{id}")
    expect tab.texts(css(".to-do li")) == [why] and tab.is_disabled("Open contest")
    expect mia.send(Server.contests.open(id, Seen.of(brief))) fails e and e.message == why
  })
}

test "a shot that's shorter than the shortest clip may be used whole, and only whole" {
  play(() => {
    (mia, ann) = (mentor("mia"), joined("ann"))
    id = opened(mia, six_seconds(5, 5, 3, :no_clue))
    hand_in(ann, id, [clip(1, 1, 3), clip(2, 1, 2)])
    expect hand_in(ann, id, [clip(1, 1, 4), clip(2, 1, 1)]) fails e
      and e.message == "1 clip is shorter than 3 s."
    expect hand_in(ann, id, [clip(1, 1, 3), clip(2, 1, 1), clip(2, 2, 2)]) fails e
      and e.message == "2 clips are shorter than 3 s."
    hand_in(ann, opened(mia, six_seconds(2, 3, 4, :clue(2, 0))), [clip(2, 1, 2)])
  })
}

// slow/old_data.py checks that saved contests get these rules, with the old build's own data.
test "a contest from before the rules has no splitting or adding, and takes the cuts that it did" {
  Assignment { goals, shortest, longest, memory, .. } = sample.brief().assignment
  play(() => {
    room = Room(flashes(), Brief {
      ..sample.brief(),
      assignment: Assignment { goals, shortest, longest, memory },
    })

    (id, mia, cy, tab) = (room.id, room.mia, room.editor, room.tab)
    expect room.figures() == "45 s, 98" and tab.is_enabled("Hand in")
    expect tab.count(css(".clip [aria-haspopup], .add-more, .too-short, .rule-checks")) == 0
    hand_in(cy, id, unrevealing())
    expect cy.send(Server.entries.mine(id))?.score == 96
    expect rules_shown(mia.open_tab("/contests/{mia.send(Server.contests.reuse(id))}"))
      == ["1", "1 s", "None"]
  })
}
