// The rules that a mentor sets for the cutting. These scenes use the sample, unless they say not.
import calls { Edit, Seen }
import test_tabs { BrowserTab, css }
import server/scenarios { wait }
import ../share/brief { Brief }
import ../share/assignment { Assignment, Reveal }
import ./contests
import ./main { play }
import ./sample { dinner, garage }
import ./scenes { brief_of, drafted, mentor, opened }
import ./setup

with scenarios, test_tabs

fn rules_shown(tab: BrowserTab) -> List<Text> { tab.texts(css(".cutting-rules dd")) }

const reveal_field = "The reveal, which the final shot must show"

const sapphire = "The morning train, second 7: Something blue glitters in her palm."

const reveal_is_gone =
  "The reveal would be a clue that isn't in the footage. Set it to something else first."

test "a new draft starts with 3, 2 and none, and the sample has 3, 3 and the train's clue" {
  play(() => {
    tab = mentor("mia").open_tab("/")
    tab.click("New contest")
    tab.type("Title", "The Cake")
    tab.click("Create draft")
    expect rules_shown(tab) == ["3", "2 s", "None"]
    tab.visit("/")
    tab.click("Load the sample")
    expect rules_shown(tab) == ["3", "3 s", sapphire]
  })
}

test "a mentor changes each rule, and reusing the footage copies them" {
  play(() => {
    mia = mentor("mia")
    id = mia.send(Server.contests.load_sample())
    tab = mia.open_tab("/contests/{id}")
    tab.click("Edit the assignment")
    tab.type("Most clips from one shot", "5")
    tab.type("Shortest clip (s)", "11")
    tab.click("Save")
    expect tab.is_visible("Enter a number from 1 to 4.")
      and tab.is_visible("Enter a number from 1 to 10.")

    // The garage has a clue with the same id as this one.
    doctor = "Dinner, second 3: The doctor asks what it's insured for."
    tab.type("Most clips from one shot", "4")
    tab.type("Shortest clip (s)", "10")
    tab.type(reveal_field, doctor)
    tab.click("Save")
    expect brief_of(mia, id).assignment.the_reveal == :clue(dinner, 3)

    tab.click("Open contest")
    tab.click("Open it")
    tab.click("Reuse footage")
    expect tab.texts(css(".byline")) == ["Draft Set by mia"]
    expect rules_shown(tab) == ["4", "10 s", doctor]
  })
}

test "the reveal follows its clue, which can't be removed until the reveal is something else" {
  play(() => {
    mia = mentor("mia")
    tab = mia.open_tab("/contests/{mia.send(Server.contests.load_sample())}")
    tab.click("Edit The morning train")
    tab.type("At second", "2")
    tab.click("Save")
    expect rules_shown(tab)[2] == sapphire.replace("second 7", "second 2")

    tab.click("Edit The morning train")
    tab.click("Remove clue 1")
    tab.click("Save")
    expect tab.is_visible(reveal_is_gone)
    tab.click("Cancel")
    tab.click("Remove The morning train")
    tab.click("Remove")
    expect tab.is_visible(reveal_is_gone) and tab.count(css(".shot")) == 11

    tab.click("Edit the assignment")
    tab.type(reveal_field, "None")
    tab.press("escape")
    tab.click("Keep editing")
    tab.click("Save")
    tab.click("Remove The morning train")
    tab.click("Remove")
    expect rules_shown(tab)[2] == "None" and tab.count(css(".shot")) == 10
  })
}

test "no cutting rule changes once a contest is open" {
  play(() => {
    mia = mentor("mia")
    (id, rules) = (opened(mia, sample.brief()), sample.brief().assignment)
    for changed in [
      Assignment { ..rules, most_clips: 4 },
      Assignment { ..rules, shortest_clip: 1 },
      Assignment { ..rules, the_reveal: :no_clue },
    ] {
      expect mia.send(Server.setup.save_assignment(id, Edit.of(rules, changed))) fails e
        and e.message == "This contest has been opened, so its footage and assignment are fixed."
    }

    expect brief_of(mia, id) == sample.brief()
  })
}

test "two tabs that choose different reveals never end up with a third" {
  play(() => {
    mia = mentor("mia")
    rules = Assignment { ..sample.brief().assignment, the_reveal: :clue(dinner, 3) }
    id = drafted(mia, Brief { ..sample.brief(), assignment: rules })
    tab = mia.open_tab("/contests/{id}")
    tab.click("Edit the assignment")
    tab.type(reveal_field, "Dinner, second 9: The niece's eyes follow the key.")

    // This changes only the shot, where the form has changed only the clue.
    other = Assignment { ..rules, the_reveal: :clue(garage, 3) }
    _ = mia.send(Server.setup.save_assignment(id, Edit.of(rules, other)))
    wait(3s)
    tab.click("Save")
    expect tab.value(reveal_field) == "{dinner}/9" and brief_of(mia, id).assignment == other
    tab.click("Keep mine")
    tab.click("Save")
    expect brief_of(mia, id).assignment.the_reveal == :clue(dinner, 9)
  })
}
