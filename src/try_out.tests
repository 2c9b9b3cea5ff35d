// A mentor's cutting room, where nothing is saved.
import calls { Edit }
import test_tabs { css }
import server/scenarios { becomes_true }
import ../share/assignment { Assignment }
import ../share/examples { garage, the_will }
import ./main { play }
import ./rooms { Room }
import ./sample
import ./setup

with scenarios, test_tabs

test "a mentor tries out a draft, and nothing is saved" {
  play(() => {
    room = Room.try_out(the_will())
    room.tab.click("Use Hall")
    expect room.titles() == ["Hall"]
    room.tab.reload()
    expect room.titles().is_empty()
  })
}

test "a mentor intercuts in a try-out, which follows a change to the rules" {
  play(() => {
    room = Room.try_out()
    (id, mia, tab, rules) = (room.id, room.mia, room.tab, sample.brief().assignment)
    tab.click("Use The garage")
    room.split("The garage", 6)
    tab.click("Take out The garage 1–6")
    tab.click("Add more of The garage")
    expect room.kept() == ["Seconds 7–12 of 12 · 6 s", "Seconds 1–6 of 12 · 6 s"]
    _ = mia.send(Server.setup.save_assignment(id, Edit.of(rules, Assignment {
      ..rules,
      most_clips: 1,
    })))

    expect becomes_true(15s, () => room.kept() == ["Seconds 7–12 of 12 · 6 s"])
  })
}

test "a try-out is scored and undone from its first shot, and is never handed in" {
  play(() => {
    room = Room.try_out()
    tab = room.tab
    tab.click("Use The morning train")
    expect room.figures() == "10 s, 25" and room.percents() == ["0%", "0%", "0%", "100%"]
    reasons = tab.texts(css(".marks .because"))
    for goal in [0, 2] {
      expect reasons[goal] == "Nothing comes before the final shot."
    }

    expect tab.count("Hand in") == 0

    tab.click("Use The garage")
    expect room.figures() == "22 s, 40" and tab.count("Hand in") == 0
    expect room.objections() == ["The final shot doesn't show the reveal."]
    tab.click("Undo")
    expect room.figures() == "10 s, 25"
    tab.click("Undo")
    expect room.figures() == "0 s, 0" and tab.count("Hand in") == 0
    expect tab.is_visible("The viewer is waiting for the first shot.")
  })
}
