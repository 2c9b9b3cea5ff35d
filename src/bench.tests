import tasks
import test_tabs { css }
import server/scenarios { becomes_true, kill, start, wait }
import ../share/examples { clip, garage, hall, perfect_cut, study, the_will }
import ./account { joined }
import ./contests
import ./main { play }
import ./rooms { Pointer, Room }
import ./scenes { drafted, mentor, opened }

with scenarios

test "work in progress outlasts a restart, and each editor has their own" {
  play(() => {
    mia = mentor("mia")
    (id, ann, bo) = (opened(mia), joined("ann"), joined("bo"))
    ann.send(Server.bench.apply(id, :add(clip(hall, 1, 8))))
    ann.send(Server.bench.apply(id, :trim(clip(hall, 1, 8), clip(hall, 2, 3))))
    kill()
    start([])
    expect ann.send(Server.bench.clips(id)) == [clip(hall, 2, 3)]
    expect bo.send(Server.bench.clips(id)).is_empty()
      and mia.send(Server.bench.clips(id)).is_empty()
  })
}

test "changes that three devices send at once are all kept" {
  play(() => {
    (id, ann) = (opened(mentor("mia")), joined("ann"))
    clips = perfect_cut()
    simulate(only: [], () => {
      _ = tasks.map_index(clips.size, i => ann.post_call(Server.bench.apply(id, :add(clips[i]))))
      expect ann.send(Server.bench.clips(id)).sorted_by(it => it.shot_id) == clips
    })
  })
}

test "footage that doesn't exist is refused" {
  play(() => {
    (id, ann) = (opened(mentor("mia")), joined("ann"))
    twice = Change.replace([], [clip(garage, 1, 2), clip(garage, 4, 5)])
    for change in [Change.add(clip(9, 1, 2)), Change.add(clip(study, 1, 7)), twice] {
      expect ann.send(Server.bench.apply(id, change)) fails e
        and e.message
          == "A cut can only use this contest's footage, with no second twice and up to 1 clip from a shot."
    }
  })
}

test "nobody works on a draft, a closed contest or their own" {
  play(() => {
    (mia, ann) = (mentor("mia"), joined("ann"))
    (id, change) = (opened(mia), Change.add(clip(hall, 1, 8)))
    expect ann.send(Server.bench.apply(drafted(mia), change)) fails e and e.kind is :not_found
    expect mia.send(Server.bench.apply(id, change)) fails e
      and e.message == "You set this contest, so you can't enter it."
    mia.send(Server.contests.close(id))
    expect ann.send(Server.bench.apply(id, change)) fails e
      and e.message == "This contest has closed, so its cuts can't change."
  })
}

// ## Through the page

test "an editor chooses, trims and orders shots, and finds them after a reload" with test_tabs {
  play(() => {
    room = Room([], the_will())
    tab = room.tab
    tab.visit("/contests/{room.id}")
    tab.click("Cutting room")
    expect room.timing() == "0 s too short for 8 to 16 s"
    for title in ["Study", "Garage", "Hall"] { tab.click("Use {title}") }
    expect room.timing() == "24 s too long for 8 to 16 s"

    tab.click("Take out Hall")
    expect room.timing() == "16 s within 8 to 16 s"
    tab.type("First second of Garage", "5")
    tab.type("Last second of Study", "5")
    tab.focus(css(".clips li:first-child > button"))
    for key in ["space", "down", "space"] { tab.press(key) }

    tab.reload()
    expect room.titles() == ["Garage", "Study"]
    expect room.kept() == ["Seconds 5–10 of 10 · 6 s", "Seconds 1–5 of 6 · 5 s"]
    expect room.timing() == "11 s within 8 to 16 s"
    expect tab.texts(css(".clip .clue-facts"))
      == ["The driver Damning +60 at second 4 Cut out", "The niece Damning +60 at second 5"]
    expect tab.count(css(".clip .cell.dropped")) == 5
    expect tab.texts(css(".clip:has(.badge.primary) h3")) == ["Study"]
  })
}

test "undo and redo move the trim, and are saved" with test_tabs {
  play(() => {
    room = Room([], the_will())
    tab = room.tab
    tab.click("Use Garage")
    tab.type("First second of Garage", "4")
    tab.click("Undo")
    expect tab.value("First second of Garage") == "1"
    expect room.saved() == [clip(garage, 1, 10)]
    tab.press_in("First second of Garage", "control+shift+z")
    expect tab.value("First second of Garage") == "4" and tab.is_disabled("Redo")
    expect room.saved() == [clip(garage, 4, 10)]
  })
}

test "a trim shows as its thumb is dragged, and is saved when that's let go" with test_tabs {
  play(() => {
    room = Room([], the_will())
    room.show_cut(1400, 900)
    room.tab.click("Use Garage")
    room.hold_thumb(:mouse, 1, :first, [1, 5])
    expect room.kept() == ["Seconds 5–10 of 10 · 6 s"]
    expect room.saved() == [clip(garage, 1, 10)]
    room.let_go(:mouse)
    expect room.saved() == [clip(garage, 5, 10)]
  })
}

test "a trim whose touch is interrupted is saved as it's shown" with test_tabs {
  play(() => {
    room = Room([], the_will())
    room.show_cut(1400, 900)
    room.tab.click("Use Garage")
    room.drag_thumb(:interrupted_finger, 1, :first, [1, 3, 5])
    expect room.kept() == ["Seconds 5–10 of 10 · 6 s"] and room.tab.is_visible("Work saved")
    expect room.saved() == [clip(garage, 5, 10)]
  })
}

test "wherever and however a drag ends, the cut that's shown is the one that's saved"
    with test_tabs {
  set_time_limit(2m)
  (one, other) = (Pointer.all[each(0..3)], Pointer.all[each(0..3)])
  play(() => {
    room = Room([], the_will())
    room.show_cut(1400, 900)
    room.tab.click("Use Garage")
    for (pointer, from, to) in [(one, 1, 3), (other, 3, 1), (one, 1, 1), (other, 1, 7)] {
      room.drag_thumb(pointer, 1, :first, [from, 5, to])
      expect room.kept() == ["Seconds {to}–10 of 10 · {11 - to} s"]
      expect room.saved() == [clip(garage, to, 10)]
    }

    // Each drag that moved the trim was one step.
    for first in [1, 3, 1] {
      room.tab.click("Undo")
      expect room.saved() == [clip(garage, first, 10)]
    }
  })
}

test "edits show at once and are saved in order, whatever the network does" with test_tabs {
  play(() => {
    room = Room([], the_will())
    tab = room.tab
    tab.set_network(each(:lost_request(1), :lost_reply(1), :late_request(5s), :repeat(5s)))
    tab.click("Use Study")
    tab.set_network(:ok)
    tab.click("Use Garage")
    tab.type("Last second of Study", "5")
    expect room.timing() == "15 s within 8 to 16 s"
    wait(45s)
    expect tab.is_visible("Work saved") and room.titles() == ["Study", "Garage"]
    expect room.saved() == [clip(study, 1, 5), clip(garage, 1, 10)]
  })
}

test "an editor's laptop and phone work on the same cut" with test_tabs {
  play(() => {
    room = Room([], the_will())
    (laptop, phone) = (room.tab, room.on_phone().tab)
    phone.hide()
    laptop.click("Use Hall")
    phone.show()
    phone.click("Use Garage")
    expect becomes_true(15s, () => room.titles() == ["Hall", "Garage"])
  })
}

test "Undo on the laptop leaves what has since been done on the phone" with test_tabs {
  play(() => {
    room = Room([], the_will())
    (laptop, phone) = (room.tab, room.on_phone().tab)
    laptop.click("Use Hall")
    phone.click("Use Garage")
    phone.click("Use Study")
    expect becomes_true(15s, () => room.titles() == ["Hall", "Garage", "Study"])
    expect laptop.is_disabled("Undo")
    laptop.press_in("Use Hall", "control+z")
    expect room.saved().map(it => it.shot_id) == [hall, garage, study]
  })
}

type Turn = toggle_hall | add_elsewhere | trim_elsewhere | undo | redo
type Turns = List<Turn> where it.size <= 8

// The laptop only ever edits the hall, and the other device only the garage and the study.
test "Undo and Redo move only this device's work, whether or not it has heard from the other" (
  turns: Turns,
) with test_tabs {
  set_time_limit(2m)
  is_behind = each(false, true)
  play(() => {
    room = Room([], the_will())
    laptop = room.tab
    if is_behind {
      laptop.set_network(:lost_request(1000), only: "/_calls/live")
    }

    var theirs = List<Clip>()

    // Every case ends with each kind of step, so that even an empty list tries something.
    for i, turn in turns + [:toggle_hall, :add_elsewhere, :undo, :trim_elsewhere, :redo] {
      match turn {
        :toggle_hall => laptop.click("Use Hall")
        :undo => laptop.press_in("Use Hall", "control+z")
        :redo => laptop.press_in("Use Hall", "control+shift+z")
        :add_elsewhere | :trim_elsewhere => {
          edited = clip(if i % 2 == 0 { garage } else { study }, 1, 1 + i % 6)
          held = theirs.first_where(it => it.shot_id == edited.shot_id)
          if turn == :trim_elsewhere {
            room.apply(:trim(held else edited, edited))
          } else {
            room.apply(:add(edited))
          }

          theirs = room.saved().filter(it => it.shot_id != hall)
        }
      }

      wait(1s)
      expect room.saved().filter(it => it.shot_id != hall) == theirs
    }

    // Undo still takes back an edit of the laptop's own, and no more than that.
    laptop.click("Use Hall")
    wait(1s)
    before = room.saved()
    laptop.click("Use Hall")
    expect room.saved() != before
    laptop.click("Undo")
    expect room.saved() == before
  })
}

test "a mentor tries out a draft, and nothing is saved" with test_tabs {
  play(() => {
    room = Room.try_out(the_will())
    room.tab.click("Use Hall")
    expect room.titles() == ["Hall"]
    room.tab.reload()
    expect room.titles().is_empty()
  })
}
