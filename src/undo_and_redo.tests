// Undo and Redo, on one device and on two.
import test_tabs
import server/scenarios { becomes_true, wait }
import ../share/cut { Clip }
import ../share/examples { clip, garage, hall, study, the_will }
import ./main { play }
import ./rooms { Room }
import ./sample { plain_cut }

with scenarios, test_tabs

test "undo and redo move the trim, and are saved" {
  play(() => {
    room = Room([], the_will())
    tab = room.tab
    tab.click("Use Garage")
    tab.type("First second of Garage", "4")
    tab.click("Undo")
    expect tab.value("First second of Garage") == "1"
    expect room.saved() == [clip(garage, 1, 10)]
    tab.press_in("First second of Garage", "control+shift+z")
    expect tab.value("First second of Garage") == "4" and tab.is_disabled("Redo")
    expect room.saved() == [clip(garage, 4, 10)]
  })
}

test "a new edit ends the steps that Redo could have taken" {
  play(() => {
    room = Room(plain_cut())
    tab = room.tab
    tab.type("First second of The garage", "3")
    tab.click("Take out Dinner")
    expect room.figures() == "38 s, 87"
    for _ in 0..2 { tab.click("Undo") }
    expect room.figures() == "52 s, 84"
    tab.click("Redo")
    expect room.figures() == "50 s, 85" and tab.is_enabled("Redo")
    tab.type("Last second of The morning train", "8")
    expect room.figures() == "48 s, 85" and tab.is_disabled("Redo")
    tab.click("Undo")
    expect room.figures() == "50 s, 85"
  })
}

test "an edit that's taken back in an outage leaves no step behind" {
  play(() => {
    room = Room(plain_cut())
    tab = room.tab
    tab.set_network(:offline)
    tab.click("Take out Dinner")
    expect room.figures() == "40 s, 86" and tab.is_visible("Saving…")
    wait(40s)
    expect room.figures() == "52 s, 84"
    expect tab.is_visible("The server can't be reached. Please try again.")
    expect tab.is_disabled("Undo") and tab.is_disabled("Redo")

    tab.set_network(:ok)
    tab.type("First second of The garage", "3")
    expect room.figures() == "50 s, 85"
    tab.click("Undo")
    expect room.figures() == "52 s, 84" and room.saved() == plain_cut() and tab.is_disabled("Undo")
  })
}

test "Undo on the laptop leaves what has since been done on the phone" {
  play(() => {
    room = Room([], the_will())
    (laptop, phone) = (room.tab, room.on_phone().tab)
    laptop.click("Use Hall")
    phone.click("Use Garage")
    phone.click("Use Study")
    expect becomes_true(15s, () => room.titles() == ["Hall", "Garage", "Study"])
    expect laptop.is_disabled("Undo")
    laptop.press_in("Use Hall", "control+z")
    expect room.saved().map(it => it.shot_id) == [hall, garage, study]
  })
}

type Turn = toggle_hall | add_elsewhere | trim_elsewhere | undo | redo
type Turns = List<Turn> where it.size <= 8

// The laptop only ever edits the hall, and the other device only the garage and the study.
test "Undo and Redo move only this device's work, whether or not it has heard from the other" (
  turns: Turns,
) {
  set_time_limit(2m)
  is_behind = each(false, true)
  play(() => {
    room = Room([], the_will())
    laptop = room.tab
    if is_behind {
      laptop.set_network(:lost_request(1000), only: "/_calls/live")
    }

    var theirs = List<Clip>()

    // Every case ends with each kind of step, so that even an empty list tries something.
    for i, turn in turns + [:toggle_hall, :add_elsewhere, :undo, :trim_elsewhere, :redo] {
      match turn {
        :toggle_hall => laptop.click("Use Hall")
        :undo => laptop.press_in("Use Hall", "control+z")
        :redo => laptop.press_in("Use Hall", "control+shift+z")
        :add_elsewhere | :trim_elsewhere => {
          edited = clip(if i % 2 == 0 { garage } else { study }, 1, 1 + i % 6)
          held = theirs.first_where(it => it.shot_id == edited.shot_id)
          if turn == :trim_elsewhere {
            room.apply(:trim(held else edited, edited))
          } else {
            room.apply(:add(edited))
          }

          theirs = room.saved().filter(it => it.shot_id != hall)
        }
      }

      wait(1s)
      expect room.saved().filter(it => it.shot_id != hall) == theirs
    }

    // Undo still takes back an edit of the laptop's own, and no more than that.
    laptop.click("Use Hall")
    wait(1s)
    before = room.saved()
    laptop.click("Use Hall")
    expect room.saved() != before
    laptop.click("Undo")
    expect room.saved() == before
  })
}
