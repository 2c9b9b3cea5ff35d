// Trimming a clip by its thumbs. held_thumbs.tests has what mustn't move meanwhile, and
// scrolling.tests has the swipes that mustn't trim.
import test_tabs
import server/scenarios
import ../share/examples { clip, the_will }
import ./main { play }
import ./rooms { Pointer, Room }
import ./sample { garage }

with scenarios, test_tabs

test "a trim shows as its thumb is dragged, and is saved when that's let go" {
  play(() => {
    room = Room([], the_will())
    room.show_cut(1400, 900)
    room.tab.click("Use Garage")
    room.hold_thumb(:mouse, 1, :first, [1, 5])
    expect room.kept() == ["Seconds 5–10 of 10 · 6 s"]
    expect room.saved() == [clip(examples.garage, 1, 10)]
    room.let_go(:mouse)
    expect room.saved() == [clip(examples.garage, 5, 10)]
  })
}

test "a trim whose touch is interrupted is saved as it's shown" {
  play(() => {
    room = Room([], the_will())
    room.show_cut(1400, 900)
    room.tab.click("Use Garage")
    room.drag_thumb(:interrupted_finger, 1, :first, [1, 3, 5])
    expect room.kept() == ["Seconds 5–10 of 10 · 6 s"] and room.tab.is_visible("Work saved")
    expect room.saved() == [clip(examples.garage, 5, 10)]
  })
}

test "wherever and however a drag ends, the cut that's shown is the one that's saved" {
  set_time_limit(2m)
  (one, other) = (Pointer.all[each(0..3)], Pointer.all[each(0..3)])
  play(() => {
    room = Room([], the_will())
    room.show_cut(1400, 900)
    room.tab.click("Use Garage")
    for (pointer, from, to) in [(one, 1, 3), (other, 3, 1), (one, 1, 1), (other, 1, 7)] {
      room.drag_thumb(pointer, 1, :first, [from, 5, to])
      expect room.kept() == ["Seconds {to}–10 of 10 · {11 - to} s"]
      expect room.saved() == [clip(examples.garage, to, 10)]
    }

    // Each drag that moved the trim was one step.
    for first in [1, 3, 1] {
      room.tab.click("Undo")
      expect room.saved() == [clip(examples.garage, first, 10)]
    }
  })
}

// ## Beside another clip of the same shot
// These scenes use the sample.

test "a thumb keeps the focus as its keys move it, and stops at another clip" {
  play(() => {
    room = Room([clip(garage, 1, 4), clip(garage, 8, 12)])
    room.tab.focus("First second of The garage 8–12")
    for _ in 0..5 { room.tab.press("left") }
    expect room.saved() == [clip(garage, 1, 4), clip(garage, 5, 12)]
    expect room.tab.is_focused("First second of The garage 5–12")
      and room.tab.value("First second of The garage 5–12") == "5"

    // The presses that moved nothing aren't steps.
    room.tab.press("control+z")
    expect room.saved() == [clip(garage, 1, 4), clip(garage, 6, 12)]
  })
}

test "a thumb that's dragged over another clip stops short of it" {
  pointer: Pointer = each(:mouse, :finger)
  play(() => {
    room = Room([clip(garage, 1, 3), clip(garage, 7, 8)])
    room.show_cut(1400, 900)
    room.hold_thumb(pointer, 1, :last, [3, 5, 8, 11])
    expect room.tab.value("Last second of The garage 1–6") == "6"
    room.let_go(pointer)
    expect room.saved() == [clip(garage, 1, 6), clip(garage, 7, 8)]
    room.tab.click("Undo")
    expect room.saved() == [clip(garage, 1, 3), clip(garage, 7, 8)]
  })
}
