import tasks
import test_tabs { BrowserTab, css }
import server/scenarios { becomes_true, kill, start, wait }
import ../share/examples { clip, garage, hall, perfect_cut, slow_cut, study, the_will }
import ./account { joined }
import ./contests
import ./main { play }
import ./rooms { Pointer, Room }
import ./scenes { drafted, mentor, opened }

with scenarios

test "work in progress outlasts a restart, and each editor has their own" {
  play(() => {
    mia = mentor("mia")
    (id, ann, bo) = (opened(mia), joined("ann"), joined("bo"))
    ann.send(Server.bench.apply(id, :add(clip(hall, 1, 8))))
    ann.send(Server.bench.apply(id, :trim(clip(hall, 1, 8), clip(hall, 2, 3))))
    kill()
    start([])
    expect ann.send(Server.bench.clips(id)) == [clip(hall, 2, 3)]
    expect bo.send(Server.bench.clips(id)).is_empty()
      and mia.send(Server.bench.clips(id)).is_empty()
  })
}

test "changes that three devices send at once are all kept" {
  play(() => {
    (id, ann) = (opened(mentor("mia")), joined("ann"))
    clips = perfect_cut()
    simulate(only: [], () => {
      _ = tasks.map_index(clips.size, i => ann.post_call(Server.bench.apply(id, :add(clips[i]))))
      expect ann.send(Server.bench.clips(id)).sorted_by(it => it.shot_id) == clips
    })
  })
}

test "footage that doesn't exist is refused" {
  play(() => {
    (id, ann) = (opened(mentor("mia")), joined("ann"))
    twice = Change.replace([], [clip(garage, 1, 2), clip(garage, 4, 5)])
    for change in [Change.add(clip(9, 1, 2)), Change.add(clip(study, 1, 7)), twice] {
      expect ann.send(Server.bench.apply(id, change)) fails e
        and e.message
          == "A cut can only use this contest's footage, with no second twice and up to 1 clip from a shot."
    }
  })
}

test "nobody works on a draft, a closed contest or their own" {
  play(() => {
    (mia, ann) = (mentor("mia"), joined("ann"))
    (id, change) = (opened(mia), Change.add(clip(hall, 1, 8)))
    expect ann.send(Server.bench.apply(drafted(mia), change)) fails e and e.kind is :not_found
    expect mia.send(Server.bench.apply(id, change)) fails e
      and e.message == "You set this contest, so you can't enter it."
    mia.send(Server.contests.close(id))
    expect ann.send(Server.bench.apply(id, change)) fails e
      and e.message == "This contest has closed, so its cuts can't change."
  })
}

// ## Through the page

test "an editor chooses, trims and orders shots, and finds them after a reload" with test_tabs {
  play(() => {
    room = Room([], the_will())
    tab = room.tab
    tab.visit("/contests/{room.id}")
    tab.click("Cutting room")
    expect room.timing() == "0 s too short for 8 to 16 s"
    for title in ["Study", "Garage", "Hall"] { tab.click("Use {title}") }
    expect room.timing() == "24 s too long for 8 to 16 s"

    tab.click("Take out Hall")
    expect room.timing() == "16 s within 8 to 16 s"
    tab.type("First second of Garage", "5")
    tab.type("Last second of Study", "5")
    tab.focus(css(".clips li:first-child > button"))
    for key in ["space", "down", "space"] { tab.press(key) }

    tab.reload()
    expect room.titles() == ["Garage", "Study"]
    expect room.kept() == ["Seconds 5–10 of 10 · 6 s", "Seconds 1–5 of 6 · 5 s"]
    expect room.timing() == "11 s within 8 to 16 s"
    expect tab.texts(css(".clip .clue-facts"))
      == ["The driver Damning +60 at second 4 Cut out", "The niece Damning +60 at second 5"]
    expect tab.count(css(".clip .cell.dropped")) == 5
    expect tab.texts(css(".clip:has(.badge.primary) h3")) == ["Study"]
  })
}

test "undo and redo move the trim, and are saved" with test_tabs {
  play(() => {
    room = Room([], the_will())
    tab = room.tab
    tab.click("Use Garage")
    tab.type("First second of Garage", "4")
    tab.click("Undo")
    expect tab.value("First second of Garage") == "1"
    expect room.saved() == [clip(garage, 1, 10)]
    tab.press_in("First second of Garage", "control+shift+z")
    expect tab.value("First second of Garage") == "4" and tab.is_disabled("Redo")
    expect room.saved() == [clip(garage, 4, 10)]
  })
}

test "a trim shows as its thumb is dragged, and is saved when that's let go" with test_tabs {
  play(() => {
    room = Room([], the_will())
    room.show_cut(1400, 900)
    room.tab.click("Use Garage")
    room.hold_thumb(:mouse, 1, :first, [1, 5])
    expect room.kept() == ["Seconds 5–10 of 10 · 6 s"]
    expect room.saved() == [clip(garage, 1, 10)]
    room.let_go(:mouse)
    expect room.saved() == [clip(garage, 5, 10)]
  })
}

test "a trim whose touch is interrupted is saved as it's shown" with test_tabs {
  play(() => {
    room = Room([], the_will())
    room.show_cut(1400, 900)
    room.tab.click("Use Garage")
    room.drag_thumb(:interrupted_finger, 1, :first, [1, 3, 5])
    expect room.kept() == ["Seconds 5–10 of 10 · 6 s"] and room.tab.is_visible("Work saved")
    expect room.saved() == [clip(garage, 5, 10)]
  })
}

test "wherever and however a drag ends, the cut that's shown is the one that's saved"
    with test_tabs {
  set_time_limit(2m)
  (one, other) = (Pointer.all[each(0..3)], Pointer.all[each(0..3)])
  play(() => {
    room = Room([], the_will())
    room.show_cut(1400, 900)
    room.tab.click("Use Garage")
    for (pointer, from, to) in [(one, 1, 3), (other, 3, 1), (one, 1, 1), (other, 1, 7)] {
      room.drag_thumb(pointer, 1, :first, [from, 5, to])
      expect room.kept() == ["Seconds {to}–10 of 10 · {11 - to} s"]
      expect room.saved() == [clip(garage, to, 10)]
    }

    // Each drag that moved the trim was one step.
    for first in [1, 3, 1] {
      room.tab.click("Undo")
      expect room.saved() == [clip(garage, first, 10)]
    }
  })
}

test "edits show at once and are saved in order, whatever the network does" with test_tabs {
  play(() => {
    room = Room([], the_will())
    tab = room.tab
    tab.set_network(each(:lost_request(1), :lost_reply(1), :late_request(5s), :repeat(5s)))
    tab.click("Use Study")
    tab.set_network(:ok)
    tab.click("Use Garage")
    tab.type("Last second of Study", "5")
    expect room.timing() == "15 s within 8 to 16 s"
    wait(45s)
    expect tab.is_visible("Work saved") and room.titles() == ["Study", "Garage"]
    expect room.saved() == [clip(study, 1, 5), clip(garage, 1, 10)]
  })
}

test "an editor's laptop and phone work on the same cut" with test_tabs {
  play(() => {
    room = Room([], the_will())
    (laptop, phone) = (room.tab, room.on_phone().tab)
    phone.hide()
    laptop.click("Use Hall")
    phone.show()
    phone.click("Use Garage")
    expect becomes_true(15s, () => room.titles() == ["Hall", "Garage"])
  })
}

test "Undo on the laptop leaves what has since been done on the phone" with test_tabs {
  play(() => {
    room = Room([], the_will())
    (laptop, phone) = (room.tab, room.on_phone().tab)
    laptop.click("Use Hall")
    phone.click("Use Garage")
    phone.click("Use Study")
    expect becomes_true(15s, () => room.titles() == ["Hall", "Garage", "Study"])
    expect laptop.is_disabled("Undo")
    laptop.press_in("Use Hall", "control+z")
    expect room.saved().map(it => it.shot_id) == [hall, garage, study]
  })
}

type Turn = toggle_hall | add_elsewhere | trim_elsewhere | undo | redo
type Turns = List<Turn> where it.size <= 8

// The laptop only ever edits the hall, and the other device only the garage and the study.
test "Undo and Redo move only this device's work, whether or not it has heard from the other" (
  turns: Turns,
) with test_tabs {
  set_time_limit(2m)
  is_behind = each(false, true)
  play(() => {
    room = Room([], the_will())
    laptop = room.tab
    if is_behind {
      laptop.set_network(:lost_request(1000), only: "/_calls/live")
    }

    var theirs = List<Clip>()

    // Every case ends with each kind of step, so that even an empty list tries something.
    for i, turn in turns + [:toggle_hall, :add_elsewhere, :undo, :trim_elsewhere, :redo] {
      match turn {
        :toggle_hall => laptop.click("Use Hall")
        :undo => laptop.press_in("Use Hall", "control+z")
        :redo => laptop.press_in("Use Hall", "control+shift+z")
        :add_elsewhere | :trim_elsewhere => {
          edited = clip(if i % 2 == 0 { garage } else { study }, 1, 1 + i % 6)
          held = theirs.first_where(it => it.shot_id == edited.shot_id)
          if turn == :trim_elsewhere {
            room.apply(:trim(held else edited, edited))
          } else {
            room.apply(:add(edited))
          }

          theirs = room.saved().filter(it => it.shot_id != hall)
        }
      }

      wait(1s)
      expect room.saved().filter(it => it.shot_id != hall) == theirs
    }

    // Undo still takes back an edit of the laptop's own, and no more than that.
    laptop.click("Use Hall")
    wait(1s)
    before = room.saved()
    laptop.click("Use Hall")
    expect room.saved() != before
    laptop.click("Undo")
    expect room.saved() == before
  })
}

test "a mentor tries out a draft, and nothing is saved" with test_tabs {
  play(() => {
    room = Room.try_out(the_will())
    room.tab.click("Use Hall")
    expect room.titles() == ["Hall"]
    room.tab.reload()
    expect room.titles().is_empty()
  })
}

// ## What the viewer is shown to think

// Returns the points of a character's line on the chart, by their place in the cast.
fn line(tab: BrowserTab, billing: Int) -> Text? {
  tab.attribute(css("polyline.cast-{billing}"), "points")
}

test "the chart and the score follow a trim that drops a clue" with test_tabs {
  play(() => {
    tab = Room(perfect_cut(), the_will()).tab
    expect tab.texts(css(".score")) == ["100 out of 100"]
    expect line(tab, 0) == "1,-60 2,-54 3,-48 4,-42 5,-36 6,-30 7,-24 8,-18 9,-12"
    expect line(tab, 1) == "1,0 2,0 3,0 4,0 5,0 6,0 7,-15 8,-73 9,-66"
    expect tab.attribute(css(".plot svg"), "viewBox") == "0.5 -80 9 80"
    expect tab.texts(css(".suspects span")) == ["Driver", "Niece"]
    expect tab.texts(css(".band.shots li")) == ["Garage", "Hall", "Study"]
    expect tab.attribute(css(".dot.cast-0"), "data-tip") == "0:01 Garage: Ash on his cuff (+60)"
    expect (tab.attribute(css(".dot.cast-0"), "style") else "").contains("bottom: 75")

    tab.type("First second of Garage", "5")
    expect tab.texts(css(".score")) == ["50 out of 100"] and tab.count(css(".dot")) == 2
    expect line(tab, 0) == "1,0 2,0 3,0 4,0 5,0 6,0 7,0 8,0"
  })
}

test "the chart's dots, shots and playhead are drawn at their seconds" with test_tabs {
  play(() => {
    tab = Room(slow_cut(), the_will()).tab
    tab.resize(1400, 900)
    plot = tab.bounding_box(css(".plot"))
    second = plot.width / 16.0
    dots = tab.bounding_boxes(css(".dot")).map(it => (it.x + it.width / 2.0 - plot.x) / second)
    expect dots.map(it => it.to_fixed(1)) == ["3.5", "14.5"]
    expect tab.bounding_boxes(css(".band li")).map(it => (it.width / second).to_fixed(0))
      == ["3", "7", "4", "2", "10", "6"]

    tab.point_at(css(".plot"), second * 5.9, 10.0)
    expect tab.is_visible("0:06 / 0:16")
    expect ((tab.bounding_box(css(".playhead")).x - plot.x) / second).to_fixed(1) == "5.5"
  })
}

test "the chart's axis has times, each under its second" with test_tabs {
  play(() => {
    tab = Room(slow_cut(), the_will()).tab
    tab.resize(1400, 900)
    plot = tab.bounding_box(css(".plot"))
    expect tab.texts(css(".times span")) == ["0:05", "0:10", "0:15"]
    middles = tab.bounding_boxes(css(".times span")).map(it => it.x + it.width / 2.0 - plot.x)
    expect middles.map(x => (x * 16.0 / plot.width).to_fixed(1)) == ["4.5", "9.5", "14.5"]
  })
}

test "a band leaves out a label that has no room, and keeps the name as a tip" with test_tabs {
  play(() => {
    // The driver is suspected for the first second only, and the niece for the last two.
    tab = Room([clip(garage, 4, 4), clip(hall, 8, 8), clip(study, 1, 6)], the_will()).tab
    tab.resize(1400, 900)
    expect labels_shown(tab) == [true, true, true, true, true]
    tab.resize(320, 800)
    tab.click("Show The viewer")
    expect labels_shown(tab) == [false, true, false, false, true]
    expect tab.attribute(css(".suspects li:first-child"), "data-tip") == "The driver"
    expect tab.attribute(css(".shots li:first-child"), "data-tip") == "Garage, 1 s"
  })
}

fn labels_shown(tab: BrowserTab) -> List<Bool> {
  tab.bounding_boxes(css(".band b")).map(it => it.width > 0.0)
}

test "each goal and each turn names the shots responsible" with test_tabs {
  play(() => {
    room = Room([clip(garage, 4, 5), clip(hall, 7, 8), clip(study, 1, 4)], the_will())
    tab = room.tab
    expect room.percents() == ["75%", "0%"] and room.figures() == "8 s, 37"
    expect tab.texts(css(".marks .because"))
      == ["Met in 3 of 4 seconds. Helped by Garage. Hurt by Hall.", "Not met."]
    tab.click("Turns")
    expect tab.texts(css(".turns button")) == ["0:01–0:03", "0:04–0:08"]
    expect tab.texts(css(".turns p"))
      == ["The driver is suspected, because of Garage.", "Nobody stands out."]
  })
}

test "a clue's subtitle shows from its second, and not before" with test_tabs {
  play(() => {
    tab = Room(slow_cut(), the_will()).tab
    tab.click("Watch")
    for (second, count) in [(3, 0), (4, 1), (7, 1), (8, 0)] {
      tab.type("Playhead", "{second}")
      expect tab.count(css(".subtitles p")) == count
    }
  })
}

test "a cut plays a second at a time, and stops at its end" with test_tabs {
  play(() => {
    tab = Room(perfect_cut(), the_will()).tab
    tab.click("Play")
    expect tab.texts(css(".subtitles p")) == ["Ash on his cuff"]
    wait(7500ms)
    expect tab.texts(css(".monitor figcaption")) == ["3. Study · Medium · second 5"]
    expect tab.texts(css(".mind strong")) == ["18", "73"]
    expect tab.texts(css(".mind .because")) == ["Garage +18", "Hall +13, Study +60"]
    expect tab.texts(css(".suspected .who")) == ["The niece"]
    wait(5s)
    expect tab.is_visible("Play") and tab.is_visible("0:09 / 0:09")

    tab.click("Take out Study")
    expect tab.is_visible("0:07 / 0:07")
    tab.type("Playhead", "2")
    expect tab.texts(css(".mind strong")) == ["54", "0"]
    expect tab.texts(css(".legend li")) == ["The driver 54", "The niece 0"]
  })
}
