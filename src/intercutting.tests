// Cuts that have several clips from one shot. These scenes use the sample, set by Mia.
import test_tabs { BrowserTab, css }
import server/scenarios { TestClient }
import ../share/changes { Change }
import ../share/cut { Clip }
import ../share/examples { clip }
import ./account { joined }
import ./bench
import ./main { play }
import ./sample { dinner, garage, whole }
import ./scenes { mentor, opened }

with scenarios, test_tabs

data Room { id: Text, ann: TestClient, tab: BrowserTab }

fn Room.new(clips: List<Clip>) -> Room {
  (id, ann) = (opened(mentor("mia"), sample.brief()), joined("ann"))
  ann.send(Server.bench.apply(id, :replace([], clips)))
  tab = ann.open_tab("/contests/{id}/cutting-room")
  Room { id, ann, tab }
}

fn Room.saved(self) -> List<Clip> { @ann.send(Server.bench.clips(@id)) }

// Moves the clip that's `number`th in the cut, with the keyboard.
fn Room.move(self, number: Int, key: Str, steps: Int) {
  @tab.focus(css(".clips > li:nth-child({number}) > button"))
  @tab.press("space")
  for _ in 0..steps { @tab.press(key) }
  @tab.press("space")
}

test "each clip of a shot is moved, trimmed and taken out on its own" {
  play(() => {
    room = Room([clip(garage, 1, 4), whole(dinner), clip(garage, 7, 12)])
    room.move(3, "up", 2)
    expect room.saved() == [clip(garage, 7, 12), clip(garage, 1, 4), whole(dinner)]
    room.tab.type("First second of The garage 1–4", "2")
    expect room.saved() == [clip(garage, 7, 12), clip(garage, 2, 4), whole(dinner)]
    room.tab.click("Take out The garage 7–12")
    expect room.saved() == [clip(garage, 2, 4), whole(dinner)]
  })
}

test "a clip tells the seconds and clues that another has from those that are cut out" {
  play(() => {
    tab = Room([clip(garage, 1, 4), clip(garage, 7, 11)]).tab
    first: Text = ".clips > li:first-child"
    expect tab.count(css("{first} .cell.elsewhere")) == 5
      and tab.count(css("{first} .cell.dropped")) == 3
    expect tab.texts(css(".clip .clue-facts")) == [
      "The driver Damning +60 at second 3",
      "The driver Alibi −40 at second 10 In another clip",
      "The driver Damning +60 at second 3 In another clip",
      "The driver Alibi −40 at second 10",
    ]
    tab.type("Last second of The garage 7–11", "9")
    expect tab.texts(css("{first} .clue-facts"))[1] == "The driver Alibi −40 at second 10 Cut out"
  })
}

test "a thumb keeps the focus as its keys move it, and stops at another clip" {
  play(() => {
    room = Room([clip(garage, 1, 4), clip(garage, 8, 12)])
    room.tab.focus("First second of The garage 8–12")
    for _ in 0..5 { room.tab.press("left") }
    expect room.saved() == [clip(garage, 1, 4), clip(garage, 5, 12)]
    expect room.tab.is_focused("First second of The garage 5–12")
      and room.tab.value("First second of The garage 5–12") == "5"

    // The presses that moved nothing aren't steps.
    room.tab.press("control+z")
    expect room.saved() == [clip(garage, 1, 4), clip(garage, 6, 12)]
  })
}

test "a thumb that's dragged over another clip stops short of it" {
  is_touch = each(false, true)
  play(() => {
    room = Room([clip(garage, 1, 3), clip(garage, 7, 8)])
    (tab, page) = (room.tab, css("body"))
    tab.resize(1400, 900)
    thumb = tab.bounding_box("Last second of The garage 1–3")
    strip = tab.bounding_box(css(".clips > li:first-child .strip"))
    y = thumb.y + thumb.height / 2.0
    stops = [3.0, 5.0, 8.0, 11.0].map(second => strip.x + strip.width * (second - 0.5) / 12.0 + 8.0)
    if is_touch {
      tab.finger_down(page, stops[0], y)
      for x in stops[1..] { tab.finger_move(page, x, y) }
    } else {
      tab.point_at(page, stops[0], y)
      tab.pointer_down()
      for x in stops[1..] { tab.point_at(page, x, y) }
    }

    expect tab.value("Last second of The garage 1–6") == "6"
    if is_touch { tab.finger_up() } else { tab.pointer_up() }
    expect room.saved() == [clip(garage, 1, 6), clip(garage, 7, 8)]
    tab.click("Undo")
    expect room.saved() == [clip(garage, 1, 3), clip(garage, 7, 8)]
  })
}

test "the server refuses work that has a second twice, or too many clips from a shot" {
  play(() => {
    work: List<Clip> = [clip(garage, 5, 8), clip(garage, 1, 4), clip(garage, 9, 11)]
    room = Room(work)
    changes: List<Change> = [
      :replace(work, [clip(garage, 1, 5), clip(garage, 5, 8)]),
      :replace(work, [1, 4, 7, 10].map(first => clip(garage, first, first + 2))),
      :add(clip(garage, 12, 12)),
    ]
    for change in changes {
      expect room.ann.send(Server.bench.apply(room.id, change)) fails e
        and e.message
          == "A cut can only use this contest's footage, with no second twice and up to 3 clips from a shot."
    }

    room.ann.send(Server.bench.apply(room.id, :trim(clip(garage, 1, 4), clip(garage, 1, 5))))
    expect room.saved() == work
  })
}
