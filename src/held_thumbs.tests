// A slider stays where it is while its thumb is held, whatever the trim rewords or the news says.
import calls { Edit }
import test_tabs { BoundingBox, css }
import server/scenarios { becomes_true, wait }
import ../share/examples { clip }
import ../share/footage { Shot }
import ./account { joined, signed_in }
import ./main { play }
import ./people { id_of }
import ./rooms { Point, Pointer, Room, Thumb, toolbar_widths }
import ./sample {
  dinner, garage, intercut, long_title, plain_cut, tight_cut, train, whole, with_odd_shots,
}
import ./scenes { hand_in, open_sample, set_record, withdraw }
import ./setup
import ./contests

with scenarios, test_tabs

// ## Trims

// Drags a thumb from the first of these seconds through the rest, and expects its slider to stay.
fn drag_steadily(room: Room, pointer: Pointer, number: Int, thumb: Thumb, seconds: [Int]) {
  slider = room.slider(number)
  room.press(pointer, room.thumb(number, thumb, seconds[0]))
  for second in seconds {
    room.drag(pointer, room.thumb(number, thumb, second))
    expect room.slider(number) == slider
  }

  room.let_go(pointer)
}

test "a trim that rewords the final clip's heading doesn't move its slider" {
  set_time_limit(2m)
  play(() => {
    room = Room(plain_cut())
    for width in [360, 375, 1024, 1200] {
      room.show_cut(width)
      room.scroll_to(5, 400.0)
      drag_steadily(room, :mouse, 5, :last, [10, 9, 8])
      expect room.figures() == "50 s, 84"
      room.tab.press("control+z")
    }
  })
}

test "at the end of the list, a trim that shortens its card doesn't move its slider" {
  set_time_limit(2m)
  play(() => {
    room = Room(plain_cut())
    for width in [390, 1280] {
      room.show_cut(width)
      room.tab.type("Last second of The morning train", "2")
      room.scroll(5000.0)
      drag_steadily(room, :mouse, 5, :last, [2, 3, 4, 5, 6, 7, 8, 9, 10])
      expect room.saved() == plain_cut()
    }
  })
}

test "no drag moves its own slider, at any width, wherever the list is scrolled to" {
  set_time_limit(5m)
  (pointer, is_odd) = (each(Pointer.mouse, Pointer.finger), each(false, true))
  play(() => {
    // Between them, the drags drop and regain the final clip's clues, and make it too short.
    (brief, work) = if is_odd {
      (with_odd_shots(), [whole(train), clip(1, 1, 30)])
    } else {
      (sample.brief(), [whole(dinner), whole(garage)])
    }

    room = Room(work, brief: brief, has_touch_screen: pointer == :finger)

    // The thumbs are left far enough apart for a finger to take the one that it means to.
    (end, early) = (work[1].last, if is_odd { 5 } else { 2 })
    for width in [320, 375, 600, 1024, 1100, 1400] {
      room.show_cut(width, 1100)
      for (thumb, from, to) in [
        (Thumb.last, end, early),
        (Thumb.last, early, end),
        (Thumb.first, 1, end - 4),
        (Thumb.first, end - 4, 1),
      ] {
        room.scroll_to(2, 150.0)
        drag_steadily(room, pointer, 2, thumb, [from, 9, to])
      }

      expect room.saved() == work
    }
  })
}

// Where the last clip's slider is at each width. The window is tall enough for the whole room, so
// that no scrolling hides a change above it.
fn last_slider_at(room: Room, widths: [Int]) -> List<(Int, BoundingBox)> {
  widths.map(width => {
    room.show_cut(width, 2500)
    (width, room.slider(room.titles().size))
  })
}

test "a trim that changes the score, the running time and the status moves nothing" {
  set_time_limit(2m)
  play(() => {
    room = Room(tight_cut())
    room.hand_in_work(long_title)
    before = last_slider_at(room, toolbar_widths)
    room.tab.set_network(:offline)
    room.tab.type("First second of The morning train", "10")
    expect room.figures() == "36 s, 75" and room.tab.is_visible("Saving…")
    expect last_slider_at(room, toolbar_widths) == before
  })
}

test "a trim that breaks the rules, and departs from the cut that's in, doesn't move its thumb" {
  set_time_limit(2m)
  play(() => {
    room = Room(tight_cut())
    room.hand_in_work("Untitled")
    for width in [390, 1100, 1300, 1400] {
      before = last_slider_at(room, [width])
      room.tab.type("First second of The morning train", "10")
      expect room.objections().size == 2 and last_slider_at(room, [width]) == before
      room.tab.click("Undo")
    }
  })
}

test "on a phone, a trim under a record doesn't move its slider" {
  set_time_limit(2m)
  play(() => {
    room = Room(plain_cut())
    set_record(room.mia, joined("Ann"), intercut(), "Wet Night")
    room.hand_in_work(long_title)
    room.show_cut(390, 2500)
    slider = room.slider(2)
    room.tab.type("First second of Dinner", "5")
    expect room.tab.count(css(".record")) == 1 and room.slider(2) == slider
  })
}

// ## News

test "a rival's hand-in and a note wait until a thumb is let go" {
  set_time_limit(2m)
  play(() => {
    (room, bo) = (Room(plain_cut()), joined("bo"))
    room.show_cut(390)
    slider = room.slider(1)
    room.hold_thumb(:finger, 1, :first, [1])
    hand_in(bo, room.id, plain_cut())
    wait(3s)
    expect room.slider(1) == slider
    room.let_go(:finger)
    expect room.tab.texts(css(".byline")) == ["Open Set by mia · 1 cut"]

    hand_in(room.editor, room.id, plain_cut())
    wait(3s)
    lower = room.slider(1)
    room.hold_thumb(:finger, 1, :first, [1])
    room.write_note("", "Lose the harmonica.")
    wait(3s)
    expect room.slider(1) == lower
    room.let_go(:finger)
    expect room.tab.is_visible("Lose the harmonica.") and room.saved() == plain_cut()
  })
}

test "a record that's set while a thumb is held waits until that's let go" {
  set_time_limit(2m)
  (pointer, is_dragged) = (Pointer.all[each(0..3)], each(false, true))
  play(() => {
    room = Room(plain_cut())
    (mia, tab, earlier) = (room.mia, room.tab, open_sample(room.mia))
    hand_in(joined("Bo"), earlier, tight_cut(), "Harmonica")
    room.hand_in_work(long_title)
    room.show_cut(390)
    slider = room.slider(1)
    room.hold_thumb(pointer, 1, :first, if is_dragged { [1, 3] } else { [1] })
    mia.send(Server.contests.close(earlier))
    expect becomes_true(2s, () => tab.received_text().contains("Harmonica"))
    expect room.slider(1) == slider and tab.count(css(".record")) == 0
    room.let_go(pointer)
    expect tab.texts(css(".record")) == ["Record: 100, “Harmonica” by Bo"]
    expect tab.value("First second of The garage") == if is_dragged { "3" } else { "1" }
  })
}

// All that can change the cutting room from outside it, but for the close.
type News =
  | rival_hands_in
  | rival_withdraws
  | note_is_written
  | note_is_outdated
  | note_is_removed
  | record_is_set
  | editor_is_promoted
  | editor_hands_in_elsewhere
  | editor_edits_elsewhere

test "no news moves a held slider, and all of it shows once that's let go" {
  set_time_limit(5m)
  (pointer, width) = each((Pointer.finger, 390), (Pointer.mouse, 700), (Pointer.mouse, 1100))
  play(() => {
    (room, bo, admin) =
      (Room(plain_cut(), has_touch_screen: pointer == :finger), joined("bo"), signed_in("admin"))
    (id, cy, tab) = (room.id, room.editor, room.tab)
    room.show_cut(width, 1300)
    for news in [
      News.rival_hands_in,
      :rival_withdraws,
      :editor_hands_in_elsewhere,
      :note_is_written,
      :note_is_outdated,
      :note_is_removed,
      :record_is_set,
      :editor_is_promoted,
      :editor_edits_elsewhere,
    ] {
      (slider, start, before) = (room.slider(2), room.thumb(2, :first, 1), tab.screen())
      room.press(pointer, start)

      // A thumb is still held if the pointer has strayed from the list, and nothing is trimmed.
      room.drag(pointer, start.plus(-40.0, 0.0))
      room.drag(pointer, start.plus(-40.0, -450.0))
      match news {
        :rival_hands_in => hand_in(bo, id, plain_cut())
        :rival_withdraws => withdraw(bo, id)
        :editor_hands_in_elsewhere => hand_in(cy, id, plain_cut())
        :note_is_written => room.write_note("", "Lose the harmonica.")
        :note_is_outdated => hand_in(cy, id, tight_cut())
        :note_is_removed => room.write_note("Lose the harmonica.", "")
        :record_is_set => set_record(room.mia, bo, tight_cut(), "Harmonica")
        :editor_is_promoted => admin.send(Server.people.set_role(id_of(admin, "cy"), :mentor))
        :editor_edits_elsewhere => room.apply(:remove([whole(garage)]))
      }

      wait(3s)
      expect (news, room.slider(2)) == (news, slider) and room.titles()[1] == "Dinner"
      room.let_go(pointer)
      shown = tab.screen()
      tab.reload()
      room.show_cut(width, 1300)
      expect shown != before and shown == tab.screen()
    }
  })
}

test "a change to a draft waits until its mentor lets go of a thumb in a try-out" {
  set_time_limit(2m)
  play(() => {
    room = Room.try_out()
    room.tab.click("Use The garage")
    room.show_cut(390)
    slider = room.slider(1)
    room.hold_thumb(:mouse, 1, :first, [1])
    shot = sample.brief().shots[garage - 1]
    _ = room.mia.send(Server.setup.save_shot(room.id, garage, Edit.of(shot, Shot {
      ..shot,
      length: 30,
    })))

    wait(3s)
    expect room.slider(1) == slider
    room.let_go(:mouse)
    expect room.kept() == ["Seconds 1–12 of 30 · 12 s"]
  })
}

test "a clip that's dragged by its handle is shown in its new place, and news then flows again" {
  set_time_limit(2m)
  pointer: Pointer = each(:mouse, :finger)
  play(() => {
    room = Room(plain_cut())
    room.show_cut(1280, 1000)
    handle = room.tab.bounding_box(css(".clips > li:first-child > button"))
    start = Point { x: handle.x + 16.0, y: handle.y + 16.0 }
    room.press(pointer, start)
    for down in [20.0, 330.0] { room.drag(pointer, start.plus(0.0, down)) }
    room.let_go(pointer)
    expect room.titles()[..2] == ["Dinner", "The garage"]
    hand_in(joined("bo"), room.id, plain_cut())
    expect becomes_true(3s, () => room.tab.texts(css(".byline")) == ["Open Set by mia · 1 cut"])
  })
}

test "a close locks the room at once, though a thumb is held" {
  set_time_limit(2m)
  pointer: Pointer = each(:mouse, :finger)
  play(() => {
    room = Room(plain_cut())
    room.show_cut(390)
    room.hold_thumb(pointer, 1, :first, [1, 4])
    expect room.figures() != "52 s, 84"
    room.close_contest()
    expect becomes_true(2s, () => room.tab.count(css(".trimmer")) == 0)
    expect room.tab.texts(css(".byline")) == ["Closed Set by mia"] and room.figures() == "52 s, 84"
    room.let_go(pointer)
    expect room.saved() == plain_cut()
  })
}

test "going Back with a thumb held saves no trim, and holds no more news" {
  set_time_limit(2m)
  play(() => {
    (room, bo) = (Room(plain_cut()), joined("bo"))
    (tab, byline) = (room.tab, css(".byline"))
    tab.visit("/contests/{room.id}")
    tab.click("Cutting room")
    room.show_cut(1280)
    room.hold_thumb(:mouse, 1, :first, [1, 3])
    hand_in(bo, room.id, plain_cut())
    wait(3s)
    expect room.figures() == "50 s, 85" and tab.texts(byline) == ["Open Set by mia"]
    tab.back()
    expect tab.texts(byline) == ["Open Set by mia · 1 cut"]

    room.let_go(:mouse)
    tab.click("Cutting room")
    expect room.figures() == "52 s, 84" and room.saved() == plain_cut()
    expect tab.texts(byline) == ["Open Set by mia · 1 cut"]
    withdraw(bo, room.id)
    expect becomes_true(3s, () => tab.texts(byline) == ["Open Set by mia"])
  })
}
