// A slider stays where it is while one of its thumbs is held.
import calls { Edit }
import test_tabs { css }
import server/scenarios { wait }
import ../share/examples { clip }
import ./account { joined }
import ./main { play }
import ./notes
import ./rooms { Pointer, Room, Thumb }
import ./sample { plain_cut, train }
import ./scenes { hand_in }

with scenarios, test_tabs

// Drags a thumb from the first of these seconds through the rest, and expects its slider to stay.
fn drag_steadily(room: Room, pointer: Pointer, number: Int, thumb: Thumb, seconds: [Int]) {
  slider = room.slider(number)
  room.press(pointer, room.thumb(number, thumb, seconds[0]))
  for second in seconds {
    room.drag(pointer, room.thumb(number, thumb, second))
    expect room.slider(number) == slider
  }

  room.let_go(pointer)
}

test "a trim that rewords the final clip's heading doesn't move its slider" {
  set_time_limit(2m)
  play(() => {
    room = Room(plain_cut())
    for width in [360, 375, 1024, 1200] {
      room.show_cut(width)
      room.scroll_to(5, 400.0)
      drag_steadily(room, :mouse, 5, :last, [10, 9, 8])
      expect room.figures() == "50 s, 84"
      room.tab.press("control+z")
    }
  })
}

test "at the end of the list, a trim that shortens its card doesn't move its slider" {
  set_time_limit(2m)
  play(() => {
    room = Room(plain_cut())
    for width in [390, 1280] {
      room.show_cut(width)
      room.tab.type("Last second of The morning train", "2")
      room.scroll(5000.0)
      drag_steadily(room, :mouse, 5, :last, [2, 3, 4, 5, 6, 7, 8, 9, 10])
      expect room.saved() == plain_cut()
    }
  })
}

fn write_note(room: Room, was: Str, now: Str) {
  _ = room.mia.send(Server.notes.save(room.id, room.editor_id, plain_cut(), Edit.of(was, now)))
}

test "a rival's hand-in and a note wait until a thumb is let go" {
  set_time_limit(2m)
  play(() => {
    (room, bo) = (Room(plain_cut()), joined("bo"))
    room.show_cut(390)
    slider = room.slider(1)
    room.press(:finger, room.thumb(1, :first, 1))
    hand_in(bo, room.id, plain_cut())
    wait(3s)
    expect room.slider(1) == slider
    room.let_go(:finger)
    expect room.tab.texts(css(".byline")) == ["Open Set by mia · 1 cut"]

    hand_in(room.editor, room.id, plain_cut())
    wait(3s)
    lower = room.slider(1)
    room.press(:finger, room.thumb(1, :first, 1))
    write_note(room, "", "Lose the harmonica.")
    wait(3s)
    expect room.slider(1) == lower
    room.let_go(:finger)
    expect room.tab.is_visible("Lose the harmonica.") and room.saved() == plain_cut()
  })
}
