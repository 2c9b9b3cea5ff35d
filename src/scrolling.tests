// Scrolling the list of clips with a finger, which is never an edit. These scenes use the sample.
import test_tabs { css }
import server/scenarios
import ../share/examples { clip }
import ./main { play }
import ./rooms { Point, Room }
import ./sample { dinner, garage, plain_cut }

with scenarios, test_tabs

test "a swipe from a slider scrolls, and a sideways drag of its thumb trims" {
  set_time_limit(2m)
  width = each(390, 1180)
  play(() => {
    room = Room([], has_touch_screen: true)
    for title in ["The garage", "Dinner", "The phone call", "Footprints", "The morning train"] {
      room.tab.click("Use {title}")
    }

    room.show_cut(width)
    height = room.slider(1).height
    for below_top in [height / 2.0, -10.0, height + 10.0] {
      for (number, along, down) in [(1, 0.4, -100.0), (5, 0.5, 50.0)] {
        room.scroll_to(number, 500.0)
        slider = room.slider(number)
        y = slider.y + below_top
        start = Point { x: slider.x + slider.width * along, y }
        room.swipe([start, start.plus(0.0, down)])
        expect (room.slider(number).y - slider.y) / down > 0.5
        expect room.saved() == plain_cut() and room.figures() == "52 s, 84"
      }
    }

    room.scroll_to(1, 500.0)
    room.drag_thumb(:finger, 1, :first, [1, 3])
    expect room.saved()[0] == clip(garage, 3, 12) and room.figures() == "50 s, 85"
    room.tab.click("Undo")
    expect room.saved() == plain_cut() and room.figures() == "52 s, 84"
    room.tab.click("Undo")
    expect room.saved() == plain_cut()[..4]
  })
}

// Ways to swipe down, as how far right and down the finger has gone at each turn.
const swipes: List<List<(F64, F64)>> = [
  [(0.0, 90.0)],
  [(60.0, 90.0)],               // at a slant
  [(11.0, 1.0), (11.0, 90.0)],  // after a wobble
  [(0.0, 40.0), (80.0, 45.0)],  // curling away
  [(0.0, 60.0), (0.0, 0.0)],    // and back again
  [(1.0, 12.0)],                // too short for the browser to scroll
]

test "no swipe up or down, from on or around a slider, changes the work even for a moment" {
  set_time_limit(5m)
  (path, direction) = (swipes[each(0..6)], each(1.0, -1.0))
  play(() => {
    var work = plain_cut()
    work[1] = clip(dinner, 3, 9)
    room = Room(work, has_touch_screen: true)
    room.show_cut(390)
    (shown, slider) = (room.tab.texts(css(".clip")), room.slider(2))
    (first, last) = (room.thumb(2, :first, 3).x, room.thumb(2, :last, 9).x)
    for x in [slider.x - 10.0, slider.x + 2.0, first, 200.0, last, slider.x + slider.width + 5.0] {
      for below_top in [-15.0, slider.height / 2.0, slider.height + 15.0] {
        room.scroll_to(2, 400.0)
        start = Point { x, y: room.slider(2).y + below_top }
        room.press(:finger, start)
        for (right, down) in path {
          expect room.tab.texts(css(".clip")) == shown
          room.drag(:finger, start.plus(if x < 250.0 { right } else { -right }, down * direction))
        }

        room.let_go(:finger)
        expect room.saved() == work and room.tab.is_disabled("Undo")
        expect room.tab.texts(css(".clip")) == shown
        expect ["First", "Last"].map(it => room.tab.value("{it} second of Dinner")) == ["3", "9"]
      }
    }
  })
}

test "after a scroll, a tap, a short drag and the keys each still trim" {
  set_time_limit(2m)
  play(() => {
    room = Room(plain_cut(), has_touch_screen: true)
    room.show_cut(390)
    for step, first in [4, 5, 6] {
      room.scroll_to(1, 400.0)
      start = room.thumb(1, :last, 9)
      room.swipe([start, start.plus(0.0, -90.0)])
      match step {
        0 => room.swipe([room.thumb(1, :first, 4)])
        1 => room.swipe([room.thumb(1, :first, 4), room.thumb(1, :first, 4).plus(20.0, 0.0)])
        else => room.tab.press_in("First second of The garage", "right")
      }

      expect room.saved()[0] == clip(garage, first, 12)
    }
  })
}

test "at any angle, a swipe that scrolls trims nothing" {
  set_time_limit(2m)
  play(() => {
    room = Room(plain_cut(), has_touch_screen: true)
    room.show_cut(390)
    for below_top in [-10.0, 12.0] {
      for right in [70.0, 79.0, 80.0, 81.0, 100.0, 140.0] {
        room.scroll_to(2, 400.0)
        slider = room.slider(2)
        start = Point { x: slider.x + 70.0, y: slider.y + below_top }
        room.swipe([start, start.plus(right, -80.0)])
        if room.saved() != plain_cut() {
          expect room.slider(2).y == slider.y and right >= 80.0
          room.tab.click("Undo")
        }
      }
    }
  })
}
