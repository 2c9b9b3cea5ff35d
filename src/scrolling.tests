// Scrolling the list of clips with a finger, which is never an edit. These scenes use the sample.
import test_tabs { css }
import server/scenarios
import ../share/examples { clip }
import ./main { play }
import ./rooms { Point, Room }
import ./sample { garage, plain_cut }

with scenarios, test_tabs

test "a swipe from a slider scrolls, and a sideways drag of its thumb trims" {
  set_time_limit(2m)
  width = each(390, 1180)
  play(() => {
    room = Room([], has_touch_screen: true)
    for title in ["The garage", "Dinner", "The phone call", "Footprints", "The morning train"] {
      room.tab.click("Use {title}")
    }

    room.show_cut(width)
    for below_top in [0.5, -1.0, 2.0] {
      for (number, along, down) in [(1, 0.4, -150.0), (5, 0.5, 150.0)] {
        room.scroll_to(number, 500.0)
        slider = room.slider(number)
        y = slider.y + (slider.height * below_top).clamp(-10.0, slider.height + 10.0)
        start = Point { x: slider.x + slider.width * along, y }
        room.swipe([start, start.plus(0.0, down)])
        expect (room.slider(number).y - slider.y) / down > 0.5
        expect room.saved() == plain_cut() and room.figures() == "52 s, 84"
      }
    }

    room.scroll_to(1, 500.0)
    room.swipe([room.thumb(1, :first, 1), room.thumb(1, :first, 3)])
    expect room.saved()[0] == clip(garage, 3, 12) and room.figures() == "50 s, 85"
    room.tab.click("Undo")
    expect room.saved() == plain_cut() and room.figures() == "52 s, 84"
    room.tab.click("Undo")
    expect room.saved() == plain_cut()[..4]
  })
}
