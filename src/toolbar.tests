// How the cutting room's toolbar is laid out, at each width.
import test_tabs { BrowserTab, css }
import server/scenarios
import ../share/examples { perfect_cut, slow_cut, the_will }
import ./account { joined }
import ./main { play }
import ./people { invited }
import ./rooms { Room, toolbar_widths }
import ./sample { intercut, long_title, plain_cut, tight_cut }
import ./scenes { draft_sample, mentor, set_record }

with scenarios, test_tabs

// Whether all of this is drawn, inside the toolbar.
fn is_legible(tab: BrowserTab, selector: Str) -> Bool {
  (part, toolbar) = (tab.bounding_box(css(selector)), tab.bounding_box(css(".toolbar")))
  toolbar.x < part.x
    and part.x + part.width < toolbar.x + toolbar.width
    and not tab.overflows_horizontally(css(selector))
}

test "only the title in the status is ever cut short" {
  set_time_limit(2m)
  play(() => {
    room = Room(tight_cut())
    room.hand_in_work(long_title)
    room.show_cut(390)
    tab = room.tab
    tab.type("First second of Dinner", "7")
    expect tab.is_visible("Changed since you handed in “{long_title}” (100)")
    for width in toolbar_widths {
      tab.resize(width, 900)
      expect is_legible(tab, ".entry-status") and not tab.overflows_horizontally(css(".toolbar"))
      expect tab.overflows_horizontally(css(".entry-title")) == (width != 600)
    }
  })
}

test "a long title doesn't push the cutting room off a phone" {
  play(() => {
    room = Room(slow_cut(), the_will())
    room.hand_in_work("Ashes ".repeat(10))
    room.start_over(perfect_cut())
    room.tab.resize(390, 800)
    expect not room.tab.overflows_horizontally(css("html"))
  })
}

test "on a phone, the record and the score that was handed in can be read after a trim" {
  set_time_limit(2m)
  play(() => {
    room = Room(plain_cut())
    set_record(room.mia, joined("Ann"), intercut(), "Wet Night")
    room.hand_in_work(long_title)
    room.show_cut(390)
    tab = room.tab
    tab.type("First second of Dinner", "5")
    expect not tab.overflows_horizontally(css("html"))
    expect tab.is_visible("Changed since you handed in “{long_title}” (84)")
    expect tab.texts(css(".record")) == ["Record: 85, “Wet Night” by Ann"]
    expect is_legible(tab, ".entry-status") and is_legible(tab, ".record")
  })
}

test "the longest record is shown in full, just above the score" {
  set_time_limit(2m)
  play(() => {
    (mia, name) = (mentor("mia"), "W".repeat(100))
    set_record(mia, invited("ann", shown_as: name).0, intercut(), long_title)
    tab = mia.open_tab("/contests/{draft_sample(mia)}/cutting-room")
    expect tab.texts(css(".record")) == ["Record: 85, “{long_title}” by {name}"]
    for width in [390, 1100, 1400] {
      tab.resize(width, 900)
      (record, score) = (tab.bounding_box(css(".record")), tab.bounding_box(css(".score")))
      expect score.x == record.x and 0.0 < score.y - record.y - record.height < 30.0
      expect is_legible(tab, ".record") and not tab.overflows_horizontally(css("html"))
    }
  })
}
