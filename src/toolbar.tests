// How the cutting room's toolbar is laid out, at each width. These scenes use the sample.
import test_tabs { BrowserTab, css }
import server/scenarios
import ./main { play }
import ./rooms { Room }
import ./sample { long_title, tight_cut }

with scenarios, test_tabs

// These include the widths at which the toolbar's rows only just fit, and what a scrollbar leaves
// of the narrowest.
const widths: [Int] = [
  305, 320, 340, 360, 375, 390, 430, 600, 1024, 1100, 1270, 1300, 1330, 1340, 1400,
]

// Whether all of this is drawn, inside the toolbar.
pub fn is_legible(tab: BrowserTab, selector: Str) -> Bool {
  (part, toolbar) = (tab.bounding_box(css(selector)), tab.bounding_box(css(".toolbar")))
  toolbar.x < part.x
    and part.x + part.width < toolbar.x + toolbar.width
    and not tab.overflows_horizontally(css(selector))
}

// How far the list of clips is from the top of the toolbar, if nothing had been scrolled.
pub fn drop_to_clips(tab: BrowserTab) -> Text {
  (tab.bounding_box(css(".sequence")).y - tab.bounding_box(css(".toolbar")).y).to_fixed(0)
}

test "only the title in the status is ever cut short" {
  set_time_limit(2m)
  play(() => {
    room = Room(tight_cut())
    room.hand_in_work(long_title)
    room.show_cut(390)
    tab = room.tab
    tab.type("First second of Dinner", "7")
    expect tab.is_visible("Changed since you handed in “{long_title}” (100)")
    for width in widths {
      tab.resize(width, 900)
      expect is_legible(tab, ".entry-status") and not tab.overflows_horizontally(css(".toolbar"))
      expect tab.overflows_horizontally(css(".entry-title")) == (width != 600)
    }
  })
}

test "a trim that changes the score, the running time and the status moves nothing" {
  set_time_limit(2m)
  play(() => {
    room = Room(tight_cut())
    room.hand_in_work(long_title)
    room.show_cut(390)
    tab = room.tab
    before = drops_to_clips(tab)
    tab.set_network(:offline)
    tab.type("First second of The morning train", "10")
    expect room.figures() == "36 s, 75" and tab.is_visible("Saving…")
    expect drops_to_clips(tab) == before
  })
}

fn drops_to_clips(tab: BrowserTab) -> List<(Int, Text)> {
  widths.map(width => {
    tab.resize(width, 900)
    (width, drop_to_clips(tab))
  })
}
