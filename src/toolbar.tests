// How the cutting room's toolbar is laid out, at each width. These scenes use the sample.
import test_tabs { BrowserTab, css }
import server/scenarios { TestClient }
import ../share/cut { Clip }
import ./account { joined }
import ./main { play }
import ./sample { long_title, tight_cut }
import ./scenes { hand_in, mentor, open_sample, save_work }

with scenarios, test_tabs

// These include the widths at which the toolbar's rows only just fit, and what a scrollbar leaves
// of the narrowest.
const widths: [Int] = [
  305, 320, 340, 360, 375, 390, 430, 600, 1024, 1100, 1270, 1300, 1330, 1340, 1400,
]

// The editor hands in these clips, and is then looking at them in the cutting room.
pub fn after_handing_in(editor: TestClient, id: Str, clips: List<Clip>) -> BrowserTab {
  hand_in(editor, id, clips, long_title)
  save_work(editor, id, clips)
  tab = editor.open_tab("/contests/{id}/cutting-room")
  tab.resize(390, 800)
  tab.click("Show Your cut")
  tab
}

// Whether all of this is drawn, inside the toolbar.
pub fn is_legible(tab: BrowserTab, selector: Str) -> Bool {
  (part, toolbar) = (tab.bounding_box(css(selector)), tab.bounding_box(css(".toolbar")))
  toolbar.x < part.x
    and part.x + part.width < toolbar.x + toolbar.width
    and not tab.overflows_horizontally(css(selector))
}

// How far the list of clips is from the top of the toolbar, if nothing had been scrolled.
pub fn drop_to_clips(tab: BrowserTab) -> Text {
  (tab.bounding_box(css(".sequence")).y - tab.bounding_box(css(".toolbar")).y).to_fixed(0)
}

test "only the title in the status is ever cut short" {
  set_time_limit(2m)
  play(() => {
    tab = after_handing_in(joined("cy"), open_sample(mentor("mia")), tight_cut())
    tab.type("First second of Dinner", "7")
    expect tab.is_visible("Changed since you handed in “{long_title}” (100)")
    for width in widths {
      tab.resize(width, 900)
      expect is_legible(tab, ".entry-status") and not tab.overflows_horizontally(css(".toolbar"))
      expect tab.overflows_horizontally(css(".entry-title")) == (width != 600)
    }
  })
}

test "a trim that changes the score, the running time and the status moves nothing" {
  set_time_limit(2m)
  play(() => {
    tab = after_handing_in(joined("cy"), open_sample(mentor("mia")), tight_cut())
    before = drops_to_clips(tab)
    tab.set_network(:offline)
    tab.type("First second of The morning train", "10")
    expect tab.texts(css(".toolbar strong")) == ["75", "36 s"] and tab.is_visible("Saving…")
    expect drops_to_clips(tab) == before
  })
}

fn drops_to_clips(tab: BrowserTab) -> List<(Int, Text)> {
  widths.map(width => {
    tab.resize(width, 900)
    (width, drop_to_clips(tab))
  })
}
