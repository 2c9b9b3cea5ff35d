// The chart of the viewer's suspicions, as the cutting room draws it.
import test_tabs { BrowserTab, css }
import server/scenarios
import ../share/examples { clip, garage, hall, perfect_cut, slow_cut, study, the_will }
import ./main { play }
import ./rooms { Room }

with scenarios, test_tabs

// Returns the points of a character's line on the chart, by their place in the cast.
fn line(tab: BrowserTab, billing: Int) -> Text? {
  tab.attribute(css("polyline.cast-{billing}"), "points")
}

test "the chart and the score follow a trim that drops a clue" {
  play(() => {
    tab = Room(perfect_cut(), the_will()).tab
    expect tab.texts(css(".score")) == ["100 out of 100"]
    expect line(tab, 0) == "1,-60 2,-54 3,-48 4,-42 5,-36 6,-30 7,-24 8,-18 9,-12"
    expect line(tab, 1) == "1,0 2,0 3,0 4,0 5,0 6,0 7,-15 8,-73 9,-66"
    expect tab.attribute(css(".plot svg"), "viewBox") == "0.5 -80 9 80"
    expect tab.texts(css(".suspects span")) == ["Driver", "Niece"]
    expect tab.texts(css(".band.shots li")) == ["Garage", "Hall", "Study"]
    expect tab.attribute(css(".dot.cast-0"), "data-tip") == "0:01 Garage: Ash on his cuff (+60)"
    expect (tab.attribute(css(".dot.cast-0"), "style") else "").contains("bottom: 75")

    tab.type("First second of Garage", "5")
    expect tab.texts(css(".score")) == ["50 out of 100"] and tab.count(css(".dot")) == 2
    expect line(tab, 0) == "1,0 2,0 3,0 4,0 5,0 6,0 7,0 8,0"
  })
}

test "the chart's dots, shots and playhead are drawn at their seconds" {
  play(() => {
    tab = Room(slow_cut(), the_will()).tab
    tab.resize(1400, 900)
    plot = tab.bounding_box(css(".plot"))
    second = plot.width / 16.0
    dots = tab.bounding_boxes(css(".dot")).map(it => (it.x + it.width / 2.0 - plot.x) / second)
    expect dots.map(it => it.to_fixed(1)) == ["3.5", "14.5"]
    expect tab.bounding_boxes(css(".band li")).map(it => (it.width / second).to_fixed(0))
      == ["3", "7", "4", "2", "10", "6"]

    tab.point_at(css(".plot"), second * 5.9, 10.0)
    expect tab.is_visible("0:06 / 0:16")
    expect ((tab.bounding_box(css(".playhead")).x - plot.x) / second).to_fixed(1) == "5.5"
  })
}

test "the chart's axis has times, each under its second" {
  play(() => {
    tab = Room(slow_cut(), the_will()).tab
    tab.resize(1400, 900)
    plot = tab.bounding_box(css(".plot"))
    expect tab.texts(css(".times span")) == ["0:05", "0:10", "0:15"]
    middles = tab.bounding_boxes(css(".times span")).map(it => it.x + it.width / 2.0 - plot.x)
    expect middles.map(x => (x * 16.0 / plot.width).to_fixed(1)) == ["4.5", "9.5", "14.5"]
  })
}

test "a band leaves out a label that has no room, and keeps the name as a tip" {
  play(() => {
    // The driver is suspected for the first second only, and the niece for the last two.
    tab = Room([clip(garage, 4, 4), clip(hall, 8, 8), clip(study, 1, 6)], the_will()).tab
    tab.resize(1400, 900)
    expect labels_shown(tab) == [true, true, true, true, true]
    tab.resize(320, 800)
    tab.click("Show The viewer")
    expect labels_shown(tab) == [false, true, false, false, true]
    expect tab.attribute(css(".suspects li:first-child"), "data-tip") == "The driver"
    expect tab.attribute(css(".shots li:first-child"), "data-tip") == "Garage, 1 s"
  })
}

fn labels_shown(tab: BrowserTab) -> List<Bool> {
  tab.bounding_boxes(css(".band b")).map(it => it.width > 0.0)
}
