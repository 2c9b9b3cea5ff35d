// Playing a cut, a second at a time.
import test_tabs { css }
import server/scenarios { wait }
import ../share/examples { clip, perfect_cut, slow_cut, the_will }
import ./main { play }
import ./rooms { Room }
import ./sample

with scenarios, test_tabs

test "a cut plays a second at a time, and stops at its end" {
  play(() => {
    tab = Room(perfect_cut(), the_will()).tab
    tab.click("Play")
    expect tab.texts(css(".subtitles p")) == ["Ash on his cuff"]
    wait(7500ms)
    expect tab.texts(css(".monitor figcaption")) == ["3. Study · Medium · second 5"]
    expect tab.texts(css(".mind strong")) == ["18", "73"]
    expect tab.texts(css(".mind .because")) == ["Garage +18", "Hall +13, Study +60"]
    expect tab.texts(css(".suspected .who")) == ["The niece"]
    wait(5s)
    expect tab.is_visible("Play") and tab.is_visible("0:09 / 0:09")

    tab.click("Take out Study")
    expect tab.is_visible("0:07 / 0:07")
    tab.type("Playhead", "2")
    expect tab.texts(css(".mind strong")) == ["54", "0"]
    expect tab.texts(css(".legend li")) == ["The driver 54", "The niece 0"]
  })
}

test "a clue's subtitle shows from its second, and not before" {
  play(() => {
    tab = Room(slow_cut(), the_will()).tab
    tab.click("Watch")
    for (second, count) in [(3, 0), (4, 1), (7, 1), (8, 0)] {
      tab.type("Playhead", "{second}")
      expect tab.count(css(".subtitles p")) == count
    }
  })
}

test "a subtitle outlasts a split, but not a cut to another shot" {
  play(() => {
    (shot, other) = (sample.garage, sample.dinner)
    tab = Room([clip(shot, 3, 3), clip(shot, 4, 4), clip(other, 1, 1), clip(shot, 6, 6)]).tab
    tab.click("Watch")
    for (second, count) in [(1, 1), (2, 1), (3, 0), (4, 0)] {
      tab.type("Playhead", "{second}")
      expect tab.count(css(".subtitles p")) == count
    }
  })
}
