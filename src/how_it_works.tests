// The screen that explains the viewer, the score and the contest.
import test_tabs { css }
import server/scenarios
import ./account { joined }
import ./main { play }

with scenarios, test_tabs

test "the guide gives each kind of clue's points" {
  play(() => {
    tab = joined("ann").open_tab("/")
    tab.click("How it works")
    expect tab.texts(css(".stats dd")) == ["+15", "+35", "+60", "−40"]
  })
}

test "the guide says when an alibi is named" {
  play(() => {
    tab = joined("ann").open_tab("/guide")
    expect tab.is_visible("When a shot is named")
    expect tab.has_text(css(".guide"), "alibis aside, adds up to 20 or more.")
  })
}

test "the guide explains the final shot and each cutting rule" {
  play(() => {
    tab = joined("ann").open_tab("/guide")
    expect tab.has_text(css(".guide"), "with any clips of the same shot directly before it.")
    expect tab.texts(css(".cutting-rules dt"))
      == ["The most clips from one shot", "The shortest clip", "The reveal"]
  })
}

test "the guide explains the record" {
  play(() => {
    tab = joined("Cy").open_tab("/guide")
    expect tab.has_text(css(".guide"), "the best cut from any closed contest with the same")
    expect tab.has_text(css(".guide"), "A cut doesn't count until its own contest closes")
  })
}
