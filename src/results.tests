// The screens that show a contest's cuts.
import calls { Seen }
import test_tabs { BrowserTab, css }
import server/scenarios { TestClient, becomes_true }
import ../share/examples { endless_cut, perfect_cut, slow_cut }
import ./account { joined }
import ./contests
import ./entries
import ./main { play }
import ./scenes { hand_in, mentor, opened }

with scenarios, test_tabs

// Returns the contest's id, and Ann, who comes second.
fn three_cuts(mia: TestClient) -> (Text, TestClient) {
  (id, ann) = (opened(mia), joined("ann"))
  hand_in(joined("bo"), id, endless_cut(), "Blank")
  hand_in(ann, id, slow_cut(), "Ashes")
  hand_in(joined("cy"), id, perfect_cut(), "Cinders")
  (id, ann)
}

fn column(tab: BrowserTab, number: Int) -> List<Text> {
  tab.texts(css("tbody td:nth-child({number})"))
}

test "a rival gets no results until the close, and then sees them all" {
  play(() => {
    mia = mentor("mia")
    (id, ann) = three_cuts(mia)
    tab = ann.open_tab("/contests/{id}")
    expect tab.texts(css(".contest-links a")) == ["Brief", "Cutting room"]
    expect tab.texts(css(".byline")) == ["Open Set by mia · 3 cuts"]
    tab.visit("/contests/{id}/cuts")
    expect tab.is_visible("Cuts stay private until the mentor closes the contest.")
    expect not tab.received_text().contains("Cinders")

    mia.send(Server.contests.close(id))
    tab.reload()
    expect tab.texts(css(".winners p")) == ["Cinders cut by cy", "100 out of 100"]
    expect column(tab, 1) == ["1", "2", "3"] and column(tab, 2) == ["Cinders", "Ashes", "Blank"]
    expect column(tab, 3) == ["cy", "ann (you)", "bo"]
    expect column(tab, 6) == ["9 s", "16 s", "11 s"] and column(tab, 7) == ["100", "85", "50"]
    expect tab.texts(css("tbody tr:last-child .suspects span")) == ["Driver"]
  })
}

test "the mentor sees how the footage has been used so far" {
  play(() => {
    mia = mentor("mia")
    tab = mia.open_tab("/contests/{three_cuts(mia).0}")
    tab.click("Cuts so far")
    expect tab.count(css(".winners")) == 0
    expect tab.texts(css(".shot-use p"))
      == ["Garage in 3 of 3 cuts", "Hall in 1 of 3 cuts", "Study in 3 of 3 cuts"]
    (second, kept) = each((3, 1), (4, 3), (9, 2))
    expect tab.attribute(css(".shot-use:first-child .cell:nth-child({second})"), "data-tip")
      == "Second {second} was kept in {kept}"
  })
}

test "two cuts are compared at the same second" {
  play(() => {
    mia = mentor("mia")
    (id, ann) = three_cuts(mia)
    mia.send(Server.contests.close(id))
    tab = ann.open_tab("/contests/{id}/cuts")
    tab.click("Ashes")
    expect tab.texts(css(".credits hgroup p")) == ["Cut by ann · 16 s · place 2"]

    tab.type("Compare with", "Cinders (cy)")
    tab.reload()
    tab.type("Playhead", "12")
    expect tab.texts(css(".score strong")) == ["85", "100"]
    expect tab.texts(css(".percent")) == ["70%", "100%", "100%", "100%"]

    // The shorter film has ended, and stays on its last second.
    expect tab.texts(css(".mind strong")) == ["12", "0", "12", "66"]
  })
}

test "the mentor is told if the cut that they're watching is withdrawn" {
  play(() => {
    mia = mentor("mia")
    (id, ann) = three_cuts(mia)
    tab = mia.open_tab("/contests/{id}/cuts")
    tab.click("Ashes")
    ann.send(Server.entries.withdraw(id, Seen.of(ann.send(Server.entries.mine(id)))))
    expect becomes_true(
      15s,
      () => tab.is_visible("There's no such cut. Its editor may have withdrawn it."),
    )
  })
}

test "editors who tie for first are joint winners" {
  play(() => {
    mia = mentor("mia")
    (id, ann) = three_cuts(mia)
    hand_in(ann, id, perfect_cut(), "Embers")
    mia.send(Server.contests.close(id))
    tab = ann.open_tab("/contests/{id}/cuts")
    expect tab.texts(css(".winners a")) == ["Cinders", "Embers"]
      and column(tab, 1) == ["1", "1", "3"]
  })
}

test "a contest can close with no cuts" {
  play(() => {
    mia = mentor("mia")
    id = opened(mia)
    mia.send(Server.contests.close(id))
    expect mia.open_tab("/contests/{id}/cuts").is_visible("Nobody handed in a cut.")
  })
}
