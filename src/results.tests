// The screens that show a contest's cuts.
import test_tabs { BrowserTab, css }
import server/scenarios { TestClient, becomes_true, wait }
import ../share/archive { closed_contest }
import ../share/assignment { Assignment }
import ../share/brief { Brief }
import ../share/drawn
import ../share/examples { clip, endless_cut, goal, perfect_cut, slow_cut }
import ../share/footage { Shot }
import ./account { joined }
import ./contests
import ./main { play }
import ./people { invited }
import ./rooms { Room }
import ./sample { intercut, plain_cut, tight_cut }
import ./scenes { draft_sample, hand_in, mentor, open_sample, opened, withdraw }

with scenarios, test_tabs

// Returns the contest's id, and Ann, who comes second.
fn three_cuts(mia: TestClient) -> (Text, TestClient) {
  (id, ann) = (opened(mia), joined("ann"))
  hand_in(joined("bo"), id, endless_cut(), "Blank")
  hand_in(ann, id, slow_cut(), "Ashes")
  hand_in(joined("cy"), id, perfect_cut(), "Cinders")
  (id, ann)
}

fn column(tab: BrowserTab, number: Int) -> List<Text> {
  tab.texts(css("tbody td:nth-child({number})"))
}

test "a rival gets no results until the close, and then sees them all" {
  play(() => {
    mia = mentor("mia")
    (id, ann) = three_cuts(mia)
    tab = ann.open_tab("/contests/{id}")
    expect tab.texts(css(".contest-links a")) == ["Brief", "Cutting room"]
    expect tab.texts(css(".byline")) == ["Open Set by mia · 3 cuts"]
    tab.visit("/contests/{id}/cuts")
    expect tab.is_visible("Cuts stay private until the mentor closes the contest.")
    expect not tab.received_text().contains("Cinders")

    mia.send(Server.contests.close(id))
    tab.reload()
    expect tab.texts(css(".winners p")) == ["Cinders cut by cy", "100 out of 100"]
    expect column(tab, 1) == ["1", "2", "3"] and column(tab, 2) == ["Cinders", "Ashes", "Blank"]
    expect column(tab, 3) == ["cy", "ann (you)", "bo"]
    expect column(tab, 6) == ["9 s", "16 s", "11 s"] and column(tab, 7) == ["100", "85", "50"]
    expect tab.texts(css("tbody tr:last-child .suspects span")) == ["Driver"]
  })
}

test "the mentor sees how the footage has been used so far" {
  play(() => {
    mia = mentor("mia")
    tab = mia.open_tab("/contests/{three_cuts(mia).0}")
    tab.click("Cuts so far")
    expect tab.count(css(".winners")) == 0
    expect tab.texts(css(".shot-use p"))
      == ["Garage in 3 of 3 cuts", "Hall in 1 of 3 cuts", "Study in 3 of 3 cuts"]
    (second, kept) = each((3, 1), (4, 3), (9, 2))
    expect tab.attribute(css(".shot-use:first-child .cell:nth-child({second})"), "data-tip")
      == "Second {second} was kept in {kept}"
  })
}

test "how many cuts kept each second can be read without a pointer" {
  play(() => {
    mia = mentor("mia")
    tab = mia.open_tab("/contests/{three_cuts(mia).0}/cuts")
    tab.press_in("Figures for Garage", "enter")
    expect tab.texts(css(".shot-use:first-child details li"))
      == ["Seconds 1–3: 1 cut", "Seconds 4–8: 3 cuts", "Seconds 9–10: 2 cuts"]
  })
}

// Returns the count for each second, from lines such as "Seconds 4–8: 3 cuts".
fn counts_in(lines: [Text]) -> List<Int> {
  var counts = List<Int>()
  for line in lines {
    words = line.replace(":", "").split(' ').list().map(it => Text(it))
    (first, last) = words[1].cut_text("–")
    expect first.to_int() == counts.size + 1
    for _ in counts.size..((last else first).to_int() else 0) {
      counts.push(words[2].to_int() else -1)
    }
  }

  counts
}

test "the keyboard reaches every figure that pointing at the footage gives" {
  (drawn_brief, _) = drawn.contest(each(1, 2, 3, 4))
  shots = List.filled_by(drawn_brief.shots.size, i => Shot { ..drawn_brief.shots[i], id: i + 1 })
  assignment = Assignment { goals: [goal(:clear, drawn_brief.story.cast[0].id)], shortest: 2 }
  cuts = [1, 2, 3].map(step => shots.map(it => clip(it.id, min(step, it.length), it.length)))
  play(() => {
    mia = mentor("mia")
    id = opened(mia, Brief { ..drawn_brief, shots, assignment })
    for i, clips in cuts { hand_in(joined("editor{i}"), id, clips) }
    tab = mia.open_tab("/contests/{id}/cuts")
    for shot in shots {
      tile: Text = ".shot-use:nth-child({shot.id})"
      tab.press_in("Figures for {shot.title}", "enter")
      counts = counts_in(tab.texts(css("{tile} details li")))
      expect counts.size == shot.length
      for i, count in counts {
        expect tab.attribute(css("{tile} .cell:nth-child({i + 1})"), "data-tip")
          == "Second {i + 1} was kept in {count}"
      }
    }
  })
}

test "two cuts are compared at the same second" {
  play(() => {
    mia = mentor("mia")
    (id, ann) = three_cuts(mia)
    mia.send(Server.contests.close(id))
    tab = ann.open_tab("/contests/{id}/cuts")
    tab.click("Ashes")
    expect tab.texts(css(".credits hgroup p")) == ["Cut by ann · 16 s · place 2"]

    tab.type("Compare with", "Cinders (cy)")
    tab.reload()
    tab.type("Playhead", "12")
    expect tab.texts(css(".score strong")) == ["85", "100"]
    expect tab.texts(css(".percent")) == ["70%", "100%", "100%", "100%"]

    // The shorter film has ended, and stays on its last second.
    expect tab.texts(css(".mind strong")) == ["12", "0", "12", "66"]
  })
}

test "the mentor is told if the cut that they're watching is withdrawn" {
  play(() => {
    mia = mentor("mia")
    (id, ann) = three_cuts(mia)
    tab = mia.open_tab("/contests/{id}/cuts")
    tab.click("Ashes")
    withdraw(ann, id)
    expect becomes_true(
      15s,
      () => tab.is_visible("There's no such cut. Its editor may have withdrawn it."),
    )
  })
}

test "editors who tie for first are joint winners" {
  play(() => {
    mia = mentor("mia")
    (id, ann) = three_cuts(mia)
    hand_in(ann, id, perfect_cut(), "Embers")
    mia.send(Server.contests.close(id))
    tab = ann.open_tab("/contests/{id}/cuts")
    expect tab.texts(css(".winners a")) == ["Cinders", "Embers"]
      and column(tab, 1) == ["1", "1", "3"]
  })
}

test "a cut that's renamed is handed in anew, and so gives way in a tie and as the record" {
  play(() => {
    room = Room(plain_cut())
    tab = room.tab
    room.hand_in_work("Blue")
    wait(1m)
    hand_in(joined("Bo"), room.id, plain_cut(), "Echo")
    wait(1m)
    tab.click("Rename")
    expect tab.value("Your film's title") == "Blue"
    expect tab.has_text(css("dialog"), "It replaces “Blue”, which scored 84.")
    tab.type("Your film's title", "Azure")
    tab.click("Hand it in")
    room.close_contest()

    tab.visit("/contests/{room.id}/cuts")
    expect column(tab, 2) == ["Echo", "Azure"] and column(tab, 1) == ["1", "1"]
    draft = room.mia.open_tab("/contests/{draft_sample(room.mia)}", browser: "office")
    expect draft.texts(css(".record")) == ["Record: 84, “Echo” by Bo"]
  })
}

test "a contest can close with no cuts" {
  play(() => {
    mia = mentor("mia")
    id = opened(mia)
    mia.send(Server.contests.close(id))
    expect mia.open_tab("/contests/{id}/cuts").is_visible("Nobody handed in a cut.")
  })
}

// The other scenes have two characters, whose ids are in their order. These figures are the second
// cut's in share/archive.txt.
test "a cut is charted and explained with three characters, whose ids aren't in order" {
  play(() => {
    var brief = closed_contest()
    for i in 0..brief.shots.size { brief.shots[i].id = i + 1 }  // as the server numbers them
    (mia, (ann, ann_id)) = (mentor("mia"), invited("ann"))
    id = opened(mia, brief)
    hand_in(ann, id, [clip(3, 1, 7), clip(1, 1, 6), clip(2, 1, 4), clip(4, 1, 3)])
    mia.send(Server.contests.close(id))

    tab = ann.open_tab("/contests/{id}/cuts/{ann_id}")
    expect tab.texts(css(".score strong")) == ["88"]
    expect tab.texts(css(".percent")) == ["41%", "100%", "100%", "100%", "100%"]
    expect tab.texts(css(".marks li:first-child .because"))
      == ["Met in 7 of 17 seconds. Helped by Vestry, Pantry. Hurt by Vestry, Pantry."]
    expect tab.texts(css(".suspects span")) == ["Cook", "Maid"]
    expect [0, 1, 2].map(billing => tab.count(css(".dot.cast-{billing}"))) == [4, 3, 2]

    // Two clues arrive in this second.
    tab.type("Playhead", "12")
    expect tab.count(css(".subtitles p")) == 2
    expect tab.texts(css(".legend li")) == ["Cook 48", "Maid 0", "Vicar 35"]
    expect tab.texts(css(".mind .because")) == ["Pantry +33, Pantry +15", "Vestry −4", "Pantry +35"]
    expect tab.texts(css(".suspected .who")) == ["Cook"]
  })
}

test "an intercut film is ranked and played in its order, and counts once for each shot" {
  play(() => {
    (mia, ann) = (mentor("mia"), joined("ann"))
    id = open_sample(mia)
    hand_in(ann, id, intercut(), "Ashes")
    hand_in(joined("bo"), id, tight_cut(), "Blank")
    mia.send(Server.contests.close(id))

    tab = ann.open_tab("/contests/{id}/cuts")
    expect column(tab, 1) == ["1", "2"] and column(tab, 3) == ["bo", "ann (you)"]
    expect tab.is_visible("The garage in 2 of 2 cuts")
      and tab.is_visible("The morning train in 2 of 2 cuts")
    tab.click("Figures for The garage")
    expect tab.texts(css("details[open] li"))
      == ["Seconds 1–2: 1 cut", "Seconds 3–8: 2 cuts", "Seconds 9–12: 1 cut"]

    tab.click("Ashes")
    tab.type("Compare with", "Blank (bo)")
    expect tab.texts(css(".score strong")) == ["85", "100"]
    expect tab.texts(css(".feature:first-child .band.shots li")) == [
      "Garage", "Dinner", "Phone call", "Footprints", "Garage", "Morning train", "Morning train",
    ]
    for (second, anns, bos) in [
      (37, "5. The garage · Medium · second 7", "6. The morning train · Close-up · second 2"),
      (
        47,
        "7. The morning train · Close-up · second 5",
        "6. The morning train · Close-up · second 10",
      ),
    ] {
      tab.type("Playhead", "{second}")
      expect tab.texts(css(".monitor figcaption")) == [anns, bos]
    }
  })
}

test "a band in the list of cuts gives its tips, and still leads to its film" {
  play(() => {
    mia = mentor("mia")
    tab = mia.open_tab("/contests/{three_cuts(mia).0}/cuts")
    tab.resize(1400, 900)
    ending = css("tbody tr:first-child .suspects li:last-child")
    tab.hover(ending)
    expect becomes_true(2s, () => tab.texts(css("[role=tooltip]")) == ["The niece"])
    tab.click(ending)
    expect tab.texts(css(".credits h2")) == ["Cinders"]
  })
}
