// The record, as the brief and the cutting room show it. These scenes use the sample.
import calls { Seen }
import test_tabs { BrowserTab, css }
import server/scenarios { TestClient, becomes_true, kill, start, wait }
import ./account { joined }
import ./contests
import ./entries
import ./main { play }
import ./sample { intercut, plain_cut, tight_cut }
import ./scenes {
  brief_of, draft_sample, hand_in, mentor, open_sample, save_work, set_record, withdraw,
}

with scenarios, test_tabs

const wet_night = "Record: 85, “Wet Night” by Ann"
const harmonica = "Record: 100, “Harmonica” by Bo"

fn shown(tab: BrowserTab) -> List<Text> { tab.texts(css(".record")) }

// What the brief shows, and then the cutting room.
fn on_both_screens(reader: TestClient, id: Str) -> List<Text> {
  tab = reader.open_tab("/contests/{id}")
  in_brief = shown(tab)
  tab.visit("/contests/{id}/cutting-room")
  in_room = shown(tab)
  tab.close()
  in_brief + in_room
}

// `tab` is Max's, and shows the brief of the contest with this id.
data Spring { max: TestClient, bo: TestClient, id: Text, tab: BrowserTab }

// Mia runs the sample for Bo and Ann, and Max makes a draft of his own from it.
fn spring_draft() -> Spring {
  (mia, max, bo) = (mentor("mia"), mentor("max"), joined("Bo"))
  earlier = open_sample(mia)
  hand_in(bo, earlier, plain_cut(), "Blue")
  hand_in(joined("Ann"), earlier, intercut(), "Wet Night")
  mia.send(Server.contests.close(earlier))

  tab = max.open_tab("/contests/{earlier}")
  tab.click("Reuse footage")
  tab.click("Edit the story")
  tab.type("Title", "Spring class")
  tab.type("Premise", "The sapphire has gone again.")
  tab.click("Save")
  Spring { max, bo, id: tab.address().cut_last('/').1 else panic("it has an id"), tab }
}

fn spring_class() -> Spring {
  spring = spring_draft()
  spring.max.send(Server.contests.open(spring.id, Seen.of(brief_of(spring.max, spring.id))))
  spring
}

test "there's no record on a new server, or after a contest that nobody entered" {
  play(() => {
    mia = mentor("mia")
    id = open_sample(mia)
    expect on_both_screens(mia, id).is_empty()
    mia.send(Server.contests.close(id))
    expect on_both_screens(mia, draft_sample(mia)).is_empty()
  })
}

test "reused footage has its record under another mentor, title and premise, as plain text" {
  play(() => {
    Spring { max, id, tab, .. } = spring_draft()
    expect tab.texts(css("h1")) == ["Spring class"]
    expect shown(tab) == [wet_night] and tab.count(css(".record a, a .record")) == 0
    expect on_both_screens(max, id) == [wet_night, wet_night]
  })
}

test "the record goes when the exercise changes, and returns when it's changed back" {
  play(() => {
    Spring { max, id, tab, .. } = spring_draft()
    room = max.open_tab("/contests/{id}/cutting-room", browser: "phone")
    for (button, field, changed, original) in [
      ("Edit the assignment", "A clue fades in (s)", "25", "20"),
      ("Edit the assignment", "Shortest clip (s)", "2", "3"),
      ("Edit Arrival", "At second", "7", "6"),
    ] {
      for value in [changed, original] {
        tab.click(button)
        tab.type(field, value)
        tab.click("Save")
        expected: List<Text> = if value == original { [wet_night] } else { [] }
        expect shown(tab) == expected and becomes_true(2s, () => shown(room) == expected)
      }
    }

    tab.click("Open contest")
    tab.click("Open it")
    cy = joined("Cy")
    expect on_both_screens(cy, id) == [wet_night, wet_night]
    kill()
    start([])
    expect on_both_screens(cy, id) == [wet_night, wet_night]
  })
}

test "a tie or a withdrawn cut leaves the record as it was, and a closed contest shows none" {
  play(() => {
    (Spring { max, bo, id, .. }, cy) = (spring_class(), joined("Cy"))
    hand_in(cy, id, intercut(), "Echo")
    save_work(bo, id, tight_cut())
    hand_in(bo, id, tight_cut())
    withdraw(bo, id)
    max.send(Server.contests.close(id))

    results = cy.send(Server.entries.standings(id))
    expect results.map(it => (it.place, copy it.editor, it.film.score)) == [(1, "Cy", 85)]
    tab = cy.open_tab("/contests/{id}/cuts")
    expect tab.texts(css(".byline")) == ["Closed Set by max · 1 cut"]
    expect not tab.screen().contains("Record")
    for reader in [copy max, copy bo, cy] { expect on_both_screens(reader, id).is_empty() }
    expect on_both_screens(bo, open_sample(max)) == [wet_night, wet_night]
  })
}

test "a better cut is the record for other contests, and reaches their open pages at the close" {
  play(() => {
    (Spring { max, bo, id, .. }, cy) = (spring_class(), joined("Cy"))
    autumn = open_sample(mentor("meg"))
    tabs = ["", "/cutting-room"].map(screen => cy.open_tab("/contests/{autumn}{screen}"))
    hand_in(bo, id, tight_cut(), "Harmonica")
    hand_in(cy, id, plain_cut())
    wait(3s)
    for tab in tabs {
      expect shown(tab) == [wet_night] and not tab.received_text().contains("Harmonica")
    }

    for reader in [copy max, bo, cy] {
      expect on_both_screens(reader, id) == [wet_night, wet_night]
    }

    max.send(Server.contests.close(id))
    for tab in tabs { expect becomes_true(2s, () => shown(tab) == [harmonica]) }
    expect on_both_screens(max, draft_sample(max)) == [harmonica, harmonica]
  })
}

test "a cut is nobody's record until its contest closes, not even its editor's or its mentor's" {
  play(() => {
    (mia, ann, cy) = (mentor("mia"), joined("Ann"), joined("Cy"))
    set_record(mia, joined("Bo"), plain_cut(), "Blue")
    (entered, other) = (open_sample(mia), open_sample(mia))
    hand_in(ann, entered, tight_cut(), "First")
    tabs = [
      mia.open_tab("/contests/{other}"),
      ann.open_tab("/contests/{other}"),
      cy.open_tab("/contests/{other}"),
      ann.open_tab("/contests/{other}/cutting-room"),
      cy.open_tab("/contests/{other}/cutting-room"),
      mia.open_tab("/contests/{draft_sample(mia)}"),
    ]

    for tab in tabs { expect shown(tab) == ["Record: 84, “Blue” by Bo"] }
    mia.send(Server.contests.close(entered))
    for tab in tabs {
      expect becomes_true(2s, () => shown(tab) == ["Record: 100, “First” by Ann"])
    }
  })
}
