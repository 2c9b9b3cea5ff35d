// Cuts that have several clips from one shot. These scenes use the sample, set by Mia.
import test_tabs { BrowserTab, css }
import server/scenarios { wait }
import ../share/cut { Clip }
import ../share/examples { clip }
import ./main { play }
import ./rooms { Room }
import ./sample { dinner, garage, intercut, plain_cut, train, whole }

with scenarios, test_tabs

test "each clip of a shot is moved, trimmed and taken out on its own" {
  play(() => {
    room = Room([clip(garage, 1, 4), whole(dinner), clip(garage, 7, 12)])
    room.move(3, "up", 2)
    expect room.saved() == [clip(garage, 7, 12), clip(garage, 1, 4), whole(dinner)]
    room.tab.type("First second of The garage 1–4", "2")
    expect room.saved() == [clip(garage, 7, 12), clip(garage, 2, 4), whole(dinner)]
    room.tab.click("Take out The garage 7–12")
    expect room.saved() == [clip(garage, 2, 4), whole(dinner)]
  })
}

test "a clip tells the seconds and clues that another has from those that are cut out" {
  play(() => {
    tab = Room([clip(garage, 1, 4), clip(garage, 7, 11)]).tab
    first: Text = ".clips > li:first-child"
    expect tab.count(css("{first} .cell.elsewhere")) == 5
      and tab.count(css("{first} .cell.dropped")) == 3
    expect tab.texts(css(".clip .clue-facts")) == [
      "The driver Damning +60 at second 3",
      "The driver Alibi −40 at second 10 In another clip",
      "The driver Damning +60 at second 3 In another clip",
      "The driver Alibi −40 at second 10",
    ]
    tab.type("Last second of The garage 7–11", "9")
    expect tab.texts(css("{first} .clue-facts"))[1] == "The driver Alibi −40 at second 10 Cut out"
  })
}

// ## Splitting and adding

fn final_shot(tab: BrowserTab) -> List<Text> { tab.texts(css(".clip:has(.badge.primary) .kept")) }

test "splits change no figure until a part is moved, and each edit is one step of Undo" {
  play(() => {
    room = Room(plain_cut())
    tab = room.tab
    expect room.figures() == "52 s, 84" and room.percents() == ["42%", "100%", "95%", "100%"]
    room.split("The garage", 6)
    room.split("The morning train", 4)
    expect tab.count(css(".clip")) == 7
    expect room.figures() == "52 s, 84" and room.percents() == ["42%", "100%", "95%", "100%"]
    expect final_shot(tab) == ["Seconds 1–4 of 10 · 4 s", "Seconds 5–10 of 10 · 6 s"]
    expect not tab.is_visible("Cut out")

    room.move(2, "down", 3)
    expect room.saved() == intercut()
    expect room.figures() == "52 s, 85" and room.percents() == ["61%", "100%", "80%", "100%"]
    expect tab.texts(css(".marks .because"))[0].cut_text("Hurt by ").1
      == "Dinner, The phone call, Footprints, The garage."
    for _ in 0..3 { tab.click("Undo") }
    expect room.saved() == plain_cut() and tab.is_disabled("Undo")
  })
}

test "more of a shot is added until it has its most clips, and all go out and come back together" {
  play(() => {
    room = Room([clip(garage, 5, 8)])
    tab = room.tab
    expect tab.count("Add more of Dinner") == 0
    for _ in 0..2 { tab.click("Add more of The garage") }
    expect room.saved() == [clip(garage, 5, 8), clip(garage, 1, 4), clip(garage, 9, 12)]
    tab.type("Last second of The garage 1–4", "5")
    expect tab.value("Last second of The garage 1–4") == "4"
    tab.type("Last second of The garage 9–12", "11")
    three: List<Clip> = [clip(garage, 5, 8), clip(garage, 1, 4), clip(garage, 9, 11)]
    expect room.saved() == three
    expect tab.count("Add more of The garage") == 0 and tab.count(css(".clip [aria-haspopup]")) == 0

    tab.click("Use The garage")
    expect room.saved().is_empty()
    tab.click("Undo")
    expect room.saved() == three
  })
}

test "the keyboard splits, adds and undoes, even as the last split takes its button away" {
  play(() => {
    room = Room([clip(garage, 5, 8)])
    tab = room.tab
    tab.press_in("Add more of The garage", "enter")
    tab.press_in("Split The garage 5–8", "enter")
    expect tab.texts(css("[role=menuitem]")) == [5, 6, 7].map(it => "Split after second {it}")
    for key in ["down", "enter"] { tab.press(key) }
    expect room.saved() == [clip(garage, 5, 6), clip(garage, 7, 8), clip(garage, 1, 4)]
    tab.press("control+z")
    tab.press_in("Add more of The garage", "enter")
    expect room.saved().size == 3
    tab.press("control+z")
    expect room.saved() == [clip(garage, 5, 8), clip(garage, 1, 4)]
  })
}

test "a finger splits and adds on a phone" {
  play(() => {
    room = Room([clip(garage, 5, 8)])
    tab = room.tab
    tab.resize(390, 800)
    for target in [
      "Add more of The garage",
      "Show Your cut",
      "Split The garage 1–4",
      "Split after second 3",
    ] {
      tab.tap(target)
      wait(1s)
    }

    expect room.saved() == [clip(garage, 5, 8), clip(garage, 1, 3), clip(garage, 4, 4)]
    expect not tab.overflows_horizontally(css("html"))
  })
}
