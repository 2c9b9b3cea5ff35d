// The cutting room after the close. These scenes use the sample, set by Mia.
import test_tabs { css }
import server/scenarios { becomes_true, kill, start, wait }
import ../share/changes { Change }
import ../share/cut { Clip }
import ../share/examples { clip }
import ./account { joined, signed_in }
import ./bench
import ./main { play }
import ./rooms { Room }
import ./sample { dinner, garage, intercut, plain_cut, safe, terrace, train, whole }
import ./scenes { hand_in, save_work, withdraw }

with scenarios, test_tabs

// This runs for 26 s, which is too short to hand in, and scores 50.
fn sketch() -> List<Clip> { [terrace, safe, train].map(whole) }

// Follows the link from the results, which is where a closed contest's poster leads.
fn come_from_results(room: Room) {
  room.tab.visit("/contests/{room.id}/cuts")
  room.tab.click("Cutting room")
}

// What the room says became of the work.
fn fate(room: Room) -> Text { room.tab.texts(css(".extras strong")).join("") }

test "work that was never handed in can be watched after the close and a restart" {
  play(() => {
    room = Room(sketch())
    (id, mia, tab) = (room.id, room.mia, room.tab)
    room.close_contest()
    kill()
    start([])

    come_from_results(room)
    expect room.figures() == "26 s, 50" and fate(room) == "This work isn't in the contest."
    expect room.titles() == ["The terrace", "The empty safe", "The morning train"]
    expect room.percents() == ["0%", "0%", "100%", "100%"]
    expect tab.texts(css(".marks li:nth-child(3) .because")) == ["Met in 16 of 16 seconds."]
    expect (tab.attribute(css("polyline.cast-1"), "points") else "").ends_with(
      "22,0 23,-56 24,-55 25,-54 26,-51"
    )

    tab.click("Play")
    wait(4500ms)
    expect tab.texts(css(".monitor figcaption")) == ["1. The terrace · Wide · second 5"]

    tab.click("Results")
    expect tab.is_visible("Nobody handed in a cut.")
    expect tab.texts(css(".byline")) == ["Closed Set by mia"]
    for other in [mia, signed_in("admin")] {
      expect other.send(Server.bench.clips(id)).is_empty()
      expect other.open_tab("/contests/{id}/cutting-room").count(css(".clip")) == 0
    }
  })
}

test "a room that's open at the close keeps its trims, and no pointer, key or call changes them" {
  play(() => {
    room = Room(plain_cut())
    tab = room.tab
    tab.type("First second of The garage", "4")
    saved = [clip(garage, 4, 12)] + plain_cut()[1..]

    // This edit is still on its way at the close, so the room mustn't show it.
    tab.set_network(:late_request(2s))
    tab.click("Take out Dinner")
    room.close_contest()
    expect becomes_true(15s, () => tab.is_visible("This work isn't in the contest."))
    wait(5s)

    // The only controls are the viewer's. Play is the one that has no text.
    expect tab.texts(css(".room button")) == ["", "Goals", "Watch", "Turns"]
    expect tab.is_visible("Play")
      and tab.count(css(".room input")) == 1
      and tab.is_visible("Playhead")
    for key in ["control+z", "control+shift+z", "space", "down", "delete"] {
      tab.press_in(css(".sequence"), key)
    }

    changes: List<Change> = [
      :add(whole(safe)),
      :trim(saved[0], whole(garage)),
      :split(saved[0], 6),
      :move(saved[0], none),
      :remove([saved[0]]),
      :replace(saved, []),
    ]
    for change in changes { expect room.apply(change) fails e and e.kind is :forbidden }

    expect hand_in(room.editor, room.id, saved) fails e and e.kind is :forbidden
    expect room.saved() == saved
    expect room.kept()[..2] == ["Seconds 4–12 of 12 · 9 s", "Seconds 1–12 of 12 · 12 s"]
    expect tab.count(css(".clip .cell.dropped")) == 3
  })
}

test "work that has changed since its hand-in says so, and leaves the results alone" {
  play(() => {
    room = Room(plain_cut())
    tab = room.tab
    room.hand_in_work("Ashes")
    room.apply(:remove([whole(dinner)]))
    save_work(joined("ann"), room.id, sketch())
    room.close_contest()

    come_from_results(room)
    expect room.figures() == "40 s, 86"
    expect fate(room) == "This differs from the cut that you handed in, “Ashes”, which scored 84."
    tab.click("Results")
    expect tab.texts(css("tbody td:nth-child(n+6)")) == ["52 s", "84"]
    expect tab.texts(css(".byline")) == ["Closed Set by mia · 1 cut"]
    expect tab.is_visible("Dinner in 1 of 1 cut") and tab.is_visible("The terrace in 0 of 1 cut")
  })
}

type Afterthought = left_alone | trimmed | reordered | withdrawn

table opening_words(afterthought: Afterthought) -> Str {
  :left_alone            => "This is the cut that you handed in, “Ashes”."
  :trimmed or :reordered => "This differs from the cut that you handed in"
  :withdrawn             => "This work isn't in the contest."
}

test "work is only called the cut that was handed in if it's just that" {
  afterthought = Afterthought.all[each(0..4)]
  play(() => {
    room = Room(plain_cut())
    room.hand_in_work("Ashes")
    match afterthought {
      :left_alone => {}
      :trimmed => room.apply(:trim(whole(train), clip(train, 1, 9)))
      :reordered => room.apply(:move(whole(dinner), whole(garage)))
      :withdrawn => withdraw(room.editor, room.id)
    }

    room.close_contest()
    come_from_results(room)
    expect fate(room).starts_with(opening_words(afterthought))
  })
}

test "an editor with no clips saved has no cutting room, even if they handed in" {
  play(() => {
    room = Room(plain_cut())
    room.hand_in_work("Ashes")
    room.start_over([])
    room.close_contest()
    for (editor, said) in [
      (joined("di"), "You didn't hand in a cut."),
      (copy room.editor, "Yours is “Ashes”, which scored 84."),
    ] {
      tab = editor.open_tab("/contests/{room.id}/cutting-room")
      expect tab.texts(css(".contest-links a")) == ["Brief", "Results"]
      expect tab.has_text(css("main"), said) and tab.count(css(".room")) == 0
    }
  })
}

test "intercut work is listed with its final shot, and with no clue wrongly cut out" {
  play(() => {
    room = Room(intercut())
    tab = room.tab
    room.close_contest()
    come_from_results(room)
    expect tab.count(css(".clip")) == 7 and tab.count(css(".clip .badge.primary")) == 2
    expect tab.count(css(".cell.elsewhere")) == 22 and not tab.is_visible("Cut out")
  })
}

test "on a phone it opens on the cut, under the note, and offers only that and the viewer" {
  play(() => {
    room = Room(plain_cut())
    tab = room.tab
    room.hand_in_work("Blue")
    room.close_contest()
    room.write_note("", "Lose the harmonica.")
    tab.resize(390, 800)
    come_from_results(room)

    expect tab.texts(css(".switcher button")) == ["Your cut", "The viewer"]
    expect tab.attribute("Show Your cut", "aria-pressed") == "true" and room.percents().is_empty()
    expect tab.texts(css(".mentor-note :is(small, p)"))
      == ["mia, on your cut", "Lose the harmonica."]
    note = tab.bounding_box(css(".mentor-note"))
    expect note.y + note.height <= tab.bounding_box(css(".fixed-clips")).y
    tab.click("Show The viewer")
    expect room.percents() == ["42%", "100%", "95%", "100%"]
  })
}
