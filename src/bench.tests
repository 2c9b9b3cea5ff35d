// An editor's work is saved as it's done, unless it doesn't fit the contest.
import test_tabs { css }
import server/scenarios { kill, start }
import ../share/examples { clip, garage, hall, study, the_will }
import ./account { joined }
import ./contests
import ./main { play }
import ./rooms { Room }
import ./sample
import ./scenes { drafted, mentor, open_sample, opened, save_work }

with scenarios

test "work in progress outlasts a restart, and each editor has their own" {
  play(() => {
    mia = mentor("mia")
    (id, ann, bo) = (opened(mia), joined("ann"), joined("bo"))
    ann.send(Server.bench.apply(id, :add(clip(hall, 1, 8))))
    ann.send(Server.bench.apply(id, :trim(clip(hall, 1, 8), clip(hall, 2, 3))))
    kill()
    start([])
    expect ann.send(Server.bench.clips(id)) == [clip(hall, 2, 3)]
    expect bo.send(Server.bench.clips(id)).is_empty()
      and mia.send(Server.bench.clips(id)).is_empty()
  })
}

test "footage that doesn't exist is refused" {
  play(() => {
    (id, ann) = (opened(mentor("mia")), joined("ann"))
    twice = Change.replace([], [clip(garage, 1, 2), clip(garage, 4, 5)])
    for change in [Change.add(clip(9, 1, 2)), Change.add(clip(study, 1, 7)), twice] {
      expect ann.send(Server.bench.apply(id, change)) fails e
        and e.message
          == "A cut can only use this contest's footage, with no second twice and up to 1 clip from a shot."
    }
  })
}

test "the server refuses work that has a second twice, or too many clips from a shot" {
  play(() => {
    (id, ann, shot) = (open_sample(mentor("mia")), joined("ann"), sample.garage)
    work: List<Clip> = [clip(shot, 5, 8), clip(shot, 1, 4), clip(shot, 9, 11)]
    save_work(ann, id, work)
    changes: List<Change> = [
      :replace(work, [clip(shot, 1, 5), clip(shot, 5, 8)]),
      :replace(work, [1, 4, 7, 10].map(first => clip(shot, first, first + 2))),
      :add(clip(shot, 12, 12)),
    ]
    for change in changes {
      expect ann.send(Server.bench.apply(id, change)) fails e
        and e.message
          == "A cut can only use this contest's footage, with no second twice and up to 3 clips from a shot."
    }

    ann.send(Server.bench.apply(id, :trim(clip(shot, 1, 4), clip(shot, 1, 5))))
    expect ann.send(Server.bench.clips(id)) == work
  })
}

test "nobody works on a draft, a closed contest or their own" {
  play(() => {
    (mia, ann) = (mentor("mia"), joined("ann"))
    (id, change) = (opened(mia), Change.add(clip(hall, 1, 8)))
    expect ann.send(Server.bench.apply(drafted(mia), change)) fails e and e.kind is :not_found
    expect mia.send(Server.bench.apply(id, change)) fails e
      and e.message == "You set this contest, so you can't enter it."
    mia.send(Server.contests.close(id))
    expect ann.send(Server.bench.apply(id, change)) fails e
      and e.message == "This contest has closed, so its cuts can't change."
  })
}

// ## Through the page

test "an editor chooses, trims and orders shots, and finds them after a reload" with test_tabs {
  play(() => {
    room = Room([], the_will())
    tab = room.tab
    tab.visit("/contests/{room.id}")
    tab.click("Cutting room")
    expect room.timing() == "0 s too short for 8 to 16 s"
    for title in ["Study", "Garage", "Hall"] { tab.click("Use {title}") }
    expect room.timing() == "24 s too long for 8 to 16 s"

    tab.click("Take out Hall")
    expect room.timing() == "16 s within 8 to 16 s"
    tab.type("First second of Garage", "5")
    tab.type("Last second of Study", "5")
    tab.focus(css(".clips li:first-child > button"))
    for key in ["space", "down", "space"] { tab.press(key) }

    tab.reload()
    expect room.titles() == ["Garage", "Study"]
    expect room.kept() == ["Seconds 5–10 of 10 · 6 s", "Seconds 1–5 of 6 · 5 s"]
    expect room.timing() == "11 s within 8 to 16 s"
    expect tab.texts(css(".clip .clue-facts"))
      == ["The driver Damning +60 at second 4 Cut out", "The niece Damning +60 at second 5"]
    expect tab.count(css(".clip .cell.dropped")) == 5
    expect tab.texts(css(".clip:has(.badge.primary) h3")) == ["Study"]
  })
}
