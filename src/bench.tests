import tasks
import test_tabs { BrowserTab, css }
import server/scenarios { becomes_true, kill, start, wait }
import ../share/examples { clip, garage, hall, perfect_cut, study }
import ./account { joined }
import ./contests
import ./main { play }
import ./scenes { drafted, mentor, opened }

with scenarios

test "work in progress outlasts a restart, and each editor has their own" {
  play(() => {
    mia = mentor("mia")
    (id, ann, bo) = (opened(mia), joined("ann"), joined("bo"))
    ann.send(Server.bench.apply(id, :add(clip(hall, 1, 8))))
    ann.send(Server.bench.apply(id, :trim(clip(hall, 2, 3))))
    kill()
    start([])
    expect ann.send(Server.bench.clips(id)) == [clip(hall, 2, 3)]
    expect bo.send(Server.bench.clips(id)).is_empty()
      and mia.send(Server.bench.clips(id)).is_empty()
  })
}

test "changes that three devices send at once are all kept" {
  play(() => {
    simulate(only: [], () => {
      (id, ann) = (opened(mentor("mia")), joined("ann"))
      clips = perfect_cut()
      _ = tasks.map_index(clips.size, i => ann.post_call(Server.bench.apply(id, :add(clips[i]))))
      expect ann.send(Server.bench.clips(id)).sorted_by(it => it.shot_id) == clips
    })
  })
}

test "footage that doesn't exist is refused" {
  play(() => {
    (id, ann) = (opened(mentor("mia")), joined("ann"))
    twice = Change.replace([clip(garage, 1, 2), clip(garage, 4, 5)])
    for change in [Change.add(clip(9, 1, 2)), Change.add(clip(study, 1, 7)), twice] {
      expect ann.send(Server.bench.apply(id, change)) fails e
        and e.message == "A cut can only use this contest's footage, and each shot once."
    }
  })
}

test "nobody works on a draft, a closed contest or their own" {
  play(() => {
    (mia, ann) = (mentor("mia"), joined("ann"))
    (id, change) = (opened(mia), Change.add(clip(hall, 1, 8)))
    expect ann.send(Server.bench.apply(drafted(mia), change)) fails e and e.kind is :not_found
    expect mia.send(Server.bench.apply(id, change)) fails e
      and e.message == "You set this contest, so you can't enter it."
    mia.send(Server.contests.close(id))
    expect ann.send(Server.bench.apply(id, change)) fails e
      and e.message == "This contest has closed, so its cuts can't change."
  })
}

// ## Through the page

fn titles(tab: BrowserTab) -> List<Text> { tab.texts(css(".clip h3")) }

fn running_time(tab: BrowserTab) -> Text { copy tab.texts(css(".running-time p"))[0] }

test "an editor chooses, trims and orders shots, and finds them after a reload" with test_tabs {
  play(() => {
    tab = joined("ann").open_tab("/contests/{opened(mentor("mia"))}")
    tab.click("Cutting room")
    expect running_time(tab) == "0 s 8 s short of 8"
    for title in ["Study", "Garage", "Hall"] { tab.click("Use {title}") }
    expect running_time(tab) == "24 s 8 s over the limit of 16"

    tab.click("Take out Hall")
    expect running_time(tab) == "16 s within 8 to 16 s"
    tab.type("First second of Garage", "5")
    tab.type("Last second of Study", "5")
    tab.focus(css(".clips li:first-child > button"))
    for key in ["space", "down", "space"] { tab.press(key) }

    tab.reload()
    expect titles(tab) == ["Garage", "Study"]
    expect tab.texts(css(".kept")) == ["Seconds 5–10 of 10 · 6 s", "Seconds 1–5 of 6 · 5 s"]
    expect running_time(tab) == "11 s within 8 to 16 s"
    expect tab.texts(css(".clip .clue-facts"))
      == ["The driver Damning +60 at second 4 Cut out", "The niece Damning +60 at second 5"]
    expect tab.count(css(".clip .cell.dropped")) == 5
  })
}

test "undo and redo move the trim, and are saved" with test_tabs {
  play(() => {
    (id, ann) = (opened(mentor("mia")), joined("ann"))
    tab = ann.open_tab("/contests/{id}/cutting-room")
    tab.click("Use Garage")
    tab.type("First second of Garage", "4")
    tab.click("Undo")
    expect tab.value("First second of Garage") == "1"
    expect ann.send(Server.bench.clips(id)) == [clip(garage, 1, 10)]
    tab.press_in("First second of Garage", "control+shift+z")
    expect tab.value("First second of Garage") == "4" and tab.is_disabled("Redo")
    expect ann.send(Server.bench.clips(id)) == [clip(garage, 4, 10)]
  })
}

test "edits show at once and are saved in order, whatever the network does" with test_tabs {
  play(() => {
    (id, ann) = (opened(mentor("mia")), joined("ann"))
    tab = ann.open_tab("/contests/{id}/cutting-room")
    tab.set_network(each(:lost_request(1), :lost_reply(1), :late_request(5s), :repeat(5s)))
    tab.click("Use Study")
    tab.set_network(:ok)
    tab.click("Use Garage")
    tab.type("Last second of Study", "5")
    expect running_time(tab) == "15 s within 8 to 16 s"
    wait(45s)
    expect tab.is_visible("Work saved") and titles(tab) == ["Study", "Garage"]
    expect ann.send(Server.bench.clips(id)) == [clip(study, 1, 5), clip(garage, 1, 10)]
  })
}

test "an editor's laptop and phone work on the same cut" with test_tabs {
  play(() => {
    (address, ann) = ("/contests/{opened(mentor("mia"))}/cutting-room", joined("ann"))
    (laptop, phone) = (ann.open_tab(address), ann.open_tab(address, browser: "phone"))
    phone.hide()
    laptop.click("Use Hall")
    phone.show()
    phone.click("Use Garage")
    expect becomes_true(15s, () => titles(laptop) == ["Hall", "Garage"])
  })
}

test "a mentor tries out a draft, and nothing is saved" with test_tabs {
  play(() => {
    mia = mentor("mia")
    tab = mia.open_tab("/contests/{drafted(mia)}/cutting-room")
    tab.click("Use Hall")
    expect titles(tab) == ["Hall"]
    tab.reload()
    expect titles(tab).is_empty()
  })
}
