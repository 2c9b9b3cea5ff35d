// Edits that are late, lost or repeated, or that come from several devices at once.
import tasks
import test_tabs
import server/scenarios { becomes_true, kill, start, wait }
import ../share/changes { Change }
import ../share/examples { clip, perfect_cut, study, the_will }
import ./account { joined }
import ./bench
import ./main { play }
import ./rooms { Room }
import ./sample { garage, whole }
import ./scenes { mentor, open_sample, opened }

with scenarios, test_tabs

test "edits show at once and are saved in order, whatever the network does" {
  play(() => {
    room = Room([], the_will())
    tab = room.tab
    tab.set_network(each(:lost_request(1), :lost_reply(1), :late_request(5s), :repeat(5s)))
    tab.click("Use Study")
    tab.set_network(:ok)
    tab.click("Use Garage")
    tab.type("Last second of Study", "5")
    expect room.timing() == "15 s within 8 to 16 s"
    wait(45s)
    expect tab.is_visible("Work saved") and room.titles() == ["Study", "Garage"]
    expect room.saved() == [clip(study, 1, 5), clip(examples.garage, 1, 10)]
  })
}

test "an editor's laptop and phone work on the same cut" {
  play(() => {
    room = Room([], the_will())
    (laptop, phone) = (room.tab, room.on_phone().tab)
    phone.hide()
    laptop.click("Use Hall")
    phone.show()
    phone.click("Use Garage")
    expect becomes_true(15s, () => room.titles() == ["Hall", "Garage"])
  })
}

test "changes that three devices send at once are all kept" {
  play(() => {
    (id, ann) = (opened(mentor("mia")), joined("ann"))
    clips = perfect_cut()
    simulate(only: [], () => {
      _ = tasks.map_index(clips.size, i => ann.post_call(Server.bench.apply(id, :add(clips[i]))))
      expect ann.send(Server.bench.clips(id)).sorted_by(it => it.shot_id) == clips
    })
  })
}

// ## Splits
// These scenes use the sample.

test "a split that arrives twice, and a trim from a tab that hasn't heard of it, leave its two parts" {
  play(() => {
    room = Room([whole(garage)])
    behind = room.on_phone()
    behind.tab.set_network(:lost_request(1000), only: "/_calls/live")
    room.split("The garage", 6)
    room.apply(:split(whole(garage), 6))
    expect behind.kept() == ["Seconds 1–12 of 12 · 12 s"]
    behind.tab.type("First second of The garage", "3")
    wait(1s)
    expect behind.kept() == ["Seconds 1–6 of 12 · 6 s", "Seconds 7–12 of 12 · 6 s"]
    kill()
    start([])
    expect room.saved() == [clip(garage, 1, 6), clip(garage, 7, 12)]
  })
}

test "when devices split, trim and add at once, each edit is made whole or not at all" {
  play(() => {
    (id, ann, seen) = (open_sample(mentor("mia")), joined("ann"), clip(garage, 1, 8))
    ann.send(Server.bench.apply(id, :add(seen)))
    (halves, longer, more) =
      ([clip(garage, 1, 4), clip(garage, 5, 8)], clip(garage, 1, 9), clip(garage, 9, 12))
    changes: List<Change> = [:split(seen, 4), :trim(seen, longer), :add(more)]
    simulate(only: [], () => {
      _ = tasks.map_index(changes.size, i => ann.post_call(Server.bench.apply(id, changes[i])))
      saved = ann.send(Server.bench.clips(id))
      expect saved == [halves[0], halves[1], more] or saved == [longer]
    })
  })
}
