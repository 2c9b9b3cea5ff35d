import tasks
import test_tabs { css }
import server/scenarios { TestClient, anonymous, becomes_true, kill, start, wait }
import ../share/examples {
  busiest_cut, clip, endless_cut, garage, hall, largest_brief, perfect_cut, slow_cut, study,
  the_will,
}
import ./account { joined, signed_in }
import ./contests
import ./main { play }
import ./rooms { Room }
import ./scenes { hand_in, handing_in, mentor, opened, save_work, withdrawing }

with scenarios

fn places(viewer: TestClient, id: Str) -> List<(Int, Text, Int)> {
  viewer.send(Server.entries.standings(id)).map(it => (it.place, copy it.editor, it.film.score))
}

test "rivals see no cut until the close, even an admin or another mentor" {
  play(() => {
    (mia, ann) = (mentor("mia"), joined("ann"))
    id = opened(mia)
    hand_in(ann, id, slow_cut())
    rivals = [joined("bo"), mentor("max"), signed_in("admin")]
    for rival in rivals {
      expect rival.send(Server.entries.mine(id)) is none
      expect rival.send(Server.entries.standings(id)) fails e
        and e.message == "Cuts stay private until the mentor closes the contest."
    }

    expect places(mia, id) == [(1, "ann", 85)]
    mia.send(Server.contests.close(id))
    for rival in rivals { expect places(rival, id) == [(1, "ann", 85)] }
    expect anonymous().send(Server.entries.standings(id)) fails e and e.kind is :signed_out
  })
}

test "equal scores share a place, and another contest's cuts stay out of it" {
  play(() => {
    (mia, ann) = (mentor("mia"), joined("ann"))
    (id, other_id) = (opened(mia), opened(mia))
    hand_in(ann, id, endless_cut())
    hand_in(ann, other_id, perfect_cut())
    for name in ["di", "bo"] {
      wait(1m)
      hand_in(joined(name), id, slow_cut())
    }

    hand_in(joined("cy"), id, perfect_cut())
    expect places(mia, id) == [(1, "cy", 100), (2, "di", 85), (2, "bo", 85), (4, "ann", 50)]
  })
}

test "a cut may be exactly as short or as long as the assignment says, and no more" {
  play(() => {
    (id, ann) = (opened(mentor("mia")), joined("ann"))
    hand_in(ann, id, [clip(garage, 3, 10)])
    hand_in(ann, id, slow_cut())
    expect hand_in(ann, id, [clip(garage, 4, 10)]) fails e
      and e.message == "This cut runs for 7 s, and has to run for 8 to 16 s."
    expect hand_in(ann, id, slow_cut() + [clip(hall, 1, 1)]) fails e
      and e.message == "This cut runs for 17 s, and has to run for 8 to 16 s."
    for clips in [[clip(study, 1, 9)], [clip(9, 1, 9)]] {
      expect hand_in(ann, id, clips) fails e and e.message.contains("this contest's footage")
    }

    expect ann.send(Server.entries.mine(id))?.clips == slow_cut()
  })
}

test "a late call doesn't replace or withdraw a newer cut" {
  play(() => {
    (id, ann) = (opened(mentor("mia")), joined("ann"))
    hand_in(ann, id, endless_cut())
    late_hand_in = handing_in(ann, id, slow_cut(), "Late")
    late_withdrawal = withdrawing(ann, id)
    hand_in(ann, id, perfect_cut())
    for call in [late_hand_in, late_withdrawal] {
      expect ann.send(call) fails e and e.code == "changed_elsewhere"
    }
  })
}

test "after the close and a restart, no cut is added, replaced or withdrawn" {
  play(() => {
    (mia, ann, bo) = (mentor("mia"), joined("ann"), joined("bo"))
    id = opened(mia)
    hand_in(ann, id, slow_cut())
    expect hand_in(mia, id, perfect_cut()) fails e
      and e.message == "You set this contest, so you can't enter it."
    mia.send(Server.contests.close(id))
    kill()
    start([])

    closed = "This contest has closed, so its cuts can't change."
    expect hand_in(ann, id, perfect_cut()) fails e and e.message == closed
    expect hand_in(bo, id, perfect_cut()) fails e and e.message == closed
    expect ann.send(withdrawing(ann, id)) fails e and e.message == closed
    expect places(bo, id) == [(1, "ann", 85)]
  })
}

test "when editors race the close, the results have just the cuts that were accepted" {
  play(() => {
    mia = mentor("mia")
    (id, names) = (opened(mia), ["ann", "bo", "cy", "di"])
    editors = names.map(name => joined(name))
    call = Server.entries.hand_in(id, Seen.of(none), slow_cut(), "Just in time")
    simulate(only: [], () => {
      replies = tasks.map_index(5, i => {
        if i < 4 { editors[i].post_call(call) } else { mia.post_call(Server.contests.close(id)) }
      })

      listed = places(mia, id).map(it => copy it.1)
      for i, name in names {
        expect replies[i].status() == if listed.has(name) { 200 } else { 403 }
      }
    })
  })
}

test "a cut is handed in once, even if the server crashes or its disk fails" {
  play(() => {
    (mia, ann) = (mentor("mia"), joined("ann"))
    id = opened(mia)
    call = handing_in(ann, id, slow_cut(), "Once")
    same_call = ann.with_header("idempotency-key", "first-cut")
    _ = simulate(() => same_call.post_call(call))
    same_call.send(call)
    expect places(mia, id) == [(1, "ann", 85)]
  })
}

test "the largest contest takes the longest cut" {
  set_time_limit(2m)
  clips = each(List.filled_by(30, i => clip(i + 1, 1, 10)), busiest_cut())
  play(() => {
    (mia, ann) = (mentor("mia"), joined("ann"))
    id = opened(mia, largest_brief())
    hand_in(ann, id, clips)
    expect mia.send(Server.entries.standings(id)).map(it => running_time(it.film.clips)) == [300]
  })
}

// ## Through the page

test "an editor hands in a cut, changes it, goes back to it and withdraws it" with test_tabs {
  play(() => {
    room = Room(slow_cut(), the_will())
    (id, mia, tab) = (room.id, room.mia, room.tab)
    expect tab.is_visible("Not handed in")
    tab.click("Hand in")
    expect tab.has_text(css("dialog"), "It runs for 16 s and scores 85.")
    tab.type("Your film's title", "Ashes")
    tab.click("Hand it in")
    expect tab.is_visible("Handed in as “Ashes”")

    tab.click("Use Hall")
    expect tab.is_visible("Changed since you handed in “Ashes” (85)") and tab.is_disabled("Hand in")
    expect places(mia, id) == [(1, "cy", 85)]
    tab.click("More")
    tab.click("Go back to the cut I handed in")
    tab.click("Discard")
    expect room.titles() == ["Garage", "Study"]

    tab.click("More")
    tab.click("Withdraw from the contest")
    tab.click("Withdraw")
    expect tab.is_visible("Not handed in") and places(mia, id).is_empty()
  })
}

test "a rival's open page hears of nothing but the number of cuts" with test_tabs {
  play(() => {
    (id, ann) = (opened(mentor("mia")), joined("ann"))
    tab = joined("bo").open_tab("/contests/{id}")
    hand_in(ann, id, slow_cut())
    wait(3s)
    expect tab.texts(css(".byline")) == ["Open Set by mia · 1 cut"]

    received = tab.received_text()
    save_work(ann, id, perfect_cut())
    hand_in(ann, id, perfect_cut())
    wait(3s)
    expect tab.received_text() == received
  })
}

test "a cut is handed in though the reply is lost" with test_tabs {
  play(() => {
    tab = Room(perfect_cut(), the_will()).tab
    tab.click("Hand in")
    tab.type("Your film's title", "Ashes")
    tab.set_network(each(:lost_request(1), :lost_reply(1), :repeat(5s)))
    tab.click("Hand it in")
    wait(45s)
    expect tab.is_visible("Handed in as “Ashes”") and tab.count(css("dialog")) == 0
  })
}

test "an editor whose cut arrives just after the close is told so" with test_tabs {
  play(() => {
    Room { id, mia, tab, .. } = Room(perfect_cut(), the_will())
    tab.click("Hand in")
    tab.type("Your film's title", "Ashes")
    tab.set_network(:late_request(2s))
    tab.click("Hand it in")
    mia.send(Server.contests.close(id))
    expect becomes_true(15s, () => tab.has_text(css("main"), "This work isn't in the contest."))
    expect places(mia, id).is_empty() and not tab.is_visible("Your cut is in.")
  })
}
