import test_tabs { css, open_tab }
import server/scenarios { anonymous, becomes_true, kill, start, wait }
import ../share/examples { perfect_cut, slow_cut }
import ./account { join_by_form, joined }
import ./main { play }
import ./scenes { brief_of, drafted, hand_in, mentor, opened, save_work }

with scenarios

test "a draft is made once, even if it's sent again after the server is killed" {
  play(() => {
    mia = mentor("mia")
    same_call = mia.with_header("idempotency-key", "k1")
    _ = same_call.send(Server.contests.create(Story { title: "The Will" }))
    kill()
    start([])
    _ = same_call.send(Server.contests.create(Story { title: "The Will" }))
    expect mia.send(Server.contests.list()).size == 1
    expect anonymous().send(Server.contests.list()) fails e and e.kind is :signed_out
  })
}

test "a mentor drafts a contest, which nobody else sees" with test_tabs {
  play(() => {
    tab = mentor("mia").open_tab("/")
    tab.click("New contest")
    tab.type("Title", "The Will")
    tab.click("Create draft")
    tab.visit("/")
    expect tab.texts(css("h2")) == ["Your drafts"] and tab.texts(css("h3")) == ["The Will"]
    expect mentor("max").send(Server.contests.list()).is_empty()
  })
}

test "a trainee can't set a contest" with test_tabs {
  play(() => {
    ann = joined("ann")
    expect not ann.open_tab("/").is_visible("New contest")
    expect ann.send(Server.contests.create(Story { title: "Mine" })) fails e
      and e.kind is :forbidden
  })
}

test "a trainee joins, and a sign-out clears every tab" with test_tabs {
  play(() => {
    tab = open_tab("/")
    join_by_form(tab, "ann")
    expect tab.has_text(css("main"), "There are no contests yet.")
    open_tab("/").click("Sign out")
    expect tab.is_visible("Sign in") and not tab.is_visible("Contests")
  })
}

test "a trainee reads the whole brief, and has none of the mentor's buttons" with test_tabs {
  play(() => {
    _ = opened(mentor("mia"))
    tab = joined("ann").open_tab("/")
    tab.click("The Will")
    expect tab.texts(css(".cast li")) == ["The driver", "The niece"]
    expect tab.texts(css(".goals li")) == [
      "Viewers suspect the driver until the final shot",
      "Viewers suspect the niece at the very end",
    ]
    expect tab.texts(css(".limits dd")) == ["8 to 16 s", "10 s"]
    expect tab.is_visible("3 shots, 24 seconds in all")
    expect tab.texts(css(".clue-facts")) == [
      "The driver Damning +60 at second 4",
      "The niece Hint +15 at second 2",
      "The driver Alibi −40 at second 8",
      "The niece Damning +60 at second 5",
    ]
    expect tab.count(css(".shot:first-child .cell:nth-child(4) .pip.cast-0")) == 1
    expect not tab.is_visible("Close contest") and not tab.is_visible("Reuse footage")
  })
}

test "a mentor loads the sample, opens it and closes it, as a trainee watches" with test_tabs {
  play(() => {
    (tab, trainee) = (mentor("mia").open_tab("/"), joined("ann").open_tab("/"))
    tab.click("Load the sample")
    tab.click("Open contest")
    tab.click("Open it")
    expect becomes_true(15s, () => trainee.texts(css("h2")) == ["Now cutting"])
    tab.click("Close contest")
    tab.click("Close it")
    expect becomes_true(15s, () => trainee.texts(css("h2")) == ["Now showing"])
  })
}

test "another mentor reuses open footage in a draft of their own, and deletes that" with test_tabs {
  play(() => {
    (mia, max) = (mentor("mia"), mentor("max"))
    expect max.send(Server.contests.reuse(drafted(mia))) fails e and e.kind is :not_found
    id = opened(mia)
    expect joined("ann").send(Server.contests.reuse(id)) fails e and e.kind is :forbidden

    tab = max.open_tab("/contests/{id}")
    tab.click("Reuse footage")
    expect tab.texts(css(".byline")) == ["Draft Set by max"]
    expect tab.texts(css(".shot h3")) == ["Garage", "Hall", "Study"]
    tab.click("Delete draft")
    tab.click("Delete")
    expect tab.texts(css("h2")) == ["Now cutting"] and brief_of(max, id).shots.size == 3
  })
}

test "each poster says how far this editor has got, newest first" with test_tabs {
  play(() => {
    (mia, ann) = (mentor("mia"), joined("ann"))
    entered = opened(mia)
    hand_in(ann, entered, slow_cut())
    hand_in(joined("bo"), entered, perfect_cut())
    wait(1h)
    started = opened(mia)
    save_work(ann, started, slow_cut())

    tab = ann.open_tab("/")
    expect tab.texts(css(".figures span"))
      == ["3 shots · 0 cuts", "Not handed in", "3 shots · 2 cuts", "Your cut: 85"]
    tab.click(css(".poster:first-child a"))
    expect tab.address() == "/contests/{started}/cutting-room"
  })
}
