import test_tabs { css, open_tab }
import server/scenarios { anonymous, kill, start }
import ./account { join_by_form, joined }
import ./main { play }
import ./people { invited }

with scenarios

test "a draft is made once, even if it's sent again after the server is killed" {
  play(() => {
    (mia, _) = invited("mia", :mentor)
    same_call = mia.with_header("idempotency-key", "k1")
    _ = same_call.send(Server.contests.create(Story { title: "The Will" }))
    kill()
    start([])
    _ = same_call.send(Server.contests.create(Story { title: "The Will" }))
    expect mia.send(Server.contests.list()).size == 1
    expect anonymous().send(Server.contests.list()) fails e and e.kind is :signed_out
  })
}

test "a mentor drafts a contest, which nobody else sees" with test_tabs {
  play(() => {
    tab = invited("mia", :mentor).0.open_tab("/")
    tab.click("New contest")
    tab.type("Title", "The Will")
    tab.click("Create draft")
    tab.visit("/")
    expect tab.texts(css("h2")) == ["Your drafts"] and tab.texts(css("h3")) == ["The Will"]
    expect invited("max", :mentor).0.send(Server.contests.list()).is_empty()
  })
}

test "a trainee can't set a contest" with test_tabs {
  play(() => {
    ann = joined("ann")
    expect not ann.open_tab("/").is_visible("New contest")
    expect ann.send(Server.contests.create(Story { title: "Mine" })) fails e
      and e.kind is :forbidden
  })
}

test "a trainee joins, and a sign-out clears every tab" with test_tabs {
  play(() => {
    tab = open_tab("/")
    join_by_form(tab, "ann")
    expect tab.has_text(css("main"), "There are no contests yet.")
    open_tab("/").click("Sign out")
    expect tab.is_visible("Sign in") and not tab.is_visible("Contests")
  })
}
