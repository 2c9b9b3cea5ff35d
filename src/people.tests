import test_tabs { css, open_tab }
import server/scenarios { TestClient, anonymous, checkpoint }
import ../share/examples { slow_cut }
import ./account { mailed_code, signed_in }
import ./main { play }
import ./people
import ./reset
import ./roles { Role }
import ./scenes { hand_in, mentor, opened }

// Returns someone whom the admin has invited, and their account's id. Their address is made from
// `name`, which the screens show too unless there's a `shown_as`.
pub fn invited(name: Str, role: Role = :trainee, shown_as: Str? = none) -> (TestClient, Text) {
  (admin, since) = (signed_in("admin"), checkpoint())
  admin.send(Server.people.invite(shown_as else name, "{name}@example.com", role))
  anonymous().send(Server.reset.set_password(mailed_code(name, since), "a-password"))
  (signed_in(name), id_of(admin, name))
}

pub fn id_of(staff: TestClient, name: Str) -> Text {
  everyone = staff.send(Server.people.list())
  copy (everyone.first_where(it => it.email == "{name}@example.com") else panic("not listed")).id
}

test "an admin invites someone as a mentor, demotes them, and disables them"
    with scenarios, test_tabs {
  play(() => {
    (office, since) = (signed_in("admin").open_tab("/"), checkpoint())
    office.click("People")
    office.type("Their name", "ann")
    office.type("Their email", "ann@example.com")
    office.type("Their role", "mentor")
    office.click("Invite")
    anonymous().send(Server.reset.set_password(mailed_code("ann", since), "a-password"))

    ann = signed_in("ann")
    expect ann.send(Server.people.list()).size == 2
    office.click("Make ann@example.com trainee")
    expect ann.send(Server.people.list()) fails e and e.kind is :forbidden
    office.click("Disable ann@example.com")
    expect ann.send(Server.people.list()) fails e and e.kind is :signed_out
  })
}

test "a mentor can't give a role, or change their equals or an admin" with scenarios {
  play(() => {
    ((ann, _), _) = (invited("ann", :mentor), invited("bo", :mentor))
    inviting = Server.people.invite("cy", "cy@example.com", :mentor)
    expect ann.send(inviting) fails e and e.kind is :forbidden
    for person in ann.send(Server.people.list()) {
      expect ann.send(Server.people.set_disabled(person.id, true)) fails e and e.kind is :forbidden
    }
  })
}

test "an admin can disable another, even the first, but not themselves" with scenarios {
  play(() => {
    ((ann, ann_id), first) = (invited("ann", :admin), signed_in("admin"))
    ann.send(Server.people.set_disabled(id_of(ann, "admin"), true))
    expect first.send(Server.people.list()) fails e and e.kind is :signed_out
    expect ann.send(Server.people.set_disabled(ann_id, true)) fails e and e.kind is :forbidden
  })
}

test "a mentor can't lock a rival out, or let in someone whom an admin disabled" with scenarios {
  play(() => {
    (mia, max, admin) = (mentor("mia"), mentor("max"), signed_in("admin"))
    (id, (ann, ann_id)) = (opened(mia), invited("ann"))
    hand_in(max, id, slow_cut())
    for staff in [copy max, mia] {
      expect staff.send(Server.people.set_disabled(ann_id, true)) fails e and e.kind is :forbidden
    }

    hand_in(ann, id, slow_cut())
    admin.send(Server.people.set_disabled(ann_id, true))
    expect max.send(Server.people.set_disabled(ann_id, false)) fails e and e.kind is :forbidden
    expect anonymous().send(Server.account.sign_in("ann@example.com", "a-password")) fails e
      and e.message == "That account has been disabled."

    admin.send(Server.people.set_disabled(ann_id, false))
    expect signed_in("ann").send(Server.account.my_name()) == "ann"
  })
}

test "only an admin deletes a disabled invitation, since that frees its address" with scenarios {
  play(() => {
    (max, admin) = (mentor("max"), signed_in("admin"))
    inviting = Server.people.invite("eve", "eve@example.com", :trainee)
    max.send(inviting)
    eve_id = id_of(max, "eve")
    admin.send(Server.people.set_disabled(eve_id, true))
    expect max.send(Server.people.withdraw(eve_id)) fails e and e.kind is :forbidden
    expect max.send(inviting) fails e and e.code == "taken"

    admin.send(Server.people.withdraw(eve_id))
    max.send(inviting)
  })
}

test "a mentor sees who is disabled, and is only offered invitations" with scenarios, test_tabs {
  play(() => {
    (max, admin, _) = (mentor("max"), signed_in("admin"), invited("ann"))
    admin.send(Server.people.set_disabled(invited("bo").1, true))
    admin.send(Server.people.invite("eve", "eve@example.com", :trainee))
    admin.send(Server.people.set_disabled(id_of(admin, "eve"), true))

    tab = max.open_tab("/people")
    expect tab.texts(css(".list button")).is_empty()
    expect tab.texts(css(".list small"))
      == ["admin", "mentor", "trainee", "trainee, disabled", "trainee, invited, disabled"]

    tab.type("Their name", "cy")
    tab.type("Their email", "cy@example.com")
    tab.click("Invite")
    expect tab.texts(css(".list button")) == ["Delete"]
    tab.click("Delete cy@example.com")
    expect not tab.has_text(css(".list"), "cy@example.com")
  })
}
