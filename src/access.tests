import calls { Edit, Seen }
import server/access_test { Customer }
import server/scenarios { TestClient, anonymous }
import server/two_worlds
import ../share/examples { endless_cut, perfect_cut, slow_cut, the_will }
import ../share/brief { Story }
import ../share/changes { Change }
import ../share/cut { Clip }
import ../share/footage { Shot }
import ./bench
import ./contests
import ./notes
import ./scenes { drafted, hand_in, handing_in, mentor, opened, withdraw }
import ./setup
import ./account { joined, signed_in }
import ./main { play }
import ./people { invited }

// This fails if a user can see or change what's another's, or use what's only for staff. It finds
// each export by itself, and the list names what the app is meant to share.
test "each route keeps users apart" with scenarios {
  set_time_limit(5m)
  access_test.run(play, set_up_users, [
    :shared("/_calls/account/join"),
    :shared("/_calls/reset/*"),

    // Every mentor may invite any trainee, and delete their invitation.
    :shared("/_calls/people/list"),
    :shared("/_calls/people/invite"),
    :shared("/_calls/people/withdraw"),

    // Everyone may read and enter an open contest. The tests below cover what stays hidden there.
    :shared("/_calls/contests/list"),
    :shared("/_calls/contests/one"),
    :shared_input("/_calls/contests/reuse", "id"),
    :shared_input("/_calls/bench/*", "id"),
    :shared_input("/_calls/entries/mine", "id"),
    :shared_input("/_calls/entries/hand_in", "id"),
    :shared_input("/_calls/entries/withdraw", "id"),
    :shared_input("/_calls/notes/mine", "id"),
    :shared_input("/_calls/notes/about", "id"),

    // Anyone's cut may be a record once its contest has closed. A test below covers the time
    // before.
    :shared("/_calls/records/to_beat"),
  ])
}

// two_worlds can't make up a write whose arguments have to agree, so an outsider sends each of
// these itself, with arguments that fit the contest. Whatever the replies are, they're compared.
fn try_writes(outsider: TestClient, id: Str) {
  brief = the_will()
  (shot, attic) = (brief.shots[0], Shot { title: "Attic", length: 3 })
  _ = outsider.post_call(Server.bench.apply(id, :replace([], slow_cut())))
  _ = outsider.post_call(Server.setup.save_shot(id, shot.id, Edit.of(shot, shot)))
  _ = outsider.post_call(Server.setup.add_shot(id, attic))
  _ = outsider.post_call(Server.contests.open(id, Seen.of(brief)))
  _ = outsider.post_call(Server.contests.close(id))
  _ = outsider.post_call(Server.contests.delete(id, Seen.of(brief)))
}

// The test above lets a `:shared` route send anything. This one plays a scene twice, changing only
// a secret, and fails if any route then sends an outsider something different.
test "only mentors can tell what a trainee's email address is" with scenarios {
  set_time_limit(5m)
  two_worlds.run(play, worlds => {
    (admin, (bo, _)) = (signed_in("admin"), invited("bo"))
    id = opened(admin)
    _ = worlds.secretly_either(
      owner: admin,
      outsiders: [bo, anonymous()],
      () => admin.post_call(Server.people.invite("Ann", "ann@example.com", :trainee)),
      () => admin.post_call(Server.people.invite("Ann", "amy@example.com", :trainee)),
    )
    try_writes(bo, id)
    hand_in(bo, id, slow_cut())
    withdraw(bo, id)
  })
}

test "until the close, no rival can tell what's in a cut, or its score" with scenarios {
  set_time_limit(5m)
  two_worlds.run(play, worlds => {
    (id, ann, bo, admin) = (opened(mentor("mia")), joined("ann"), joined("bo"), signed_in("admin"))
    hand_in(bo, id, slow_cut())
    _ = opened(admin)  // This is on the same exercise, so its record could give the cut away.
    _ = worlds.secretly_either(
      owner: ann,
      outsiders: [copy bo, copy admin, anonymous()],
      () => ann.post_call(handing_in(ann, id, perfect_cut(), "Cinders")),
      () => ann.post_call(handing_in(ann, id, endless_cut(), "Blank")),
    )
    for rival in [bo, admin] { try_writes(rival, id) }
  })
}

test "even after the close, nobody can tell that an editor has work in progress" with scenarios {
  set_time_limit(5m)

  // Work of Bo's own would mask a reply that only says whether anyone has some.
  is_bo_working = each(false, true)
  two_worlds.run(play, worlds => {
    (mia, (ann, ann_id), bo) = (mentor("mia"), invited("ann"), joined("bo"))
    id = opened(mia)
    hand_in(ann, id, slow_cut())
    working = Server.bench.apply(id, :replace([], perfect_cut()))
    _ = worlds.secretly(owner: ann, outsiders: [copy mia, copy bo], () => ann.post_call(working))
    if is_bo_working { try_writes(bo, id) }
    mia.send(Server.contests.close(id))
    for outsider in [copy mia, copy bo] { try_writes(outsider, id) }
    try_writes(mia, drafted(mia))
    for outsider in [mia, bo] { _ = outsider.post_call(Server.people.withdraw(ann_id)) }
  })
}

test "even after the close, no rival can tell that a cut has a note" with scenarios {
  set_time_limit(5m)
  two_worlds.run(play, worlds => {
    (mia, (ann, ann_id), bo) = (mentor("mia"), invited("ann"), joined("bo"))
    id = opened(mia)
    hand_in(ann, id, slow_cut())
    mia.send(Server.contests.close(id))
    writing = Server.notes.save(id, ann_id, slow_cut(), Edit.of("", "Too slow."))
    _ = worlds.secretly(owner: mia, outsiders: [copy bo], () => mia.post_call(writing))
    try_writes(bo, id)
  })
}

test "nobody else can tell what's in a draft" with scenarios {
  set_time_limit(5m)
  two_worlds.run(play, worlds => {
    (mia, ann, story) = (mentor("mia"), joined("ann"), the_will().story)
    (id, admin) = (drafted(mia), signed_in("admin"))
    renaming = Server.setup.save_story(id, Edit.of(story, Story { ..story, title: "Ashes" }))
    _ = worlds.secretly(
      owner: mia,
      outsiders: [copy ann, copy admin],
      () => mia.post_call(renaming),
    )
    for stranger in [ann, admin] { try_writes(stranger, id) }
  })
}

test "nobody else can tell that a draft exists" with scenarios {
  set_time_limit(5m)
  two_worlds.run(play, worlds => {
    (mia, max) = (mentor("mia"), mentor("max"))
    drafting = Server.contests.create(the_will().story)
    id = worlds
      .secretly(owner: mia, outsiders: [copy max], () => mia.post_call(drafting))
      .text_at("")
    try_writes(max, id)
    try_writes(max, drafted(max))
  })
}

// List what a lower role may use after `except`, so that a route that's added later is refused too.
const only_for_admins = """
  /_calls/people/* except /_calls/people/list /_calls/people/invite /_calls/people/withdraw
  """

const only_for_mentors = """
  /_calls/people/* /_calls/contests/create /_calls/contests/load_sample /_calls/contests/reuse
  """

// A customer is a mentor and their trainee. This is called for each of two, on one server. If the
// test can't make an export work, it prints a line to add here.
fn set_up_users(name: Str) -> Customer {
  (teacher, (trainee, trainee_id)) = (mentor("mentor-{name}"), invited(name))
  (signed_out, admin) = (joined("old-{name}"), signed_in("admin"))
  expect signed_out.post("/_calls/sign_out", "").status() == 204
  (leaver, leaver_id) = invited("left-{name}", :mentor)
  admin.send(Server.people.invite("new-{name}", "new-{name}@example.com", :trainee))
  run_contest(name, teacher, trainee, trainee_id)

  // The mentor then tries this on someone whom they outrank, and not just on the leaver.
  admin.send(Server.people.set_disabled(trainee_id, false))
  Customer {
    people: [copy teacher, copy trainee],
    staff: [copy admin],
    staff_only: ["/_calls/people/set_role", "/_calls/people/set_disabled"],
    refused: [
      (signed_out, "/_calls/account/my_name"),
      (teacher, only_for_admins),
      (trainee, only_for_mentors),
    ],
    leavers: [(leaver, admin.new_call(Server.people.set_disabled(leaver_id, true)))],
  }
}

fn run_contest(name: Str, teacher: TestClient, trainee: TestClient, trainee_id: Str) {
  var brief = the_will()
  brief.story.title = "Draft of {name}"
  draft = drafted(teacher, brief)
  _ = teacher.send(Server.setup.save_story(draft, Edit.of(brief.story, brief.story)))
  shot = brief.shots[0]
  _ = teacher.send(Server.setup.save_shot(draft, shot.id, Edit.of(shot, shot)))
  teacher.send(Server.setup.remove_shot(draft, Seen.of(brief.shots[1])))

  id = opened(teacher)
  [first, second, ..] = perfect_cut() else panic("it has three clips")
  edits: List<Change> = [
    :replace([], [first]),
    :add(second),
    :move(second, first),
    :trim(second, Clip { ..second, last: 1 }),
    :split(second, 1),
    :remove([first]),
  ]
  for change in edits { trainee.send(Server.bench.apply(id, change)) }
  hand_in(trainee, id, perfect_cut())
  withdraw(trainee, id)
  hand_in(trainee, id, slow_cut(), "Film of {name}")
  _ = teacher.send(Server.notes.save(id, trainee_id, slow_cut(), Edit.of("", "Note to {name}")))
}
