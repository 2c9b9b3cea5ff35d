// These tests break each rule in `State.rules` on purpose. The mutations never do, so nothing else
// would notice if a rule were weakened or removed.
import ../share/brief { Story }

fn contest_by(mentor_id: Str, stage: Stage) -> Contest {
  brief = Brief { story: Story { title: "The Will" } }
  Contest { mentor_id, brief, stage, since: Moment.epoch() }
}

// Returns whether the rules let `user_id` make this edit, starting from a State in which Mia has a
// contest at `stage`. Mia and Max are mentors.
fn is_allowed(user_id: Str, stage: Stage, make_edit: fn(edit State)) -> Bool {
  var before = State {}
  before.contests.insert("1", contest_by("mia", stage))
  role: Role = if user_id is "mia" | "max" { :mentor } else { :trainee }
  var after = copy before, tx = saved_state.fake_tx(user_id, Moment.epoch(), role.rank())
  make_edit(edit after)
  saved_state.run_rules(before, after, edit tx)
  tx.broken_rule is none
}

test "only a mentor can set someone else's name" {
  expect is_allowed(each("ann", "mia"), :open, db => db.names.put("ann", "Ann"))
  expect not is_allowed("bo", :open, db => db.names.put("ann", "Ann"))
}

test "only a mentor sets a contest, as themselves" {
  expect is_allowed("max", :draft, db => db.contests.put("2", contest_by("max", :draft)))
  expect not is_allowed("max", :draft, db => db.contests.put("2", contest_by("mia", :draft)))
  expect not is_allowed("ann", :draft, db => db.contests.put("2", contest_by("ann", :draft)))
}

test "only its mentor changes a contest" {
  expect is_allowed("mia", :draft, db => db.contests.remove("1"))
  expect not is_allowed("max", :draft, db => db.contests.remove("1"))
  expect not is_allowed("max", :open, db => db.contests.put("1", contest_by("mia", :closed)))
  expect not is_allowed("max", :draft, db => db.contests.put("1", contest_by("max", :draft)))
}
