// These tests break each rule in `State.rules` and `State.invariants` on purpose. The mutations
// never do, so nothing else would notice if a rule were weakened or removed.
import ../share/assignment { Assignment }
import ../share/examples { clip, garage, perfect_cut, slow_cut, study, the_will }

fn contest_by(mentor_id: Str, stage: Stage) -> Contest {
  Contest { mentor_id, brief: the_will(), stage, since: Moment.epoch() }
}

fn enter(edit db: State, editor_id: Str, clips: List<Clip>, score: Percent) {
  entry = Entry { title: "A film", clips, score, handed_in: Moment.epoch() }
  db.entries.put(("1", editor_id), Private(editor_id, entry))
}

// Returns whether the rules let `user_id` make this edit, starting from a State in which Mia has a
// contest at `stage`, which Ann has entered and has work and a note in. Mia and Max are mentors.
fn is_allowed(user_id: Str, stage: Stage, make_edit: fn(edit State)) -> Bool {
  var before = State {}
  before.contests.insert("1", contest_by("mia", stage))
  enter(edit before, "ann", slow_cut(), 85)
  before.benches.insert(("1", "ann"), Private("ann", Bench { clips: slow_cut() }))
  before.notes.insert(("1", "ann"), Private("ann", Note { text: "Slow.", about: slow_cut() }))
  role: Role = if user_id is "mia" | "max" { :mentor } else { :trainee }
  var after = copy before, tx = saved_state.fake_tx(user_id, Moment.epoch(), role.rank())
  make_edit(edit after)
  saved_state.run_rules(before, after, edit tx)
  tx.broken_rule is none
}

test "only a mentor can set someone else's name" {
  expect is_allowed(each("ann", "mia"), :open, db => db.names.put("ann", "Ann"))
  expect not is_allowed("bo", :open, db => db.names.put("ann", "Ann"))
}

test "only a mentor sets a contest, as themselves" {
  expect is_allowed("max", :draft, db => db.contests.put("2", contest_by("max", :draft)))
  expect not is_allowed("max", :draft, db => db.contests.put("2", contest_by("mia", :draft)))
  expect not is_allowed("ann", :draft, db => db.contests.put("2", contest_by("ann", :draft)))
}

test "only its mentor changes a contest" {
  expect is_allowed("mia", :draft, db => db.contests.remove("1"))
  expect not is_allowed("max", :draft, db => db.contests.remove("1"))
  expect not is_allowed("max", :open, db => db.contests.put("1", contest_by("mia", :closed)))
  expect not is_allowed("max", :draft, db => db.contests.put("1", contest_by("max", :draft)))
}

test "a brief is fixed once its contest opens" {
  stage: Stage = each(:draft, :open, :closed)
  var shortened = contest_by("mia", stage)
  shortened.brief.shots[0].length = 9
  expect is_allowed("mia", stage, db => db.contests.put("1", shortened)) == (stage == :draft)
}

test "a contest is drafted, opened and closed, in turn" {
  (from, to) = (Stage.all[each(0..3)], Stage.all[each(0..3)])
  expect is_allowed("mia", from, db => db.contests.put("1", contest_by("mia", to)))
    == (Int(to) - Int(from) is 0 | 1)
  expect is_allowed("mia", from, db => db.contests.remove("1")) == (from == :draft)
  expect is_allowed("mia", from, db => db.contests.put("2", contest_by("mia", to)))
    == (to == :draft)
}

test "the parts of a brief agree with one another" {
  var uncast = contest_by("mia", :draft)
  uncast.brief.story.cast = []
  expect not is_allowed("mia", :draft, db => db.contests.put("1", uncast))
}

test "only its editor changes work in progress, until the close" {
  stage: Stage = each(:draft, :open, :closed)
  key: EditorKey = ("1", "ann")
  bench = Private("ann", Bench { clips: perfect_cut() })
  expect is_allowed("ann", stage, db => db.benches.put(key, bench)) == (stage == :open)
  expect not is_allowed(each("bo", "mia"), stage, db => db.benches.put(key, bench))
  expect not is_allowed("ann", stage, db => db.benches.put(key, Private("bo", Bench { clips: [] })))
  expect not is_allowed(each("bo", "mia"), stage, db => db.benches.remove(key))
}

test "work in progress fits its brief" {
  key: EditorKey = ("1", "ann")
  for clips in [slow_cut() + [clip(garage, 1, 1)], [clip(garage, 1, 11)], [clip(9, 1, 9)]] {
    expect not is_allowed("ann", :open, db => db.benches.put(key, Private("ann", Bench { clips })))
  }
}

test "only its editor changes a cut, and a mentor can't enter" {
  expect is_allowed("max", :open, db => enter(edit db, "max", perfect_cut(), 100))
  expect not is_allowed("mia", :open, db => enter(edit db, "mia", perfect_cut(), 100))
  expect not is_allowed(each("bo", "mia"), :open, db => enter(edit db, "ann", perfect_cut(), 100))
  expect not is_allowed(each("bo", "mia"), :open, db => db.entries.remove(("1", "ann")))

  // A row's owner can read it, so Bo would see this one.
  entry = Entry { title: "A film", clips: perfect_cut(), score: 100, handed_in: Moment.epoch() }
  expect not is_allowed("ann", :open, db => db.entries.put(("1", "ann"), Private("bo", entry)))
}

test "cuts only change while their contest is open" {
  stage: Stage = each(:draft, :open, :closed)
  is_open = stage == :open
  expect is_allowed("bo", stage, db => enter(edit db, "bo", perfect_cut(), 100)) == is_open
  expect is_allowed("ann", stage, db => enter(edit db, "ann", perfect_cut(), 100)) == is_open
  expect is_allowed("ann", stage, db => db.entries.remove(("1", "ann"))) == is_open
}

test "a cut fits its brief, and has the viewer's score" {
  expect not is_allowed("ann", :open, db => enter(edit db, "ann", slow_cut(), 86))
  too_long = slow_cut() + [clip(2, 1, 1)]
  repeated: List<Clip> = [clip(garage, 1, 5), clip(garage, 1, 5)]
  for clips in [too_long, repeated, [clip(garage, 1, 7)], [clip(garage, 1, 11)], [clip(9, 1, 9)]] {
    score = scoring.score(the_will(), clips)
    expect not is_allowed("ann", :open, db => enter(edit db, "ann", clips, score))
  }
}

test "a cut that's handed in keeps its contest's cutting rules" {
  var strict = contest_by("mia", :open)
  strict.brief.assignment = Assignment {
    ..strict.brief.assignment,
    most_clips: 2,
    shortest_clip: 3,
    the_reveal: :clue(study, 5),
  }

  (start, end) = (clip(garage, 1, 3), clip(study, 4, 6))
  (clips, is_kept): (List<Clip>, Bool) = each(
    ([start, clip(garage, 4, 6), end], true),
    ([start, clip(garage, 3, 6), end], false),
    ([start, clip(garage, 4, 6), clip(garage, 7, 9), end], false),
    ([start, clip(garage, 4, 5), end], false),
    ([start, end, clip(garage, 4, 6)], false),
  )
  var before = State {}
  before.contests.insert("1", strict)
  var after = copy before, tx = saved_state.fake_tx("ann", Moment.epoch(), Role.trainee.rank())
  enter(edit after, "ann", clips, scoring.score(strict.brief, clips))
  saved_state.run_rules(before, after, edit tx)
  expect (tx.broken_rule is none) == is_kept
}

test "only a contest's mentor writes its notes" {
  key: EditorKey = ("1", "ann")
  note = Note { text: "Tighter.", about: slow_cut() }
  expect is_allowed("mia", each(:open, :closed), db => db.notes.put(key, Private("ann", note)))
  expect not is_allowed(each("max", "ann"), :open, db => db.notes.put(key, Private("ann", note)))
  expect not is_allowed("mia", :open, db => db.notes.put(key, Private("bo", note)))
  expect is_allowed("mia", :open, db => db.notes.remove(key))
  expect not is_allowed(each("max", "ann"), :open, db => db.notes.remove(key))
}
