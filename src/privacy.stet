// Proves that no reply depends on a secret that its caller may not know, whether through a count,
// an order or a refusal. Nothing calls this code.
import calls { Edit, Seen }
import server/backend { Staff, Tx, User }
import server/members { Members }
import server/private_rows { Private }
import ../share/assignment { Assignment }
import ../share/brief { Brief, Story }
import ../share/changes { Change }
import ../share/cut { Clip }
import ../share/footage { Prose, Shot, Title }
import ./access
import ./bench
import ./contests { ListedContest, ShownContest }
import ./entries { Film, Standing }
import ./notes { ShownNote }
import ./records
import ./setup
import ./state { Bench, Contest, EditorKey, Entry, Note, State }

// A row that might have been different, or not been there. Everyone may know how many cuts a
// contest has, so a cut that wasn't there would have been some other editor's.
pub type Secret =
  | cut(EditorKey, Entry)
  | entrant(EditorKey, other_id: Text, Entry)
  | work(EditorKey, Bench?)
  | note(EditorKey, Note?)
  | draft(id: Text, Contest?)

// These are the rules in NOTES.md. They don't call access.stet, or a slip there would change both.
fn Secret.is_kept_from(self, user: User, db: State) -> Bool {
  match self {
    :cut((id, editor_id), _) => is_hidden_cut(db, id, editor_id, user)
    :entrant((id, editor_id), other_id, _) => is_hidden_cut(db, id, editor_id, user)
      and user.id != other_id
      and not db.entries.has((id, other_id))
    :work((_, editor_id), _) => user.id != editor_id
    :note((id, editor_id), _) => (db.notes.get((id, editor_id))?.owner else editor_id) == editor_id
      and user.id != editor_id
      and db.contests.get(id)?.mentor_id != user.id
    :draft(id, other) => is_hidden_draft(db.contests.get(id), user) and is_hidden_draft(other, user)
  }
}

fn is_hidden_cut(db: State, id: Str, editor_id: Str, user: User) -> Bool {
  db.contests.get(id) is some(contest)
    and contest.stage != :closed
    and db.entries.get((id, editor_id))?.owner == editor_id
    and user.id != editor_id
    and user.id != contest.mentor_id
}

fn is_hidden_draft(row: Contest?, user: User) -> Bool {
  contest = row else return true
  contest.stage == :draft and contest.mentor_id != user.id
}

fn Secret.save(self, edit db: State) {
  match self {
    :cut(key, entry) => db.entries.put(key, Private(key.1, entry))
    :entrant(key, other_id, entry) => {
      db.entries.remove(key)
      db.entries.put((key.0, other_id), Private(other_id, entry))
    }
    :work(key, some(work)) => db.benches.put(key, Private(key.1, work))
    :work(key, none) => db.benches.remove(key)
    :note(key, some(note)) => db.notes.put(key, Private(key.1, note))
    :note(key, none) => db.notes.remove(key)
    :draft(id, some(draft)) => db.contests.put(id, draft)
    :draft(id, none) => db.contests.remove(id)
  }
}

pub type Proof = ProofOnly<Bool>

// The proofs say `fails nothing`, so that each refusal has to be caught and compared too.
type Outcome<T, E> = replied(T) | refused(E)

fn outcome<T, E>(call: fn() -> T fails E) -> Outcome<T, E> {
  :replied(call() catch refusal { return :refused(refusal) })
}

// ## Queries

// Every query that looks up rows by their keys, with its arguments. Add a case for each new one. A
// query that walks a table needs a proof of its own, as the list and the standings have.
pub type Lookup =
  | contest(id: Text)
  | work(id: Text)
  | my_cut(id: Text)
  | my_note(id: Text)
  | note(id: Text, editor_id: Text)

type Answer = contest(ShownContest) | work(List<Clip>) | cut(Film?) | note(ShownNote)

fn Lookup.ask(self, user: User, db: State) -> Answer {
  match self {
    :contest(id) => :contest(contests.one(user, db, id))
    :work(id) => :work(bench.clips(user, db, id))
    :my_cut(id) => :cut(entries.mine(user, db, id))
    :my_note(id) => :note(notes.mine(user, db, id))
    :note(id, editor_id) => :note(notes.about(user, db, id, editor_id))
  }
}

pub fn no_lookup_tells(edit db: State, user: User, secret: Secret, lookup: Lookup) -> Proof
    fails nothing {
  claim result

  if not secret.is_kept_from(user, db) { return proof_only(true) }
  before = outcome(() => lookup.ask(user, db))
  secret.save(edit db)
  after = outcome(() => lookup.ask(user, db))
  proof_only(identical(before, after))
}

pub fn no_list_tells(edit db: State, user: User, secret: Secret) -> Proof fails nothing {
  claim result

  if not secret.is_kept_from(user, db) { return proof_only(true) }
  spec was = db
  listed = access.contests(db, user)
  before = outcome(() => contests.list(user, db))
  secret.save(edit db)

  // The same contests are listed, and each has as many cuts.
  relisted = access.contests(db, user)
  if secret is not :draft(_, _) {
    prove identical(was.contests, db.contests)
  }

  prove identical(listed, relisted) by { cases secret }
  if secret is :draft(id, _) {
    prove every (listed_id, _) in listed { listed_id != id }
  }

  prove every (id, _) in listed {
    identical(was.contests.row(id), db.contests.row(id))
      and was.entries.count_in(:under(id)) == db.entries.count_in(:under(id))
  }

  // The user's own cut and work in each are the same too.
  prove every (id, _) in listed {
    identical(access.entry(was, user, id, user.id), access.entry(db, user, id, user.id))
      and access.own_work(was, user, id) == access.own_work(db, user, id)
  }

  after = outcome(() => contests.list(user, db))
  proof_only(identical(before, after))
}

pub fn no_standings_tell(edit db: State, user: User, secret: Secret, id: Text) -> Proof
    fails nothing {
  claim result

  if not secret.is_kept_from(user, db) { return proof_only(true) }
  if secret is :entrant((entered_id, _), _, _) and entered_id == id {
    return no_refusal_tells(edit db, user, secret, id)
  }

  before = outcome(() => entries.standings(user, db, id))
  keys = db.entries.keys_in(:under(id))
  cuts = access.all_entries(db, user, id) catch _ { [] }
  secret.save(edit db)

  // The walk finds the same keys in the same order, and so the same cuts.
  new_keys = db.entries.keys_in(:under(id))
  new_cuts = access.all_entries(db, user, id) catch _ { [] }
  prove every key in keys { new_keys.has(key) }
  prove every key in new_keys { keys.has(key) }
  proof same_members_sorted(keys, new_keys, (a, b) => a < b)
  prove identical(cuts, new_cuts)

  after = outcome(() => entries.standings(user, db, id))
  prove identical(before, after) by { cases secret }
  proof_only(identical(before, after))
}

// Who has entered a contest is only a secret from someone who is refused its cuts either way.
fn no_refusal_tells(edit db: State, user: User, secret: Secret, id: Text) -> Proof fails nothing {
  proved require secret.is_kept_from(user, db)
  proved require secret is :entrant((entered_id, _), _, _) and entered_id == id
  claim result

  before = outcome(() => entries.standings(user, db, id))
  secret.save(edit db)
  after = outcome(() => entries.standings(user, db, id))
  prove before is :refused(_) and after is :refused(_)
  proof_only(identical(before, after))
}

pub fn no_record_tells(edit db: State, user: User, secret: Secret, id: Text) -> Proof
    fails nothing {
  claim result

  if not secret.is_kept_from(user, db) { return proof_only(true) }
  was = copy db
  before = outcome(() => records.to_beat(user, db, id))
  secret.save(edit db)

  // The same cuts are in the running, so the same one is the best.
  if was.contests.get(id) is some(contest) and not is_hidden_draft(contest, user) {
    prove identical(db.contests.row(id), some(contest)) and identical(was.names, db.names)
    prove every key: EditorKey {
      identical(
        records.contender(was, user, contest.brief, key),
        records.contender(db, user, contest.brief, key),
      )
    } by {
      cases secret
    }

    best = records.best_cut(was, user, contest.brief)
    new_best = records.best_cut(db, user, contest.brief)
    prove identical(best, new_best)
  }

  after = outcome(() => records.to_beat(user, db, id))
  proof_only(identical(before, after))
}

// Nobody's screen has a record that would be news to anyone else who may see the contest.
pub fn one_record_for_all(db: State, one: User, other: User, id: Text) -> Proof fails nothing {
  claim result

  contest = db.contests.get(id) else return proof_only(true)
  if is_hidden_draft(contest, one) or is_hidden_draft(contest, other) { return proof_only(true) }

  // The same cuts are in the running, so the same one is the best.
  prove every key: EditorKey {
    identical(
      records.contender(db, one, contest.brief, key),
      records.contender(db, other, contest.brief, key),
    )
  }

  best = records.best_cut(db, one, contest.brief)
  others_best = records.best_cut(db, other, contest.brief)
  prove identical(best, others_best)

  first = outcome(() => records.to_beat(one, db, id))
  second = outcome(() => records.to_beat(other, db, id))
  proof_only(identical(first, second))
}

// The export reads the accounts through a port, and replies with just what this function gives.
pub fn no_addresses_tell(
  edit db: State,
  accounts: Members,
  user: User,
  secret: Secret,
  id: Text,
) -> Proof fails nothing {
  claim result

  if not secret.is_kept_from(user, db) { return proof_only(true) }
  is_own = db.contests.get(id)?.mentor_id == user.id
  before = access.addresses(db, accounts, user, id)
  keys = db.entries.keys_in(:under(id))
  secret.save(edit db)

  // A contest's own mentor finds the same keys in the same order, and nobody else looks.
  if is_own {
    new_keys = db.entries.keys_in(:under(id))
    prove every key in keys { new_keys.has(key) }
    prove every key in new_keys { keys.has(key) }
    proof same_members_sorted(keys, new_keys, (a, b) => a < b)
  }

  after = access.addresses(db, accounts, user, id)
  proof_only(identical(before, after))
}

// ## Mutations
// Each has its own proof, since one for them all would take too long. privacy.tests lists them.

// Any saved rows, a caller, and a secret to compare those rows with.
pub data Trial { db: State, tx: Tx, user: User, secret: Secret }

// Whether a write gets the same reply whatever the secret is, and copies none of it to another row.
fn Trial.tells_nothing<T, E>(self, write: fn(edit State, edit Tx) -> T fails E) -> Proof {
  if not @secret.is_kept_from(@user, @db) { return proof_only(true) }
  var one = copy self, other = copy self

  // allow(lost-edit): both worlds are only there to be compared.
  @secret.save(edit other.db)

  // allow(lost-edit): as above.
  first = outcome(() => write(edit one.db, edit one.tx))
  second = outcome(() => write(edit other.db, edit other.tx))
  proof_only(identical(first, second) and @secret.is_only_difference(one.db, other.db))
}

// Whether two States have the same rows, apart from those that hold the secret.
spec fn Secret.is_only_difference(self, one: State, other: State) -> Bool {
  (every id: Text {
    identical(one.names.row(id), other.names.row(id))
      and ((self is :draft(hidden, _) and hidden == id)
        or identical(one.contests.row(id), other.contests.row(id)))
  })
    and every key: EditorKey {
      ((self is :cut(hidden, _) and hidden == key)
          or (self is :entrant(hidden, other_id, _)
            and (hidden == key or (hidden.0, other_id) == key))
          or identical(one.entries.row(key), other.entries.row(key)))
        and ((self is :work(hidden, _) and hidden == key)
          or identical(one.benches.row(key), other.benches.row(key)))
        and ((self is :note(hidden, _) and hidden == key)
          or identical(one.notes.row(key), other.notes.row(key)))
    }
}

pub fn creating(trial: Trial, staff: Staff, story: Story) -> Proof fails nothing {
  claim result

  trial.tells_nothing((db, tx) => contests.create(staff, edit db, edit tx, story))
}

pub fn loading_the_sample(trial: Trial, staff: Staff) -> Proof fails nothing {
  claim result

  trial.tells_nothing((db, tx) => contests.load_sample(staff, edit db, edit tx))
}

pub fn reusing(trial: Trial, staff: Staff, id: Text) -> Proof fails nothing {
  claim result

  if User.of_staff(staff).id != trial.user.id { return proof_only(true) }
  trial.tells_nothing((db, tx) => contests.reuse(staff, edit db, edit tx, id))
}

pub fn opening(trial: Trial, id: Text, seen: Seen<Brief>) -> Proof fails nothing {
  claim result

  trial.tells_nothing((db, tx) => contests.open(trial.user, edit db, edit tx, id, seen))
}

pub fn closing(trial: Trial, id: Text) -> Proof fails nothing {
  claim result

  trial.tells_nothing((db, tx) => contests.close(trial.user, edit db, edit tx, id))
}

pub fn deleting(trial: Trial, id: Text, seen: Seen<Brief>) -> Proof fails nothing {
  claim result

  trial.tells_nothing((db, _) => contests.delete(trial.user, edit db, id, seen))
}

pub fn saving_a_story(trial: Trial, id: Text, change: Edit<Story>) -> Proof fails nothing {
  claim result

  trial.tells_nothing((db, _) => setup.save_story(trial.user, edit db, id, change))
}

pub fn saving_an_assignment(trial: Trial, id: Text, change: Edit<Assignment>) -> Proof
    fails nothing {
  claim result

  trial.tells_nothing((db, _) => setup.save_assignment(trial.user, edit db, id, change))
}

pub fn adding_a_shot(trial: Trial, id: Text, shot: Shot) -> Proof fails nothing {
  claim result

  trial.tells_nothing((db, _) => setup.add_shot(trial.user, edit db, id, shot))
}

pub fn saving_a_shot(trial: Trial, id: Text, shot_id: Int, change: Edit<Shot>) -> Proof
    fails nothing {
  claim result

  trial.tells_nothing((db, _) => setup.save_shot(trial.user, edit db, id, shot_id, change))
}

pub fn removing_a_shot(trial: Trial, id: Text, seen: Seen<Shot>) -> Proof fails nothing {
  claim result

  trial.tells_nothing((db, _) => setup.remove_shot(trial.user, edit db, id, seen))
}

pub fn working(trial: Trial, id: Text, change: Change) -> Proof fails nothing {
  claim result

  trial.tells_nothing((db, _) => bench.apply(trial.user, edit db, id, change))
}

pub fn handing_in(
  trial: Trial,
  id: Text,
  seen: Seen<Film?>,
  clips: List<Clip>,
  title: Title,
) -> Proof fails nothing {
  claim result

  trial.tells_nothing(
    (db, tx) => entries.hand_in(trial.user, edit db, edit tx, id, seen, clips, title)
  )
}

pub fn withdrawing(trial: Trial, id: Text, seen: Seen<Film?>) -> Proof fails nothing {
  claim result

  trial.tells_nothing((db, _) => entries.withdraw(trial.user, edit db, id, seen))
}

pub fn saving_a_note(
  trial: Trial,
  id: Text,
  editor_id: Text,
  watched: List<Clip>,
  change: Edit<Prose>,
) -> Proof fails nothing {
  claim result

  trial.tells_nothing((db, _) => notes.save(trial.user, edit db, id, editor_id, watched, change))
}
