// Proves that no reply depends on a secret that its caller may not know, whether through a count,
// an order or a refusal. Nothing calls this code.
import server/backend { User }
import server/private_rows { Private }
import ../share/cut { Clip }
import ./access
import ./bench
import ./contests { ListedContest, ShownContest }
import ./entries { Film, Standing }
import ./notes { ShownNote }
import ./state { Bench, Contest, EditorKey, Entry, Note, State }

// A row that might have been different. All but a cut might also not have been there, since
// everyone may know how many cuts a contest has.
pub type Secret =
  | cut(EditorKey, Entry)
  | work(EditorKey, Bench?)
  | note(EditorKey, Note?)
  | draft(id: Text, Contest?)

// These are the rules in NOTES.md. They don't call access.stet, or a slip there would change both.
fn Secret.is_kept_from(self, user: User, db: State) -> Bool {
  match self {
    :cut((id, editor_id), _) => db.contests.get(id) is some(contest)
      and contest.stage != :closed
      and db.entries.get((id, editor_id))?.owner == editor_id
      and user.id != editor_id
      and user.id != contest.mentor_id
    :work((_, editor_id), _) => user.id != editor_id
    :note((id, editor_id), _) => (db.notes.get((id, editor_id))?.owner else editor_id) == editor_id
      and user.id != editor_id
      and db.contests.get(id)?.mentor_id != user.id
    :draft(id, other) => is_hidden_draft(db.contests.get(id), user) and is_hidden_draft(other, user)
  }
}

fn is_hidden_draft(row: Contest?, user: User) -> Bool {
  contest = row else return true
  contest.stage == :draft and contest.mentor_id != user.id
}

fn Secret.save(self, edit db: State) {
  match self {
    :cut(key, entry) => db.entries.put(key, Private(key.1, entry))
    :work(key, some(work)) => db.benches.put(key, Private(key.1, work))
    :work(key, none) => db.benches.remove(key)
    :note(key, some(note)) => db.notes.put(key, Private(key.1, note))
    :note(key, none) => db.notes.remove(key)
    :draft(id, some(draft)) => db.contests.put(id, draft)
    :draft(id, none) => db.contests.remove(id)
  }
}

// The proofs say `fails nothing`, so that each refusal has to be caught and compared too.
type Outcome<T, E> = replied(T) | refused(E)

fn outcome<T, E>(call: fn() -> T fails E) -> Outcome<T, E> {
  :replied(call() catch refusal { return :refused(refusal) })
}

// ## Queries

// Every query that looks up rows by their keys, with its arguments. Add a case for each new one. A
// query that walks a table needs a proof of its own, as the list and the standings have.
pub type Lookup =
  | contest(id: Text)
  | work(id: Text)
  | my_cut(id: Text)
  | my_note(id: Text)
  | note(id: Text, editor_id: Text)

type Answer = contest(ShownContest) | work(List<Clip>) | cut(Film?) | note(ShownNote)

fn Lookup.ask(self, user: User, db: State) -> Answer {
  match self {
    :contest(id) => :contest(contests.one(user, db, id))
    :work(id) => :work(bench.clips(user, db, id))
    :my_cut(id) => :cut(entries.mine(user, db, id))
    :my_note(id) => :note(notes.mine(user, db, id))
    :note(id, editor_id) => :note(notes.about(user, db, id, editor_id))
  }
}

pub fn no_lookup_tells(
  edit db: State,
  user: User,
  secret: Secret,
  lookup: Lookup,
) -> ProofOnly<Bool> fails nothing {
  claim result

  if not secret.is_kept_from(user, db) { return proof_only(true) }
  before = outcome(() => lookup.ask(user, db))
  secret.save(edit db)
  after = outcome(() => lookup.ask(user, db))
  proof_only(identical(before, after))
}

pub fn no_list_tells(edit db: State, user: User, secret: Secret) -> ProofOnly<Bool> fails nothing {
  claim result

  if not secret.is_kept_from(user, db) { return proof_only(true) }
  spec was = db
  listed = access.contests(db, user)
  before = outcome(() => contests.list(user, db))
  secret.save(edit db)

  // The same contests are listed, and each has as many cuts.
  relisted = access.contests(db, user)
  prove identical(listed, relisted)
  if secret is :draft(id, _) {
    prove every (listed_id, _) in listed { listed_id != id }
  }

  prove every (id, _) in listed {
    identical(was.contests.row(id), db.contests.row(id))
      and was.entries.count_in(:under(id)) == db.entries.count_in(:under(id))
  }

  after = outcome(() => contests.list(user, db))
  proof_only(identical(before, after))
}

pub fn no_standings_tell(edit db: State, user: User, secret: Secret, id: Text) -> ProofOnly<Bool>
    fails nothing {
  claim result

  if not secret.is_kept_from(user, db) { return proof_only(true) }
  before = outcome(() => entries.standings(user, db, id))
  keys = db.entries.keys_in(:under(id))
  cuts = access.all_entries(db, user, id) catch _ { [] }
  secret.save(edit db)

  // The walk finds the same keys in the same order, and so the same cuts.
  new_keys = db.entries.keys_in(:under(id))
  new_cuts = access.all_entries(db, user, id) catch _ { [] }
  prove every key in keys { new_keys.has(key) }
  prove every key in new_keys { keys.has(key) }
  proof same_members_sorted(keys, new_keys, (a, b) => a < b)
  prove identical(cuts, new_cuts)

  after = outcome(() => entries.standings(user, db, id))
  prove identical(before, after) by { cases secret }
  proof_only(identical(before, after))
}
