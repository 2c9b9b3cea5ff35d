// Who may see and do what. Queries and mutations get their rows from these functions, and don't
// test the user themselves.
import calls
import server/backend { User }
import server/members { Members }
import server/private_rows { Private }
import ../share/cut { Clip }
import ./roles { Role }
import ./state { Bench, Contest, Entry, Note, State }

// ## Contests

// A draft is its mentor's alone. Once it's open, everyone who is signed in may see it.
fn may_see(user: User, saved: Contest) -> Bool {
  saved.stage != :draft or saved.mentor_id == user.id
}

// The contests that the user may see, with their ids.
pub fn contests(db: State, user: User) -> List<(Text, Contest)> {
  // The list has nobody else's draft, and every other contest, each once.
  claim identical(
    result,
    db.contests.entries().filter(((_, held)) => held.stage != :draft or held.mentor_id == user.id),
  )

  db.contests.all().to_list().filter(((_, saved)) => may_see(user, saved))
}

pub fn contest(db: State, user: User, id: Str) -> Contest {
  // Nobody but its mentor gets a draft, and everyone gets any other contest.
  claim succeeds
    == (db.contests.row(id) is some(held) and (held.stage != :draft or held.mentor_id == user.id))
  claim if succeeds { db.contests.row(id) == result }

  if db.contests.get(id) is some(saved) and may_see(user, saved) { return saved }
  fail calls.not_found("There's no such contest. It may have been deleted.")
}

pub fn is_mentor_of(user: User, saved: Contest) -> Bool { saved.mentor_id == user.id }

pub fn own_contest(db: State, user: User, id: Str) -> Contest {
  claim succeeds == (db.contests.row(id)?.mentor_id == user.id)
  claim if succeeds { db.contests.row(id) == result }

  saved = contest(db, user, id)
  if not is_mentor_of(user, saved) {
    fail calls.forbidden("Only this contest's mentor can do that.")
  }

  saved
}

pub fn own_draft(db: State, user: User, id: Str) -> Contest {
  claim succeeds
    == (db.contests.row(id) is some(held) and held.mentor_id == user.id and held.stage == :draft)
  claim if succeeds { db.contests.row(id) == result }

  saved = own_contest(db, user, id)
  if saved.stage != :draft {
    fail calls.invalid("This contest has been opened, so its footage and assignment are fixed.")
  }

  saved
}

// Returns why the user may not work on a cut for this contest, or none if they may.
pub fn entry_refusal(user: User, saved: Contest) -> Str? {
  claim (result is none) == (saved.stage == :open and saved.mentor_id != user.id)

  if is_mentor_of(user, saved) { return "You set this contest, so you can't enter it." }
  if saved.stage != :open { return "This contest has closed, so its cuts can't change." }
  none
}

pub fn contest_to_enter(db: State, user: User, id: Str) -> Contest {
  claim succeeds
    == (db.contests.row(id) is some(held) and held.mentor_id != user.id and held.stage == :open)
  claim if succeeds { db.contests.row(id) == result }

  saved = contest(db, user, id)
  if entry_refusal(user, saved) is some(why) { fail calls.forbidden(why) }
  saved
}

pub fn may_watch_all(user: User, saved: Contest) -> Bool {
  saved.stage == :closed or is_mentor_of(user, saved)
}

// Every cut in a contest, by its editor's id.
pub fn all_entries(db: State, user: User, id: Str) -> List<(Text, Entry)> {
  claim succeeds
    == (db.contests.row(id) is some(held) and (held.stage == :closed or held.mentor_id == user.id))

  // Nobody's cut is left out of the results, and no other contest's gets in.
  claim if succeeds {
    every editor_id: Text {
      result.any(row => row.0 == editor_id) == (db.entries.row((id, editor_id)) is not none)
    }
  }

  claim if succeeds { result.all_distinct(row => row.0) }

  // Each is the cut that's saved, in the order of the keys. privacy.stet rests on this.
  claim if succeeds {
    keys = db.entries.keys_in(:under(id))
    result.size == keys.size and every i, (editor_id, found) in result {
      editor_id == keys[i].1 and is_saved(db, id, editor_id, found)
    }
  }

  if not may_watch_all(user, contest(db, user, id)) {
    fail calls.forbidden("Cuts stay private until the mentor closes the contest.")
  }

  db.entries.keys_in(:under(id)).map(((_, editor_id)) => {
    (editor_id, entry(db, user, id, editor_id) else panic("this user may watch every cut"))
  })
}

// The email address of each editor who has a cut in a contest, by their id. It's empty for anyone
// who may not see those.
pub fn addresses(db: State, accounts: Members, user: User, id: Str) -> List<(Text, Text)> {
  // Only the contest's own mentor gets any, and only while they're a mentor or an admin.
  spec may_see_them = db.contests.row(id)?.mentor_id == user.id and user.role >= Role.mentor.rank()
  claim may_see_them or result.is_empty()

  // They get one for each cut, and it's that editor's own. Work in progress adds nobody.
  claim if may_see_them {
    keys = db.entries.keys_in(:under(id))
    result.size == keys.size and every i, (editor_id, address) in result {
      editor_id == keys[i].1 and accounts.get(editor_id)?.name == address
    }
  }

  if user.role < Role.mentor.rank() or db.contests.get(id)?.mentor_id != user.id { return [] }
  db.entries.keys_in(:under(id)).map(((_, editor_id)) => {
    account = accounts.get(editor_id) else panic("only someone who never signed in can be deleted")
    (editor_id, account.name)
  })
}

pub spec fn is_saved(db: State, id: Str, editor_id: Str, cut: Entry) -> Bool {
  db.entries.row((id, editor_id)) is some(row) and identical(row, Private(row.owner, cut))
}

// ## Private rows
// main.stet lists these functions as the only ones that can look inside a private row.

pub fn own_work(db: State, user: User, id: Str) -> List<Clip> {
  claim if not result.is_empty() { db.benches.row((id, user.id))?.owner == user.id }

  // An editor always gets back the work that was saved.
  claim if db.benches.row((id, user.id)) is some(row) and row.owner == user.id {
    identical(row, Private(user.id, Bench { clips: result }))
  }

  stored = db.benches.get((id, user.id)) else return []
  stored.read(private_rows.read_as(user.id))?.clips else []
}

// Returns none if there's no such cut, or the user may not see it.
pub fn entry(db: State, user: User, id: Str, editor_id: Str) -> Entry? {
  // No rival sees a cut before the close. Its editor and the mentor always do, and then everyone.
  claim (result is not none)
    == (db.contests.row(id) is some(held)
      and db.entries.row((id, editor_id)) is some(row)
      and (user.id == row.owner or user.id == held.mentor_id or held.stage == :closed))
  claim if result is some(found) { is_saved(db, id, editor_id, found) }

  may_watch = try db.contests.read(id, saved => may_watch_all(user, saved))
  stored = try db.entries.get((id, editor_id))
  if stored.owner != user.id and not may_watch { return none }
  stored.read(private_rows.read_as(stored.owner))
}

pub fn note(db: State, user: User, id: Str, editor_id: Str) -> Note? {
  // Its editor and the mentor get a note, and nobody else does, even after the close.
  claim (result is not none)
    == (db.contests.row(id) is some(held)
      and db.notes.row((id, editor_id)) is some(row)
      and (user.id == row.owner or user.id == held.mentor_id))

  saved = try db.contests.get(id)
  stored = try db.notes.get((id, editor_id))
  if stored.owner != user.id and not is_mentor_of(user, saved) { return none }
  stored.read(private_rows.read_as(stored.owner))
}
