// Who may see and do what. Queries and mutations get their rows from these functions, and don't
// test the user themselves.
import calls
import server/backend { User }
import server/private_rows
import ../share/cut { Clip }
import ./state { Contest, State }

// ## Contests

// A draft is its mentor's alone. Once it's open, everyone who is signed in may see it.
fn may_see(user: User, saved: Contest) -> Bool {
  saved.stage != :draft or saved.mentor_id == user.id
}

// The contests that the user may see, with their ids.
pub fn contests(db: State, user: User) -> List<(Text, Contest)> {
  db.contests.all().to_list().filter(((_, saved)) => may_see(user, saved))
}

pub fn contest(db: State, user: User, id: Str) -> Contest {
  if db.contests.get(id) is some(saved) and may_see(user, saved) { return saved }
  fail calls.not_found("There's no such contest. It may have been deleted.")
}

pub fn is_mentor_of(user: User, saved: Contest) -> Bool { saved.mentor_id == user.id }

pub fn own_contest(db: State, user: User, id: Str) -> Contest {
  saved = contest(db, user, id)
  if not is_mentor_of(user, saved) {
    fail calls.forbidden("Only this contest's mentor can do that.")
  }

  saved
}

pub fn own_draft(db: State, user: User, id: Str) -> Contest {
  saved = own_contest(db, user, id)
  if saved.stage != :draft {
    fail calls.invalid("This contest has been opened, so its footage and assignment are fixed.")
  }

  saved
}

// Returns why the user may not work on a cut for this contest, or none if they may.
pub fn entry_refusal(user: User, saved: Contest) -> Str? {
  claim (result is none) == (saved.stage == :open and saved.mentor_id != user.id)

  if is_mentor_of(user, saved) { return "You set this contest, so you can't enter it." }
  if saved.stage != :open { return "This contest has closed, so its cuts can't change." }
  none
}

pub fn contest_to_enter(db: State, user: User, id: Str) -> Contest {
  saved = contest(db, user, id)
  if entry_refusal(user, saved) is some(why) { fail calls.forbidden(why) }
  saved
}

// ## Private rows
// main.stet lists these functions as the only ones that can look inside a private row.

pub fn own_bench(db: State, user: User, id: Str) -> List<Clip> {
  claim if not result.is_empty() { db.benches.row((id, user.id))?.owner == user.id }

  stored = db.benches.get((id, user.id)) else return []
  stored.read(private_rows.read_as(user.id))?.clips else []
}
