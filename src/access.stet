// Who may see and do what. Queries and mutations get their rows from these functions, and don't
// test the user themselves.
import calls
import server/backend { User }
import ./state { Contest, State }

// A draft is its mentor's alone. Once it's open, everyone who is signed in may see it.
fn may_see(user: User, saved: Contest) -> Bool {
  saved.stage != :draft or saved.mentor_id == user.id
}

// The contests that the user may see, with their ids.
pub fn contests(db: State, user: User) -> List<(Text, Contest)> {
  db.contests.all().to_list().filter(((_, saved)) => may_see(user, saved))
}

pub fn contest(db: State, user: User, id: Str) -> Contest {
  if db.contests.get(id) is some(saved) and may_see(user, saved) { return saved }
  fail calls.not_found("There's no such contest. It may have been deleted.")
}

pub fn is_mentor_of(user: User, saved: Contest) -> Bool { saved.mentor_id == user.id }

pub fn own_contest(db: State, user: User, id: Str) -> Contest {
  saved = contest(db, user, id)
  if not is_mentor_of(user, saved) {
    fail calls.forbidden("Only this contest's mentor can do that.")
  }

  saved
}

pub fn own_draft(db: State, user: User, id: Str) -> Contest {
  saved = own_contest(db, user, id)
  if saved.stage != :draft {
    fail calls.invalid("This contest has been opened, so its footage and assignment are fixed.")
  }

  saved
}
