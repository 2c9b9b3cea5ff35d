// Who may see and do what. Queries and mutations get their rows from these functions, and don't
// test the user themselves.
import server/backend { User }
import ./state { Contest, State }

// A draft is its mentor's alone. Once it's open, everyone who is signed in may see it.
fn may_see(user: User, saved: Contest) -> Bool {
  saved.stage != :draft or saved.mentor_id == user.id
}

// The contests that the user may see, with their ids.
pub fn contests(db: State, user: User) -> List<(Text, Contest)> {
  db.contests.all().to_list().filter(((_, saved)) => may_see(user, saved))
}
