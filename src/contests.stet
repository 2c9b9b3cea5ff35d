// Listing contests, and taking one from a draft to its close.
import server/backend { Staff, Tx, User }
import ../share/brief { Brief, Story }
import ./access
import ./account
import ./state { Contest, State }

pub type Stage = state.Stage

pub data ListedContest { key id: Text, story: Story, mentor: Text, stage: Stage, since: Moment }

// Gives the contest that was most recently drafted, opened or closed first.
export query list(user: User, db: State) -> List<ListedContest> {
  listed = access.contests(db, user).map(((id, saved)) => ListedContest {
    id,
    story: saved.brief.story,
    mentor: account.name_of(db, saved.mentor_id),
    stage: saved.stage,
    since: saved.since,
  })

  listed.sorted_by(contest => contest.since).reversed()
}

export mutation create(_: Staff, edit db: State, edit tx: Tx, story: Story) -> Text {
  id = tx.new_id()
  db.contests.insert(id, Contest { mentor_id: tx.user_id, brief: Brief { story }, since: tx.now })
  id
}
