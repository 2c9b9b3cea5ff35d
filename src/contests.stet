// Listing contests, and taking one from a draft to its close.
import calls { Seen }
import server/backend { Staff, Tx, User }
import ../share/assignment { for_new_drafts }
import ../share/brief { Brief, Story }
import ./access
import ./account
import ./review
import ./sample
import ./state { Contest, State }

pub type Stage = state.Stage

pub data ListedContest {
  key id: Text,
  story: Story,
  mentor: Text,
  stage: Stage,
  since: Moment,
  shot_count: Int,
  cut_count: Int,
  my_score: Int?,
  has_started: Bool,
}

// Gives the contest that was most recently drafted, opened or closed first.
export query list(user: User, db: State) -> List<ListedContest> {
  // Every contest is listed once, apart from other people's drafts.
  spec visible =
    db.contests.entries().filter(((_, held)) => held.stage != :draft or held.mentor_id == user.id)
  claim succeeds
    and result.size == visible.size
    and every (id, _) in visible { result.any(it => it.id == id) }

  listed = access.contests(db, user).map(((id, saved)) => ListedContest {
    id,
    story: saved.brief.story,
    mentor: account.name_of(db, saved.mentor_id),
    stage: saved.stage,
    since: saved.since,
    shot_count: saved.brief.shots.size,
    cut_count: db.entries.count_under(id),
    my_score: access.entry(db, user, id, user.id)?.score,
    has_started: not access.own_work(db, user, id).is_empty(),
  })

  listed.sorted_by(contest => contest.since).reversed()
}

// `has_started` says that the user has clips saved there. `still_needed` lists what keeps a draft
// from opening.
pub data ShownContest {
  id: Text,
  brief: Brief,
  mentor: Text,
  stage: Stage,
  is_mine: Bool,
  may_enter: Bool,
  may_watch: Bool,
  has_started: Bool,
  cut_count: Int,
  still_needed: List<Text>,
}

export query one(user: User, db: State, id: Text) -> ShownContest {
  saved = access.contest(db, user, id)
  ShownContest {
    id,
    brief: saved.brief,
    mentor: account.name_of(db, saved.mentor_id),
    stage: saved.stage,
    is_mine: access.is_mentor_of(user, saved),
    may_enter: access.entry_refusal(user, saved) is none,
    may_watch: access.may_watch_all(user, saved),
    has_started: not access.own_work(db, user, id).is_empty(),
    cut_count: db.entries.count_under(id),
    still_needed: review.still_needed(saved.brief),
  }
}

export mutation create(_: Staff, edit db: State, edit tx: Tx, story: Story) -> Text {
  add_draft(edit db, edit tx, Brief { story, assignment: for_new_drafts })
}

export mutation load_sample(_: Staff, edit db: State, edit tx: Tx) -> Text {
  add_draft(edit db, edit tx, sample.brief())
}

// Copies a brief into a new draft, so that the same footage can be given a different assignment.
export mutation reuse(staff: Staff, edit db: State, edit tx: Tx, id: Text) -> Text {
  add_draft(edit db, edit tx, access.contest(db, User.of_staff(staff), id).brief)
}

fn add_draft(edit db: State, edit tx: Tx, take brief: Brief) -> Text {
  if review.mistake(brief) is some(why) { fail calls.invalid(why) }
  id = tx.new_id()
  db.contests.insert(id, Contest { mentor_id: tx.user_id, brief, since: tx.now })
  id
}

// Opening can't be undone, so it's refused if the brief isn't the one that the mentor was shown.
export mutation open(user: User, edit db: State, edit tx: Tx, id: Text, seen: Seen<Brief>) {
  saved = access.own_draft(db, user, id)
  seen.check_unchanged(saved.brief)
  if review.still_needed(saved.brief).first() is some(step) { fail calls.invalid(step) }
  db.contests.put(id, Contest { ..saved, stage: :open, since: tx.now })
}

export mutation close(user: User, edit db: State, edit tx: Tx, id: Text) {
  // The rules would hold if nobody could close a contest, so this claims that its mentor can.
  claim succeeds
    == ((old db).contests.row(id) is some(held)
      and held.stage == :open
      and held.mentor_id == user.id)
  claim if succeeds { db.contests.row(id)?.stage == :closed }

  saved = access.own_contest(db, user, id)
  match saved.stage {
    :draft => fail calls.invalid("This contest hasn't been opened yet.")
    :open => db.contests.put(id, Contest { ..saved, stage: :closed, since: tx.now })
    :closed => fail calls.invalid("This contest has already closed.")
  }
}

export mutation delete(user: User, edit db: State, id: Text, seen: Seen<Brief>) {
  seen.check_unchanged(access.own_draft(db, user, id).brief)
  db.contests.remove(id)
}
