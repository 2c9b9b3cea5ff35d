// A mentor's changes to the brief of a draft.
import calls { Edit, Seen }
import server/backend { User }
import ../share/assignment { Assignment }
import ../share/brief { Shots, Story }
import ../share/footage { Shot }
import ./access
import ./review
import ./state { Contest, State }

fn save(edit db: State, id: Str, take draft: Contest) {
  if review.mistake(draft.brief) is some(why) { fail calls.invalid(why) }
  db.contests.put(id, draft)
}

export mutation save_story(user: User, edit db: State, id: Text, change: Edit<Story>) -> Story {
  var draft = access.own_draft(db, user, id)
  story = change.over(draft.brief.story)
  draft.brief.story = story
  save(edit db, id, draft)
  story
}

export mutation save_assignment(
  user: User,
  edit db: State,
  id: Text,
  change: Edit<Assignment>,
) -> Assignment {
  var draft = access.own_draft(db, user, id)
  assignment = change.over(draft.brief.assignment)
  draft.brief.assignment = assignment
  save(edit db, id, draft)
  assignment
}

export mutation add_shot(user: User, edit db: State, id: Text, shot: Shot) {
  var draft = access.own_draft(db, user, id)
  number = (draft.brief.shots.map(it => it.id).max() else 0) + 1
  draft.brief.shots = Shots.of(draft.brief.shots + [Shot { ..shot, id: number }])
    else fail calls.invalid("A contest can have up to 30 shots.")
  save(edit db, id, draft)
}

export mutation save_shot(
  user: User,
  edit db: State,
  id: Text,
  shot_id: Int,
  change: Edit<Shot>,
) -> Shot {
  var draft = access.own_draft(db, user, id)
  position = position_of(draft, shot_id)
  shot = Shot { ..change.over(draft.brief.shots[position]), id: shot_id }
  draft.brief.shots[position] = shot
  save(edit db, id, draft)
  shot
}

export mutation remove_shot(user: User, edit db: State, id: Text, seen: Seen<Shot>) {
  var draft = access.own_draft(db, user, id)
  position = position_of(draft, seen.value.id)
  seen.check_unchanged(draft.brief.shots[position])
  _ = draft.brief.shots.remove(position)
  save(edit db, id, draft)
}

fn position_of(draft: Contest, shot_id: Int) -> Size {
  draft.brief.shots.find_where(shot => shot.id == shot_id)
    else fail calls.not_found("That shot has been removed.")
}
