// The best that anyone has done on a contest's exercise, for its editors to measure their work by.
import server/backend { User }
import ../share/brief { Brief }
import ../share/footage { Title }
import ./access
import ./account
import ./state { EditorKey, Entry, State }

pub data Record { score: Int, title: Title, editor: Text }

// The cut under this key, if it's in a closed contest on the brief's exercise.
pub spec fn contender(db: State, user: User, brief: Brief, key: EditorKey) -> Entry? {
  held = try db.contests.row(key.0)
  if held.stage != :closed or not held.brief.is_same_exercise(brief) { return none }
  access.entry(db, user, key.0, key.1)
}

export query to_beat(user: User, db: State, id: Text) -> Record? {
  // Whoever may see a contest gets an answer.
  claim succeeds
    == (db.contests.row(id) is some(held) and (held.stage != :draft or held.mentor_id == user.id))

  // There's a record unless the contest has closed, or no cut could be one.
  claim if succeeds and db.contests.row(id) is some(own) {
    (result is none)
      == (own.stage == :closed
        or every key: EditorKey { contender(db, user, own.brief, key) is none })
  }

  // It's a real cut's score, title and editor. No other beats that cut, or tied with it earlier.
  claim if succeeds and db.contests.row(id) is some(own) and result is some(record) {
    any key: EditorKey {
      contender(db, user, own.brief, key) is some(best)
        and record.score == best.score
        and record.title == best.title
        and record.editor == (db.names.row(key.1) else "")
        and every other_key: EditorKey {
          if contender(db, user, own.brief, other_key) is some(other) {
            other.score < best.score
              or (other.score == best.score and other.handed_in >= best.handed_in)
          }
        }
    }
  }

  contest = access.contest(db, user, id)
  if contest.stage == :closed { return none }

  ((_, editor_id), best) = try best_cut(db, user, contest.brief)
  Record { score: best.score, title: best.title, editor: account.name_of(db, editor_id) }
}

// A cut in an open contest doesn't count, or a second contest would give it away.
pub fn best_cut(db: State, user: User, brief: Brief) -> (EditorKey, Entry)? {
  // Only one cut can meet these. privacy.stet rests on that.
  claim if result is some((key, best)) { identical(contender(db, user, brief, key), some(best)) }
  claim every other_key: EditorKey {
    if contender(db, user, brief, other_key) is some(other) {
      result is some((key, best)) and rank(key, best) <= rank(other_key, other)
    }
  }

  cuts = keys_of_closed_cuts(db, brief)
    .filter_map(key => access.entry(db, user, key.0, key.1).map(entry => (key, entry)))
  prove every (key, entry) in cuts { identical(contender(db, user, brief, key), some(entry)) }
  prove every key: EditorKey {
    contender(db, user, brief, key) is none or cuts.any(it => it.0 == key)
  }

  cuts.min_by(((key, entry)) => rank(key, entry))
}

// The key settles a tie between cuts that were handed in at the very same moment.
fn rank(key: EditorKey, entry: Entry) -> (Int, Moment, EditorKey) {
  (-entry.score, entry.handed_in, key)
}

// The keys of all the cuts in closed contests on the brief's exercise.
fn keys_of_closed_cuts(db: State, brief: Brief) -> List<EditorKey> {
  claim every key in result { is_closed_on_exercise(db, key.0, brief) }
  claim every key: EditorKey {
    if is_closed_on_exercise(db, key.0, brief) and db.entries.row(key) is not none {
      result.has(key)
    }
  }

  ids = db.contests.keys_in(:all)
  var keys = List<EditorKey>()
  for done, id in ids {
    invariant every key in keys { is_closed_on_exercise(db, key.0, brief) }
    invariant every key: EditorKey {
      if ids[..done].has(key.0)
          and is_closed_on_exercise(db, key.0, brief)
          and db.entries.row(key) is not none {
        keys.has(key)
      }
    }

    if is_closed_on_exercise(db, id, brief) { keys.append(db.entries.keys_in(:under(id))) }
  }

  keys
}

fn is_closed_on_exercise(db: State, id: Str, brief: Brief) -> Bool {
  claim result
    == (db.contests.row(id) is some(it)
      and it.stage == :closed
      and it.brief.is_same_exercise(brief))

  db.contests.read(id, it => it.stage == :closed and it.brief.is_same_exercise(brief)) == true
}
