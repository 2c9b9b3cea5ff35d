// The best that anyone has done on a contest's exercise, for its editors to measure their work by.
import server/backend { User }
import ../share/brief { Brief }
import ../share/footage { Title }
import ./access
import ./account
import ./state { EditorKey, Entry, State }

pub data Record { score: Int, title: Title, editor: Text }

// The cut under this key, if it's in another contest on the same exercise, which has closed.
pub spec fn contender(db: State, user: User, id: Str, key: EditorKey) -> Entry? {
  (own, other) = (try db.contests.row(id), try db.contests.row(key.0))
  if key.0 == id or other.stage != :closed or not other.brief.is_same_exercise(own.brief) {
    return none
  }

  access.entry(db, user, key.0, key.1)
}

export query to_beat(user: User, db: State, id: Text) -> Record? {
  // Whoever may see a contest gets an answer.
  claim succeeds
    == (db.contests.row(id) is some(held) and (held.stage != :draft or held.mentor_id == user.id))

  // There's a record unless the contest has closed, or no cut could be one.
  claim if succeeds {
    (result is none)
      == (db.contests.row(id)?.stage == :closed
        or every key: EditorKey { contender(db, user, id, key) is none })
  }

  // Showing it to a class gives nothing away, since it's from a contest that has closed.
  claim if succeeds and result is some(record) {
    any key: EditorKey {
      db.contests.row(key.0)?.stage == :closed
        and access.entry(db, user, key.0, key.1) is some(cut)
        and record
          == Record { score: cut.score, title: cut.title, editor: db.names.row(key.1) else "" }
    }
  }

  // It's a real cut's score, title and editor. No other beats that cut, or tied with it earlier.
  claim if succeeds and result is some(record) {
    any key: EditorKey {
      contender(db, user, id, key) is some(best)
        and record.score == best.score
        and record.title == best.title
        and record.editor == (db.names.row(key.1) else "")
        and every other_key: EditorKey {
          if contender(db, user, id, other_key) is some(other) {
            other.score < best.score
              or (other.score == best.score and other.handed_in >= best.handed_in)
          }
        }
    }
  }

  contest = access.contest(db, user, id)
  if contest.stage == :closed { return none }

  ((_, editor_id), best) = try best_cut(db, user, id, contest.brief)
  Record { score: best.score, title: best.title, editor: account.name_of(db, editor_id) }
}

// A cut in an open contest doesn't count, or a second contest would give it away.
pub fn best_cut(db: State, user: User, id: Str, brief: Brief) -> (EditorKey, Entry)? {
  proved require db.contests.row(id) is some(held) and identical(held.brief, brief)

  // Only one cut can meet these. privacy.stet rests on that.
  claim if result is some((key, best)) { identical(contender(db, user, id, key), some(best)) }
  claim every other_key: EditorKey {
    if contender(db, user, id, other_key) is some(other) {
      result is some((key, best)) and rank(key, best) <= rank(other_key, other)
    }
  }

  cuts = keys_elsewhere(db, id, brief)
    .filter_map(key => access.entry(db, user, key.0, key.1).map(entry => (key, entry)))
  prove every (key, entry) in cuts { identical(contender(db, user, id, key), some(entry)) }
  prove every key: EditorKey {
    contender(db, user, id, key) is none or cuts.any(it => it.0 == key)
  }

  cuts.min_by(((key, entry)) => rank(key, entry))
}

// The key settles a tie between cuts that were handed in at the very same moment.
fn rank(key: EditorKey, entry: Entry) -> (Int, Moment, EditorKey) {
  (-entry.score, entry.handed_in, key)
}

// The keys of all the cuts in other closed contests on the same exercise.
fn keys_elsewhere(db: State, id: Str, brief: Brief) -> List<EditorKey> {
  claim every key in result { key.0 != id and has_run(db, key.0, brief) }
  claim every key: EditorKey {
    if key.0 != id and has_run(db, key.0, brief) and db.entries.row(key) is not none {
      result.has(key)
    }
  }

  ids = db.contests.keys_in(:all)
  var keys = List<EditorKey>()
  for done, other_id in ids {
    invariant every key in keys { key.0 != id and has_run(db, key.0, brief) }
    invariant every key: EditorKey {
      if ids[..done].has(key.0)
          and key.0 != id
          and has_run(db, key.0, brief)
          and db.entries.row(key) is not none {
        keys.has(key)
      }
    }

    if other_id != id and has_run(db, other_id, brief) {
      keys.append(db.entries.keys_in(:under(other_id)))
    }
  }

  keys
}

// Whether this contest was on the brief's exercise, and has closed.
fn has_run(db: State, id: Str, brief: Brief) -> Bool {
  claim result
    == (db.contests.row(id) is some(it)
      and it.stage == :closed
      and it.brief.is_same_exercise(brief))

  db.contests.read(id, it => it.stage == :closed and it.brief.is_same_exercise(brief)) == true
}
