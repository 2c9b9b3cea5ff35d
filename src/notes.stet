// A mentor's note to an editor, which only the two of them can read.
import calls { Edit }
import server/backend { User }
import server/private_rows { Private }
import ../share/cut { Clip, fits }
import ../share/footage { Prose }
import ./access
import ./state { Note, State }

// `is_outdated` says that the cut has been replaced or withdrawn since the note was written.
pub data ShownNote { text: Prose = "", is_outdated: Bool = false }

// The text is empty if there's no note, or the user may not read it.
export query about(user: User, db: State, id: Text, editor_id: Text) -> ShownNote {
  _ = access.contest(db, user, id)
  shown(db, user, id, editor_id)
}

export query mine(user: User, db: State, id: Text) -> ShownNote {
  _ = access.contest(db, user, id)
  shown(db, user, id, user.id)
}

fn shown(db: State, user: User, id: Str, editor_id: Str) -> ShownNote {
  note = access.note(db, user, id, editor_id) else return ShownNote {}
  is_outdated = access.entry(db, user, id, editor_id)?.clips != note.about
  ShownNote { text: note.text, is_outdated }
}

// `watched` is the cut that was on the mentor's screen as they began to write, which the editor may
// since have replaced. A blank text removes the note, and the same text changes nothing.
export mutation save(
  user: User,
  edit db: State,
  id: Text,
  editor_id: Text,
  watched: List<Clip>,
  change: Edit<Prose>,
) -> Prose {
  // Nothing of the note gets into a table that a rival can read.
  claim identical(db, State { ..old db, notes: db.notes })

  // The reply has the words that were typed, unless those were blank.
  claim if succeeds {
    typed = change.over(shown(old db, user, id, editor_id).text)
    result == typed or (typed.is_blank() and result.is_empty())
  }

  // New words are saved with the cut that they were begun on. Old words are never passed off as
  // being about another.
  claim if succeeds and not result.is_empty() {
    if access.note(old db, user, id, editor_id)?.text == result {
      identical(db, old db)
    } else {
      db.notes.row((id, editor_id)) is some(row)
        and identical(row, Private(editor_id, Note { text: result, about: watched }))
    }
  }

  contest = access.own_contest(db, user, id)
  if not db.entries.has((id, editor_id)) { fail calls.not_found("That cut has been withdrawn.") }
  if not fits(contest.brief, watched) { fail calls.invalid("That isn't a cut of this footage.") }

  saved = shown(db, user, id, editor_id).text
  text = change.over(saved)
  if text == saved { return text }
  if text.is_blank() {
    db.notes.remove((id, editor_id))
    return ""
  }

  db.notes.put((id, editor_id), Private(editor_id, Note { text, about: watched }))
  text
}
