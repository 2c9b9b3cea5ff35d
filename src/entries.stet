// The cuts that editors hand in, and how they rank.
import calls { Seen }
import server/backend { Tx, User }
import server/private_rows { Private }
import ../share/brief { Brief }
import ../share/cut { Clip, fits, running_time }
import ../share/cutting_rules
import ../share/footage { Title }
import ../share/scoring { Percent }
import ./access
import ./account
import ./state { database, Entry, State }

// An Entry as it's sent to the page. Apart from prose, `film` always means one of these, and what
// the viewer makes of its clips is a Screening.
pub data Film { title: Title, clips: List<Clip>, score: Int, handed_in: Moment }

fn Film.new(entry: Entry) -> Film {
  Film { title: entry.title, clips: entry.clips, score: entry.score, handed_in: entry.handed_in }
}

fn own_film(db: State, user: User, id: Str) -> Film? {
  access.entry(db, user, id, user.id).map(entry => Film(entry))
}

export query mine(user: User, db: State, id: Text) -> Film? {
  _ = access.contest(db, user, id)
  own_film(db, user, id)
}

// This takes the clips that the editor is looking at, and not their saved work, which another tab
// may have changed. `replacing` keeps a late call from undoing a newer one.
export mutation hand_in(
  user: User,
  edit db: State,
  edit tx: Tx,
  id: Text,
  replacing: Seen<Film?>,
  clips: List<Clip>,
  title: Title,
) {
  // The cut that's saved is the one that was sent.
  claim if succeeds {
    any score: Percent {
      access.is_saved(db, id, user.id, Entry { title, clips, score, handed_in: tx.now })
    }
  }

  // Nothing of it gets into a table that a rival can read.
  claim identical(db, State { ..old db, entries: db.entries })

  brief = access.contest_to_enter(db, user, id).brief
  replacing.check_unchanged(own_film(db, user, id))
  check_cut(brief, clips)
  entry = Entry { title, clips, score: scoring.score(brief, clips), handed_in: tx.now }
  db.entries.put((id, user.id), Private(user.id, entry))
}

fn check_cut(brief: Brief, clips: [Clip]) {
  // The rules would hold if every cut were refused, so this claims just when one is accepted.
  claim succeeds
    == (fits(brief, clips)
      and brief.assignment.shortest <= running_time(clips) <= brief.assignment.longest
      and cutting_rules.are_kept(brief, clips))

  if not fits(brief, clips) { fail calls.invalid(cut.what_fits(brief)) }
  if cutting_rules.objection(brief, clips) is some(why) { fail calls.invalid(why) }
}

export mutation withdraw(user: User, edit db: State, id: Text, seen: Seen<Film?>) {
  claim if succeeds { db.entries.row((id, user.id)) is none }

  _ = access.contest_to_enter(db, user, id)
  seen.check_unchanged(own_film(db, user, id))
  db.entries.remove((id, user.id))
}

pub data Standing { key editor_id: Text, editor: Text, is_mine: Bool, place: Int, film: Film }

// Gives the best cut first. Equal scores share a place, and are listed as they were handed in.
export query standings(user: User, db: State, id: Text) -> List<Standing> {
  // The mentor always gets the results, and everyone does after the close.
  claim succeeds
    == (db.contests.row(id) is some(held) and (held.stage == :closed or held.mentor_id == user.id))

  // Every cut is listed once, as it was saved.
  claim if succeeds {
    result.size == db.entries.count_in(:under(id))
      and result.all_distinct(standing => standing.editor_id)
      and every standing in result {
        Film { title, clips, score, handed_in } = standing.film
        Percent.of(score) is some(percent) and access.is_saved(db, id, standing.editor_id, Entry {
          title,
          clips,
          score: percent,
          handed_in,
        })
      }
  }

  // A cut's place is one more than the number of cuts that beat it.
  claim if succeeds {
    every standing in result {
      standing.place == 1 + result.count(other => other.film.score > standing.film.score)
    }
  }

  claim if succeeds {
    every i in 1..result.size {
      (above, below) = (result[i - 1].film, result[i].film)
      above.score > below.score
        or (above.score == below.score and above.handed_in <= below.handed_in)
    }
  }

  entries = access.all_entries(db, user, id)
  ranked = entries.map(((editor_id, entry)) => Standing {
    editor_id,
    editor: account.name_of(db, editor_id),
    is_mine: editor_id == user.id,
    place: 1 + entries.count(((_, other)) => other.score > entry.score),
    film: Film(entry),
  })

  prove every one in ranked {
    one.place == 1 + ranked.count(other => other.film.score > one.film.score)
  }

  // A better score always has a better place.
  prove every one in ranked {
    every other in ranked {
      one.film.score <= other.film.score or one.place < other.place
    }
  }

  ranked.sorted_by(standing => (standing.place, standing.film.handed_in))
}

// Gives each editor's id and email address. This isn't part of the standings, because a query that
// reads the accounts can't take the State, and is then run every 2 seconds for each open page.
export query addresses(user: User, id: Text) -> List<(Text, Text)> {
  // The State is read first, so that everyone who has a cut in it is in the accounts.
  access.addresses(database.state(), database.members(), user, id)
}
