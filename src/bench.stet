// An editor's work in progress, which is saved at each change and shown to nobody else.
import calls
import server/backend { User }
import server/private_rows { Private }
import ../share/changes { Change }
import ../share/cut { Clip }
import ./access
import ./state { Bench, State }

export query clips(user: User, db: State, id: Text) -> List<Clip> {
  _ = access.contest(db, user, id)
  access.own_work(db, user, id)
}

export mutation apply(user: User, edit db: State, id: Text, change: Change) {
  // What's saved is the editor's work with that one change made to it.
  claim if succeeds {
    access.own_work(db, user, id) == changes.after(access.own_work(old db, user, id), [change])
  }

  // Working on a cut doesn't hand it in, or put anything of it where someone else could look.
  claim identical(db, State { ..old db, benches: db.benches })

  contest = access.contest_to_enter(db, user, id)
  var edited = access.own_work(db, user, id)
  change.apply(edit edited)
  if not cut.fits(contest.brief, edited) { fail calls.invalid(cut.what_fits(contest.brief)) }

  db.benches.put((id, user.id), Private(user.id, Bench { clips: edited }))
}
