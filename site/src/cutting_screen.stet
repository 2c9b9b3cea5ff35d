// Where an editor makes a cut, and where a mentor tries out their own assignment.
import widgets/dialog
import ../../share/brief { Brief }
import ../../share/changes
import ../../share/cut { Clip }
import ../../src/account
import ../../src/bench
import ../../src/contests { ShownContest }
import ../../src/entries { Film }
import ../../src/notes { ShownNote }
import ../../src/records { Record }
import ./contest_header { ContestHeader }
import ./cutting_room { ClosedRoom, CuttingRoom }
import ./hand_in { HandIn }
import ./holding { steady, thumb_hold }
import ./layout { Shell }
import ./mentor_notes { MentorNote }

// All that an open room shows from the server, which waits while a thumb is held.
data News {
  contest: ShownContest,
  is_mentor: Bool?,
  work: List<Clip>,
  film: Film?,
  note: ShownNote,
  record: Record?,
}

view CuttingScreen(id: Text) at "/contests/{id}/cutting-room" in Shell {
  live contest = await Server.contests.one(id)
  live is_mentor = Server.account.is_mentor()
  live saved = await Server.bench.clips(id)
  live film = await Server.entries.mine(id)
  live note = await Server.notes.mine(id)
  live record = await Server.records.to_beat(id)

  // The work has the changes that are still on their way, so editing never waits for the server.
  live unsaved = Server.bench.apply.pending.filter(call => call.args.id == id)
  live work = changes.after(@saved, @unsaved.map(call => copy call.args.change))

  live hold = thumb_hold()
  live steady_news = steady(@hold, News {
    contest: @contest,
    is_mentor: @is_mentor,
    work: @work,
    film: @film,
    note: @note,
    record: @record,
  })

  live news = @steady_news.value

  <title>"Cutting {@contest.brief.story.title}"</title>
  <ContestHeader contest={@news.contest} is_mentor={@news.is_mentor}/>

  // A close doesn't wait, so the room is chosen by the contest as it is now.
  if @contest.is_mine {
    <TryOut contest={@news.contest} record={@news.record} hold={@hold}/>
  } else if @contest.may_enter {
    <EditorsRoom
      contest={@news.contest}
      work={@news.work}
      is_saving={not @unsaved.is_empty()}
      film={@news.film}
      note={@news.note}
      record={@news.record}
      hold={@hold}
    />
  } else if not @saved.is_empty() {
    <ClosedRoom brief={@contest.brief} clips={@saved}>
      view advice() { <MentorNote mentor={@contest.mentor} note={@note}/> }
      <p>
        <strong>{fate(@film, @saved)}</strong> " "
        <span class="muted">"The contest has closed, so it can't change."</span>
      </p>
    </ClosedRoom>
  } else {
    <p class="empty">
      "This contest has closed, so its cuts can't change. "
      if @film is some(film) {
        "Yours is “{film.title}”, which scored {film.score}."
      } else {
        "You didn't hand in a cut."
      }
    </p>
  }
}

fn fate(film: Film?, clips: [Clip]) -> Text {
  entered = film else return "This work isn't in the contest."
  if entered.clips == clips {
    return "This is the cut that you handed in, “{entered.title}”."
  }

  "This differs from the cut that you handed in, “{entered.title}”, which scored {entered.score}."
}

// An editor's room in an open contest, where each edit is saved and the work can be handed in.
view EditorsRoom(
  contest: ShownContest,
  work: List<Clip>,
  is_saving: Bool,
  film: Film?,
  note: ShownNote,
  record: Record?,
  hold: thumb_hold,
) {
  action restore(handed_in: List<Clip>) {
    skip if running

    if await dialog.confirm("Discard your changes since handing in?", accept: "Discard") {
      await Server.bench.apply(contest.id, :replace(work, handed_in))
    }
  }

  <CuttingRoom
    brief={contest.brief}
    clips={work}
    record={record}
    hold={hold}
    on.edit={Server.bench.apply(contest.id, value)}
  >
    view advice() { <MentorNote mentor={contest.mentor} note={note}/> }
    <small class="muted saving" role="status">
      if is_saving { "Saving…" } else { "Work saved" }
    </small>
    <HandIn
      id={contest.id}
      brief={contest.brief}
      clips={work}
      film={film}
      on.restore={restore(value)}
    />
  </CuttingRoom>
}

fn those_that_fit(brief: Brief, clips: [Clip]) -> List<Clip> {
  if cut.fits(brief, clips) { return copy clips }
  var kept = List<Clip>()
  for clip in clips {
    kept.push(clip)
    if not cut.fits(brief, kept) { _ = kept.pop() }
  }

  kept
}

view TryOut(contest: ShownContest, record: Record?, hold: thumb_hold) {
  var clips: List<Clip> = []

  // The footage and rules of a draft can change under a try-out, from another tab.
  live usable = those_that_fit(contest.brief, @clips)

  <CuttingRoom
    brief={contest.brief}
    clips={@usable}
    record={record}
    hold={hold}
    on.edit={@clips = changes.after(@usable, [value])}
  >
    <small class="muted">"Try your assignment here. Nothing is saved."</small>
  </CuttingRoom>
}
