// A contest's cuts, best first. The mentor sees them as they come in, and everyone after the close.
import fields
import icons { Icon }
import extra/data_table
import widgets/relative_time { RelativeTime }
import ../../share/brief { Brief }
import ../../share/cut { Clip, running_time }
import ../../share/screening { screen }
import ../../src/account
import ../../src/contests
import ../../src/entries { Standing }
import ../../src/notes
import ./chart { SuspectBand }
import ./contest_header { ContestHeader }
import ./credits { Credits }
import ./footage_use { FootageUse }
import ./layout { Shell }
import ./mentor_notes { MentorNote }

view StandingsScreen(id: Text) at "/contests/{id}/cuts" in Shell {
  live contest = await Server.contests.one(id)
  live is_mentor = Server.account.is_mentor()
  live standings = await Server.entries.standings(id)
  live addresses = await Server.entries.addresses(id)
  live credits = Credits(@addresses)
  live note = await Server.notes.mine(id)
  live is_closed = @contest.stage == :closed

  <title>"Cuts of {@contest.brief.story.title}"</title>
  <ContestHeader contest={@contest} is_mentor={@is_mentor}/>
  <MentorNote mentor={@contest.mentor} note={@note}/>
  if @standings.is_empty() {
    <p class="empty">
      if @is_closed { "Nobody handed in a cut." } else { "Nobody has handed in a cut yet." }
    </p>
  } else {
    if @is_closed {
      <Winners id={id} winners={@standings.filter(it => it.place == 1)} credits={@credits}/>
    } else {
      <p class="alert">
        "Only you can see these until you close the contest. Editors can still replace them."
      </p>
    }
    <StandingsTable id={id} brief={@contest.brief} standings={@standings} credits={@credits}/>
    <FootageUse brief={@contest.brief} cuts={@standings.map(it => copy it.film.clips)}/>
  }
}

view Winners(id: Text, winners: List<Standing>, credits: Credits) {
  <div class="card winners">
    <Icon name={icons.trophy} class="trophy"/>
    <div>
      <small>
        if winners.size == 1 { "The winner" } else { "Joint winners" }
      </small>
      for winner in winners {
        <p>
          <a href="/contests/{id}/cuts/{winner.editor_id}">{winner.film.title}</a>
          " cut by {credits.of(winner)}"
        </p>
      }
    </div>
    if winners.first() is some(first) {
      <p class="score"><strong>{first.film.score}</strong> " out of 100"</p>
    }
  </div>
}

data Row {
  editor_id: Text,
  place: Int,
  title: Text,
  credit: Text,
  is_mine: Bool,
  clips: List<Clip>,
  seconds: Int,
  handed_in: Moment,
  score: Int,
}

Row is fields.Fields

fn Row.new(standing: Standing, credit: Str) -> Row {
  Standing { editor_id, is_mine, place, film, .. } = standing
  seconds = running_time(film.clips)
  Row {
    editor_id,
    place,
    title: film.title,
    credit,
    is_mine,
    clips: film.clips,
    seconds,
    handed_in: film.handed_in,
    score: film.score,
  }
}

view StandingsTable(id: Text, brief: Brief, standings: List<Standing>, credits: Credits) {
  live columns = [
    data_table.column("place", "Place", width: 80),
    data_table.column("title", "Film"),
    data_table.column("credit", "Editor"),
    data_table.column("clips", "Whom the viewer suspects", sortable: false, width: 380),
    data_table.column("handed_in", "Handed in"),
    data_table.column("seconds", "Length", numeric: true),
    data_table.column("score", "Score", numeric: true),
  ]
  live rows = standings.map(standing => Row(standing, credits.of(standing)))
  live table = data_table.table(@rows, row => row.editor_id, @columns, default_sort: "place")

  <data_table.Table table={@table} label="Cuts">
    view cell(row, field) {
      match field {
        "title" => <a class="row-link" href="/contests/{id}/cuts/{row.editor_id}">{row.title}</a>
        "credit" => if row.is_mine {
          <strong>"{row.credit} (you)"</strong>
        } else {
          <span class="editor">{row.credit}</span>
        }
        "clips" => <a
          class="over-row"
          href="/contests/{id}/cuts/{row.editor_id}"
          tabindex="-1"
          aria-label="Watch {row.title}"
        >
          <SuspectBand brief={brief} screening={screen(brief, row.clips)}/>
        </a>
        "handed_in" => <RelativeTime at={row.handed_in} is_past={true}/>
        "seconds" => "{row.seconds} s"
        "score" => <strong>{row.score}</strong>
        else => "{@table.cell_text(row, field)}"
      }
    }
  </data_table.Table>
  if @table.page_count > 1 { <data_table.Footer table={@table}/> }
}
