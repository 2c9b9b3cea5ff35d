// One cut, played and explained, or two side by side.
import ../../share/brief { Brief }
import ../../share/cut { running_time }
import ../../share/scoring
import ../../share/screening { screen }
import ../../src/account
import ../../src/contests
import ../../src/entries { Standing }
import ../../src/notes
import ./chart { Chart, ceiling }
import ./contest_header { ContestHeader }
import ./credits { Credits }
import ./layout { Shell }
import ./mentor_notes { MentorNote, NoteForm }
import ./projector { Monitor, Transport }
import ./verdict { Marks, Mind, Turns }

// `against` is the id of the editor whose cut is shown alongside.
view ScreeningScreen(
  id: Text,
  editor_id: Text,
  edit against: Text = "",
) at "/contests/{id}/cuts/{editor_id}" in Shell {
  live contest = await Server.contests.one(id)
  live is_mentor = Server.account.is_mentor()
  live standings = await Server.entries.standings(id)
  live addresses = await Server.entries.addresses(id)
  live credits = Credits(@addresses)
  live note = await Server.notes.about(id, editor_id)
  live others = @standings.filter(it => it.editor_id != editor_id)
  live rival = @others.filter(it => it.editor_id == @against)

  <title>"A cut of {@contest.brief.story.title}"</title>
  <ContestHeader contest={@contest} is_mentor={@is_mentor}/>
  if @standings.first_where(it => it.editor_id == editor_id) is some(chosen) {
    if chosen.is_mine { <MentorNote mentor={@contest.mentor} note={@note}/> }
    <Bill brief={@contest.brief} shown={[chosen] + @rival} credits={@credits}>
      if not @others.is_empty() {
        <label class="compare">
          "Compare with"
          <select value={edit @against}>
            <option value="">"No other cut"</option>
            for other in @others {
              <option value={other.editor_id}>"{other.film.title} ({@credits.of(other)})"</option>
            }
          </select>
        </label>
      }
    </Bill>
    if @contest.is_mine {
      <NoteForm id={id} standing={chosen} credit={@credits.of(chosen)} note={@note}/>
    }
  } else {
    <p class="empty">"There's no such cut. Its editor may have withdrawn it."</p>
  }
}

// Cuts that are compared share a scale and a playhead. `children` go beside the scrubber.
view Bill(brief: Brief, shown: [Standing], credits: Credits, children: view()) {
  live top = shown.map(it => ceiling(screen(brief, it.film.clips))).max() else 0
  live length = shown.map(it => running_time(it.film.clips)).max() else 0
  var playhead = 1
  var is_playing = false

  <div class="card controls">
    <Transport
      now={min(@playhead, @length)}
      length={@length}
      is_playing={edit @is_playing}
      on.seek={@playhead = value}
    />
    children()
  </div>
  <div class="bill">
    for standing in shown {
      <Feature
        brief={brief}
        standing={standing}
        credit={credits.of(standing)}
        top={@top}
        playhead={@playhead}
        on.seek={@playhead = value}
        on.point={if not @is_playing { @playhead = value }}
      />
    }
  </div>
}

view Feature(
  brief: Brief,
  standing: Standing,
  credit: Text,
  top: Int,
  playhead: Int,
  on.seek: Int,
  on.point: Int,
) {
  live clips = standing.film.clips
  live screening = screen(brief, @clips)

  <article class="card feature" aria-label={standing.film.title}>
    <div class="credits">
      <hgroup>
        <h2>{standing.film.title}</h2>
        <p>"Cut by {credit} · {running_time(@clips)} s · place {standing.place}"</p>
      </hgroup>
      <p class="score"><strong>{standing.film.score}</strong> " out of 100"</p>
    </div>
    if @screening.beat_near(playhead) is some(beat) {
      <div class="parts">
        <div class="stack">
          <Monitor brief={brief} screening={@screening} beat={beat}/>
          <Mind brief={brief} screening={@screening} beat={beat}/>
        </div>
        <Chart
          brief={brief}
          clips={@clips}
          screening={@screening}
          top={top}
          now={beat.at}
          on.seek={on.point(value)}
        />
        <div class="stack">
          <h3>"Against the assignment"</h3> <Marks
            brief={brief}
            marks={scoring.marks(brief, @screening)}
          />
        </div>
        <div class="stack">
          <h3>"As the viewer saw it"</h3> <Turns
            brief={brief}
            screening={@screening}
            on.seek={on.seek(value)}
          />
        </div>
      </div>
    }
  </article>
}
