// The viewer's suspicion of each character, over the length of a film. The drawing is stretched to
// fit, so its units are seconds and points, and its words and dots are HTML that lies over it.
import ../../share/brief { Brief }
import ../../share/cut { Clip, running_time }
import ../../share/screening { Screening }
import ../../share/viewer { Sighting, threshold }
import ./story_parts { Who, color_of, signed, timecode }

// The most points that a chart of this screening has room for.
pub fn ceiling(screening: Screening) -> Int {
  peak = screening.beats.filter_map(beat => beat.levels.max()).max() else 0
  max(peak.ceil_div(40), 2) * 40
}

fn percent(part: F64, whole: Int) -> F64 { part * 100.0 / F64(whole) }

// A band has little room, so its labels begin with the word that tells them apart.
fn label(name: Str) -> Text {
  rest = name.strip_prefix("The ") else return name
  initial = rest.first_bytes(1)
  "{initial.upper_ascii()}{rest[initial.size..]}"
}

// The seconds to print along the axis of a film this long. A phone has room for six.
fn ticks(length: Int) -> List<Int> {
  step = [1, 2, 5, 10, 15, 30, 60, 120].first_where(it => length / it <= 6) else 180
  List.filled_by(length / step, i => (i + 1) * step)
}

// `now` is the playhead, which follows the pointer. The film mustn't be empty.
pub view Chart(
  brief: Brief,
  clips: [Clip],
  screening: Screening,
  top: Int,
  now: Int,
  on.seek: Int,
) {
  live length = screening.beats.size

  <div class="chart">
    <ul class="legend">
      for billing, character in brief.story.cast {
        <li>
          <Who brief={brief} id={character.id}/> " "
          <b>{screening.beats[now - 1].levels[billing]}</b>
        </li>
      }
    </ul>
    <div class="axis" aria-hidden="true">
      for points in [0, threshold, top / 2, top] {
        <span style.bottom="{percent(F64(points), top)}%">{points}</span>
      }
    </div>
    <div
      class="plot"
      on.pointermove={on.seek(
        (event.x * F64(@length) / event.width + 1.0).to_int_clamped(1, @length)
      )}
    >
      <Lines brief={brief} clips={clips} screening={screening} top={top}/>
      <div class="playhead" style.left="{percent(F64(now) - 0.5, @length)}%"></div>
      for seen in screening.sightings key (seen.position, seen.clue.id) {
        <ClueDot brief={brief} screening={screening} seen={seen} top={top}/>
      }
    </div>
    <div class="times" aria-hidden="true">
      for second in ticks(@length) {
        <span style.left="{percent(F64(second) - 0.5, @length)}%">{timecode(second)}</span>
      }
    </div>
    <SuspectBand brief={brief} screening={screening}/>
    <ol class="band shots" aria-label="Shots">
      for position, clip in clips key position {
        title = brief.shot_title(clip.shot_id)
        <li style.flex-grow={clip.length()} data-tip="{title}, {clip.length()} s">
          <span><BandLabel name={title}/></span>
        </li>
      }
    </ol>
  </div>
}

// The film as a bar, in the color of whoever is suspected.
pub view SuspectBand(brief: Brief, screening: Screening) {
  <ol class="band suspects" aria-hidden="true">
    for stretch in screening.stretches() {
      <li
        style.flex-grow={stretch.last - stretch.first + 1}
        data-tip={stretch.suspect.map(id => brief.name_of(id))}
      >
        if stretch.suspect is some(id) {
          <span class="cast-{color_of(brief, id)}"><BandLabel name={brief.name_of(id)}/></span>
        }
      </li>
    }
  </ol>
}

// chart.css leaves this out where there's too little room for it.
view BandLabel(name: Str) {
  <b style.--letters={label(name).char_count()}>{label(name)}</b>
}

view Lines(brief: Brief, clips: [Clip], screening: Screening, top: Int) {
  live length = screening.beats.size

  // A second's point is in its middle, so the drawing starts half a second before the first.
  <svg
    viewBox="0.5 {-top} {@length} {top}"
    preserveAspectRatio="none"
    role="img"
    aria-label="Suspicion, second by second"
  >
    for position in 1..clips.size key position {
      x = F64(running_time(clips[..position])) + 0.5
      <line class="splice" x1={x} x2={x} y1={-top} y2="0"/>
    }
    <line class="threshold" x1="0.5" x2={F64(@length) + 0.5} y1={-threshold} y2={-threshold}/>
    for billing, character in brief.story.cast {
      points = screening.beats.map(beat => "{beat.at},{-beat.levels[billing]}").join(" ")
      <polygon class="cast-{billing}" points="1,0 {points} {@length},0"/>
      <polyline class="cast-{billing}" points={points}/>
    }
  </svg>
}

view ClueDot(brief: Brief, screening: Screening, seen: Sighting, top: Int) {
  live billing = color_of(brief, seen.clue.character_id)
  live level = screening.beats[seen.at - 1].levels[@billing]

  <i
    class="dot cast-{@billing}"
    class.alibi={seen.clue.strength == :alibi}
    style.left="{percent(F64(seen.at) - 0.5, screening.beats.size)}%"
    style.bottom="{percent(F64(@level), top)}%"
    data-tip="{timecode(seen.at)} {brief.shot_title(seen.shot_id)}: {seen.clue.detail} ({signed(seen.clue.strength.points)})"
  ></i>
}
