// Plays a cut in words, a second at a time.
import icons { Icon }
import ../../share/brief { Brief }
import ../../share/footage { find_shot }
import ../../share/screening { Beat, Screening }
import ./story_parts { color_of, timecode }

// A clue's subtitle stays for this many seconds, so that there's time to read it.
const subtitle_seconds = 4

pub view Monitor(brief: Brief, screening: Screening, beat: Beat) {
  // A cut to another shot ends a subtitle, and a split doesn't.
  live subtitles = screening.sightings.filter(seen => {
    seen.at <= beat.at < seen.at + subtitle_seconds
      and screening.beats[seen.at - 1..beat.at].all(since => since.frame.shot_id == seen.shot_id)
  })

  if find_shot(brief.shots, beat.frame.shot_id) is some(shot) {
    <figure class="monitor" aria-label="The screen">
      <figcaption>
        "{beat.frame.position + 1}. {shot.title} · {shot.framing.label} · second {beat.frame.second}"
      </figcaption>
      <p class="picture">
        {if shot.description.is_blank() { shot.title } else { shot.description }}
      </p>
      <div class="subtitles">
        for seen in @subtitles key seen.clue.id {
          <p class="cast-{color_of(brief, seen.clue.character_id)}">{seen.clue.detail}</p>
        }
      </div>
    </figure>
  }
}

// The Play button and the scrubber. `now` is a second from 1 to `length`.
pub view Transport(now: Int, length: Int, edit is_playing: Bool, on.seek: Int) {
  task play {
    run while @is_playing

    if now >= length { on.seek(1) }
    loop {
      await sleep(1s)
      if now >= length { @is_playing = false } else { on.seek(now + 1) }
    }
  }

  <div class="transport" data-never-store="">
    <button
      class="icon small"
      aria-label={if @is_playing { "Pause" } else { "Play" }}
      on.click={@is_playing = not @is_playing}
    >
      <Icon name={if @is_playing { icons.pause } else { icons.play }}/>
    </button>
    <input
      type="range"
      aria-label="Playhead"
      min="1"
      max={length}
      value={now}
      on.input={on.seek(value)}
    />
    <span class="time">"{timecode(now)} / {timecode(length)}"</span>
  </div>
}
