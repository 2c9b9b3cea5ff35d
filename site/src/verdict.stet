// What the viewer made of a film, in words, with the shots that were responsible.
import ../../share/brief { Brief }
import ../../share/scoring { Mark }
import ../../share/screening { Beat, Screening }
import ./story_parts { Who, signed, timecode }

fn shot_titles(brief: Brief, shot_ids: Set<Int>) -> Text {
  shot_ids.map(id => brief.shot_title(id)).join(", ")
}

fn outcome(mark: Mark) -> Text {
  if mark.goal.aim is :plant | :unmask | :clear {
    if mark.met > 0 { "Met" } else { "Not met" }
  } else if mark.judged == 0 {
    "Nothing comes before the final shot"
  } else {
    "Met in {mark.met} of {mark.judged.with_noun("second", "seconds")}"
  }
}

pub view Marks(brief: Brief, marks: [Mark]) {
  <ul class="marks" aria-label="Goals">
    for mark in marks key mark.goal.id {
      <li class.met={mark.percent() == 100}>
        <strong class="percent">"{mark.percent()}%"</strong>
        <div>
          <p>{brief.describe(mark.goal)}</p>
          <p class="because">
            "{outcome(mark)}."
            if not mark.helped.is_empty() {
              " " <span class="success">"Helped by"</span> " {shot_titles(brief, mark.helped)}."
            }
            if not mark.hurt.is_empty() {
              " " <span class="danger">"Hurt by"</span> " {shot_titles(brief, mark.hurt)}."
            }
          </p>
        </div>
      </li>
    }
  </ul>
}

// Each character's suspicion in one second, and what's left of each clue behind it.
pub view Mind(brief: Brief, screening: Screening, beat: Beat) {
  <ul class="mind" aria-label="Suspicion at {timecode(beat.at)}">
    for billing, character in brief.story.cast {
      reasons = screening.reasons(character.id, beat.at)
      <li class="cast-{billing}" class.suspected={beat.suspect == character.id}>
        <Who brief={brief} id={character.id}/>
        " "
        <strong>{beat.levels[billing]}</strong>
        " "
        <span class="because">
          {reasons.map(it => "{brief.shot_title(it.seen.shot_id)} {signed(it.points)}").join(", ")}
        </span>
      </li>
    }
  </ul>
}

// The film as a list of the times that the viewer changed their mind.
pub view Turns(brief: Brief, screening: Screening, on.seek: Int) {
  <ol class="turns" aria-label="Turns">
    for stretch in screening.stretches() {
      <li>
        <button class="link" on.click={on.seek(stretch.first)}>
          "{timecode(stretch.first)}–{timecode(stretch.last)}"
        </button>
        " "
        if stretch.suspect is some(id) {
          <p>
            <Who brief={brief} id={id}/>
            " is suspected, because of {shot_titles(brief, stretch.shot_ids)}."
          </p>
        } else {
          <p class="muted">"Nobody stands out."</p>
        }
      </li>
    }
  </ol>
}
