// The clips of a cut, to put in order and trim.
import icons { Icon }
import extra/sortable { Sortable }
import widgets/range_slider { Range }
import ../../share/brief { Brief }
import ../../share/changes { Change }
import ../../share/cut { Clip }
import ../../share/footage { Shot, find_shot }
import ./story_parts { ClueList, Strip }

// `on.preview` hears of a trim while it's being dragged.
pub view ClipList(brief: Brief, clips: List<Clip>, on.edit: Change, on.preview: Clip) {
  if clips.is_empty() {
    <p class="empty">
      "Choose shots from the footage. Then drag them into order here, and trim them."
    </p>
  }
  <Sortable
    class="clips"
    items={clips}
    id={clip => clip.shot_id}
    name={clip => brief.shot_title(clip.shot_id)}
    label="Clips"
    by_handle_only={true}
    on.move={on.edit(:move(value.id, value.before))}
  >
    view row(clip) {
      if find_shot(brief.shots, clip.shot_id) is some(shot) {
        <div class="clip">
          <ClipHeading shot={shot} clip={clip} is_final={clips.last() == clip}>
            <button
              class="ghost icon small"
              aria-label="Take out {shot.title}"
              on.click={on.edit(:remove(shot.id))}
            >
              <Icon name={icons.x}/>
            </button>
          </ClipHeading>
          <Strip brief={brief} shot={shot} kept={clip}/>
          <Trimmer
            shot={shot}
            clip={clip}
            on.preview={on.preview(value)}
            on.trim={on.edit(:trim(value))}
          />
          <ClueList brief={brief} shot={shot} kept={clip}/>
        </div>
      }
    }
  </Sortable>
}

// The same list, with nothing to move, trim or take out.
pub view FixedClipList(brief: Brief, clips: List<Clip>) {
  <ol class="fixed-clips" aria-label="Clips">
    for clip in clips {
      shot = find_shot(brief.shots, clip.shot_id) else continue
      <li class="card clip">
        <ClipHeading shot={shot} clip={clip} is_final={clips.last() == clip}/>
        <Strip brief={brief} shot={shot} kept={clip}/>
        <ClueList brief={brief} shot={shot} kept={clip}/>
      </li>
    }
  </ol>
}

// `children` are the clip's buttons.
view ClipHeading(shot: Shot, clip: Clip, is_final: Bool, children: view() = view() {}) {
  <div class="clip-heading">
    <div>
      <h3>{shot.title}</h3>
      <small class="muted kept">
        "Seconds {clip.first}–{clip.last} of {shot.length} · {clip.length()} s"
      </small>
    </div>
    if is_final { <span class="badge primary">"Final shot"</span> }
    children()
  </div>
}

view Trimmer(shot: Shot, clip: Clip, on.preview: Clip, on.trim: Clip) {
  var range = Range { low: clip.first, high: clip.last }

  // Undo, or another tab, can move the thumbs too.
  task follow_clip {
    restart on clip

    @range = Range { low: clip.first, high: clip.last }
  }

  fn trimmed() -> Clip {
    Clip { shot_id: shot.id, first: @range.low, last: @range.high }
  }

  // The thumbs point at the middles of the strip's cells. A browser reports no change for a touch
  // that's interrupted, or a later drag back to where that began, so the pointer ends a trim too.
  <div class="trimmer" style.--cells={shot.length} data-never-store="">
    <range_slider.Slider
      aria-label="Trim {shot.title}"
      low_label="First second of {shot.title}"
      high_label="Last second of {shot.title}"
      min={1}
      max={shot.length}
      value={edit @range}
      on.input={on.preview(trimmed())}
      on.change={on.trim(trimmed())}
      on.pointerup={on.trim(trimmed())}
      on.pointercancel={on.trim(trimmed())}
    />
  </div>
}
