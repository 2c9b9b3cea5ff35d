// The clips of a cut, to put in order, trim and split.
import icons { Icon }
import extra/sortable { Sortable }
import widgets/menus
import widgets/range_slider { Range }
import ../../share/brief { Brief }
import ../../share/changes { Change }
import ../../share/cut { Clip, final_shot_start }
import ../../share/cutting_rules { is_too_short }
import ../../share/footage { Shot, find_shot }
import ./clip_rows { Row, rows_for }
import ./gestures { slider_gesture }
import ./story_parts { ClueList, Strip }

// The other clips from the same shot.
fn others_of(clips: [Clip], clip: Clip) -> List<Clip> {
  clips.filter(it => it.shot_id == clip.shot_id and it != clip)
}

// What a clip's controls call it. That's just its shot's title, unless the shot has other clips.
fn name_of(brief: Brief, clip: Clip, others: [Clip]) -> Text {
  title = brief.shot_title(clip.shot_id)
  if others.is_empty() { title } else { "{title} {clip.first}–{clip.last}" }
}

// `on.preview` hears of a trim while it's being dragged, and `shown` is the cut with that trim.
pub view ClipList(
  brief: Brief,
  clips: List<Clip>,
  shown: List<Clip>,
  on.edit: Change,
  on.preview: Change,
) {
  var drawn = List<Row>()
  live rows = rows_for(clips, @drawn)
  live final_start = final_shot_start(clips)

  task remember_rows {
    restart on @rows

    @drawn = @rows
  }

  fn move(id: Int, before_id: Int?) {
    moved = @rows.first_where(row => row.id == id) else return
    on.edit(:move(moved.clip, @rows.first_where(row => row.id == before_id)?.clip))
  }

  if clips.is_empty() {
    <p class="empty">
      "Choose shots from the footage. Then drag them into order here, and trim them."
    </p>
  }
  <Sortable
    class="clips"
    items={@rows}
    id={row => row.id}
    name={row => name_of(brief, row.clip, others_of(clips, row.clip))}
    label="Clips"
    by_handle_only={true}
    on.move={move(value.id, value.before)}
  >
    view row(it) {
      if find_shot(brief.shots, it.clip.shot_id) is some(shot) {
        <ClipCard
          brief={brief}
          shot={shot}
          clip={shown.get(it.position) else it.clip}
          others={others_of(clips, it.clip)}
          is_final={it.position >= @final_start}
          on.preview={on.preview(:trim(it.clip, value))}
          on.trim={on.edit(:trim(it.clip, value))}
          on.split={on.edit(:split(it.clip, value))}
          on.remove={on.edit(:remove([it.clip]))}
        />
      }
    }
  </Sortable>
}

view ClipCard(
  brief: Brief,
  shot: Shot,
  clip: Clip,
  others: List<Clip>,
  is_final: Bool,
  on.preview: Clip,
  on.trim: Clip,
  on.split: Int,
  on.remove,
) {
  live name = name_of(brief, clip, others)

  <div class="clip">
    <ClipHeading shot={shot} clip={clip} is_final={is_final}>
      if others.size + 1 < brief.assignment.most_clips {
        <SplitMenu clip={clip} name={@name} on.split={on.split(value)}/>
      }
      <button class="ghost icon small" aria-label="Take out {@name}" on.click={on.remove()}>
        <Icon name={icons.x}/>
      </button>
    </ClipHeading>
    <Strip brief={brief} shot={shot} kept={clip} others={others}/>
    <Trimmer
      shot={shot}
      clip={clip}
      others={others}
      name={@name}
      on.preview={on.preview(value)}
      on.trim={on.trim(value)}
    />
    <ShortMark brief={brief} clip={clip}/>
    <ClueList brief={brief} shot={shot} kept={clip} others={others}/>
  </div>
}

view SplitMenu(clip: Clip, name: Str, on.split: Int) {
  <menus.Menu
    class="ghost icon small"
    aria-label="Split {name}"
    data-tip="Split"
    disabled={clip.first == clip.last}
  >
    view label() { <Icon name={icons.scissors}/> }
    for second in clip.first..clip.last key second {
      <menus.MenuItem on.click={on.split(second)}>"Split after second {second}"</menus.MenuItem>
    }
  </menus.Menu>
}

// The same list, with nothing to move, trim or take out.
pub view FixedClipList(brief: Brief, clips: List<Clip>) {
  live final_start = final_shot_start(clips)

  <ol class="fixed-clips" aria-label="Clips">
    for position, clip in clips key position {
      shot = find_shot(brief.shots, clip.shot_id) else continue
      others = others_of(clips, clip)
      <li class="card clip">
        <ClipHeading shot={shot} clip={clip} is_final={position >= @final_start}/>
        <Strip brief={brief} shot={shot} kept={clip} others={others}/>
        <ShortMark brief={brief} clip={clip}/>
        <ClueList brief={brief} shot={shot} kept={clip} others={others}/>
      </li>
    }
  </ol>
}

// `children` are the clip's buttons. Its seconds have a line to themselves, so that a trim doesn't
// change how the title wraps.
view ClipHeading(shot: Shot, clip: Clip, is_final: Bool, children: view() = view() {}) {
  <div class="clip-heading">
    <div class="clip-title">
      <h3>{shot.title}</h3>
      if is_final { <span class="badge primary">"Final shot"</span> }
    </div>
    children()
    <small class="muted kept">
      "Seconds {clip.first}–{clip.last} of {shot.length} · {clip.length()} s"
    </small>
  </div>
}

// This goes below the thumbs, so that it doesn't move one that's being dragged.
view ShortMark(brief: Brief, clip: Clip) {
  if is_too_short(brief, clip) {
    <span class="badge danger too-short">"Shorter than {brief.assignment.shortest_clip} s"</span>
  }
}

// The clip as it's trimmed to this range. A trim stops at a second that another clip has.
fn trimmed(shot: Shot, clip: Clip, others: [Clip], range: Range) -> Clip {
  before = others.filter(it => it.last < clip.first).map(it => it.last).max() else 0
  after = others.filter(it => it.first > clip.last).map(it => it.first).min() else shot.length + 1
  (first, last) = (range.low.clamp(before + 1, after - 1), range.high.clamp(before + 1, after - 1))
  Clip { shot_id: shot.id, first, last }
}

view Trimmer(shot: Shot, clip: Clip, others: [Clip], name: Str, on.preview: Clip, on.trim: Clip) {
  var range = Range { low: clip.first, high: clip.last }
  live gesture = slider_gesture()

  // What the clip becomes if a touch turns out to be a tap.
  var tapped = clip

  fn move_thumbs_to(kept: Clip) { @range = Range { low: kept.first, high: kept.last } }

  // Undo, or another tab, can move the thumbs too.
  task follow_clip {
    restart on clip

    move_thumbs_to(clip)
  }

  // Pulls back a thumb that has strayed over another clip, and returns what's then between the two.
  fn settle_thumbs() -> Clip {
    kept = trimmed(shot, clip, others, @range)
    move_thumbs_to(kept)
    kept
  }

  // A browser brings a thumb to a finger at once, even to one that's about to scroll.
  fn slide() {
    if @gesture.accept_slide() {
      on.preview(settle_thumbs())
    } else {
      @tapped = trimmed(shot, clip, others, @range)
      move_thumbs_to(clip)
    }
  }

  // The thumbs point at the middles of the strip's cells. A browser reports no change for a touch
  // that's interrupted, or a later drag back to where that began, so the pointer ends a trim too.
  // One element mustn't hear both a press and its moves, or it would take the mouse from the thumb.
  // Without data-never-store, a reload could put the thumbs back as if they were unsaved typing,
  // and their handlers would save that as a trim.
  <div
    class="trimmer"
    style.--cells={shot.length}
    data-never-store=""
    on.pointerdown={@gesture.pointer_down(event)}
    on.touchstart={
      @tapped = clip
      @gesture.touch_start(event.handle)
    }
    on.touchend={@gesture.touch_end()}
    on.touchcancel={@gesture.touch_end()}
  >
    <range_slider.Slider
      aria-label="Trim {name}"
      low_label="First second of {name}"
      high_label="Last second of {name}"
      min={1}
      max={shot.length}
      value={edit @range}
      on.input={slide()}
      on.change={on.trim(settle_thumbs())}
      on.pointermove={@gesture.pointer_move(event)}
      on.pointerup={on.trim(if @gesture.is_tap { @tapped } else { settle_thumbs() })}
      on.pointercancel={
        @gesture.pointer_cancel()
        on.trim(settle_thumbs())
      }
    />
  </div>
}
