// The footage, the cut and the viewer, side by side. A narrow screen shows one at a time.
import icons { Icon }
import ../../share/brief { Brief }
import ../../share/changes { Change }
import ../../share/cut { Clip, longest_unused, running_time }
import ../../share/cutting_rules
import ../../share/scoring { score }
import ../../src/records { Record }
import ./clip_list { ClipList, FixedClipList }
import ./holding { HoldArea, thumb_hold }
import ./preview { Preview }
import ./record_line { RecordLine }
import ./story_parts { ShotCard }
import ./undo_history { UndoButtons, undo_history }

table Pane | label: Str {
  footage  | "Footage"
  sequence | "Your cut"
  viewer   | "The viewer"
}

// `children` go at the end of the toolbar, and `advice` above the cut.
pub view CuttingRoom(
  brief: Brief,
  clips: List<Clip>,
  record: Record?,
  hold: thumb_hold,
  on.edit: Change,
  children: view(),
  advice: view() = view() {},
) {
  live history = undo_history(clips, on.edit: on.edit(value))
  var pane = Pane.footage

  live shown = hold.with_trim(clips)

  // An edit ends any hold, or it wouldn't be shown.
  fn make(change: Change) {
    @history.make(change)
    hold.end()
  }

  <div class="room showing-{@pane.name}" on.keydown={@history.hear_shortcut(event)}>
    <div class="toolbar card">
      <RecordLine record={record}/>
      <p class="score"><strong>{score(brief, @shown)}</strong> " out of 100"</p>
      <RunningTime brief={brief} seconds={running_time(@shown)}/>
      <RuleChecks brief={brief} clips={@shown}/>
      <UndoButtons history={@history}/>
      <div class="row end extras">children()</div>
    </div>
    <Switcher choices={Pane.all} pane={edit @pane}/>
    <section class="pane footage" aria-label="Footage" tabindex="-1">
      <h2>"Footage"</h2>
      <Bin brief={brief} clips={clips} on.edit={make(value)}/>
    </section>
    <section class="pane sequence" aria-label="Your cut" tabindex="-1">
      <h2>"Your cut"</h2>
      advice()
      <HoldArea hold={hold}>
        <ClipList
          brief={brief}
          clips={clips}
          shown={@shown}
          on.edit={make(value)}
          on.preview={hold.preview(clips, value)}
        />
      </HoldArea>
    </section>
    <section class="pane viewer" aria-label="The viewer">
      <h2>"The viewer's suspicions"</h2>
      <Preview brief={brief} clips={@shown}/>
    </section>
  </div>
}

// The room after the close. It has no footage to choose from, and no way to report an edit.
pub view ClosedRoom(brief: Brief, clips: List<Clip>, children: view(), advice: view()) {
  var pane = Pane.sequence

  <div class="room closed showing-{@pane.name}">
    <div class="toolbar card">
      <p class="score"><strong>{score(brief, clips)}</strong> " out of 100"</p>
      <RunningTime brief={brief} seconds={running_time(clips)}/>
      <div class="row end extras">children()</div>
    </div>
    <Switcher choices={[:sequence, :viewer]} pane={edit @pane}/>
    // Nothing in this pane takes the focus, so it does, for a keyboard to scroll it.
    <section class="pane sequence" aria-label="Your cut" tabindex="0">
      <h2>"Your cut"</h2>
      advice()
      <FixedClipList brief={brief} clips={clips}/>
    </section>
    <section class="pane viewer" aria-label="The viewer">
      <h2>"The viewer's suspicions"</h2>
      <Preview brief={brief} clips={clips}/>
    </section>
  </div>
}

view Switcher(choices: [Pane], edit pane: Pane) {
  <div class="segmented switcher" role="group" aria-label="Panes">
    for choice in choices {
      <button
        aria-label="Show {choice.label}"
        aria-pressed={@pane == choice}
        on.click={@pane = choice}
      >
        {choice.label}
      </button>
    }
  </div>
}

view Bin(brief: Brief, clips: [Clip], on.edit: Change) {
  <ul class="bin">
    for shot in brief.shots {
      used = clips.filter(clip => clip.shot_id == shot.id)
      is_used = not used.is_empty()
      <ShotCard brief={brief} shot={shot} class.used={is_used}>
        view footer() {
          if is_used
              and used.size < brief.assignment.most_clips
              and longest_unused(shot, used) is some(more) {
            <button
              class="small add-more"
              aria-label="Add more of {shot.title}"
              data-tip="Add seconds {more.first}–{more.last} at the end"
              on.click={on.edit(:add(more))}
            >
              <Icon name={icons.plus}/> "Add more"
            </button>
          }
        }
        <button
          class="small"
          aria-label="Use {shot.title}"
          aria-pressed={is_used}
          on.click={
            whole = Clip { shot_id: shot.id, first: 1, last: shot.length }
            on.edit(if is_used { :remove(used) } else { :add(whole) })
          }
        >
          if is_used {
            <Icon name={icons.check}/> "In cut"
          } else {
            <Icon name={icons.plus}/> "Use"
          }
        </button>
      </ShotCard>
    }
  </ul>
}

view RunningTime(brief: Brief, seconds: Int) {
  live shortest = brief.assignment.shortest
  live longest = brief.assignment.longest

  // The gauge runs on for a quarter past the limit.
  fn percent(time: Int) -> Int { min(time * 80 / @longest, 100) }

  <div class="running-time" class.over={seconds > @longest} class.under={seconds < @shortest}>
    <p>
      <strong>"{seconds} s"</strong>
      " "
      <span>
        if seconds > @longest {
          "too long for {@shortest} to {@longest} s"
        } else if seconds < @shortest {
          "too short for {@shortest} to {@longest} s"
        } else {
          "within {@shortest} to {@longest} s"
        }
      </span>
    </p>
    <div class="gauge" aria-hidden="true">
      <div
        class="allowed"
        style.left="{percent(@shortest)}%"
        style.right="{100 - percent(@longest)}%"
      ></div>
      <div class="elapsed" style.width="{percent(seconds)}%"></div>
    </div>
  </div>
}

// Each rule has its line whether it's kept or not, so that nothing moves under a thumb in a trim.
view RuleChecks(brief: Brief, clips: [Clip]) {
  live shortest = brief.assignment.shortest_clip
  live has_reveal = brief.assignment.the_reveal != :no_clue

  if @shortest > 1 or @has_reveal {
    <div class="rule-checks" role="status">
      if @shortest > 1 {
        short = cutting_rules.short_clips(brief, clips)
        <RuleCheck is_kept={short is none}>{short else "No clip is too short."}</RuleCheck>
      }
      if @has_reveal {
        is_shown = cutting_rules.shows_reveal(brief, clips)
        <RuleCheck is_kept={is_shown}>
          {
            if is_shown {
              "The final shot shows the reveal."
            } else {
              cutting_rules.reveal_is_missing
            }
          }
        </RuleCheck>
      }
    </div>
  }
}

view RuleCheck(is_kept: Bool, children: view()) {
  <p class.broken={not is_kept}>
    <Icon name={if is_kept { icons.check } else { icons.triangle_alert }}/>
    children()
  </p>
}
