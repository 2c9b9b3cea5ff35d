// Undo and Redo, for the edits that are made in one cutting room.
import icons { Icon }
import extra/undo
import widgets/shortcuts { Command }
import ../../share/changes { Change }
import ../../share/cut { Clip }

type Direction = undo | redo

const commands: List<Command<Direction>> = [
  Command { id: :undo, label: "Undo", keys: "mod+z" },
  Command { id: :redo, label: "Redo", keys: "mod+shift+z" },
]

// `clips` is the cut as it's shown. `on.edit` hears each change to it, including Undo's and Redo's.
pub helper undo_history(clips: List<Clip>, on.edit: Change) {
  var steps = undo.History<List<Clip>>.new()
  var listener = shortcuts.Listener()

  // A step is a whole cut. So once the cut isn't as this room left it, as after an edit on another
  // device, taking one would undo that too.
  var as_left = copy clips
  live is_as_left = clips == @as_left

  pub live can_undo = @is_as_left and @steps.can_undo()
  pub live can_redo = @is_as_left and @steps.can_redo()

  // Makes a change as one step, unless it would do nothing.
  pub fn make(change: Change) {
    edited = changes.after(clips, [change])
    if edited == clips { return }
    if not @is_as_left { @steps.clear() }
    @steps.record(clips)
    @as_left = edited
    on.edit(change)
  }

  pub fn undo() {
    var earlier = copy clips
    if @is_as_left and @steps.undo(edit earlier) { replace_with(earlier) }
  }

  pub fn redo() {
    var later = copy clips
    if @is_as_left and @steps.redo(edit later) { replace_with(later) }
  }

  fn replace_with(version: List<Clip>) {
    @as_left = version
    on.edit(:replace(clips, version))
  }

  pub fn hear_shortcut(event: KeyEvent) {
    match @listener.press(event, commands) {
      some(:undo) => undo()
      some(:redo) => redo()
      none => {}
    }
  }
}

pub view UndoButtons(history: undo_history) {
  <div class="row history">
    <button
      class="ghost icon"
      aria-label="Undo"
      data-tip="Undo"
      disabled={not history.can_undo}
      on.click={history.undo()}
    >
      <Icon name={icons.undo_2}/>
    </button>
    <button
      class="ghost icon"
      aria-label="Redo"
      data-tip="Redo"
      disabled={not history.can_redo}
      on.click={history.redo()}
    >
      <Icon name={icons.redo_2}/>
    </button>
  </div>
}
