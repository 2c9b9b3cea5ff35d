// What holding a thumb does. Almost anything that changes around a slider can push it out from
// under the thumb, so until that's let go:
// - the trim shows everywhere in the room, but isn't saved;
// - news from the server waits;
// - the list of clips keeps its height, and holding.css keeps it from scrolling by itself.
import ../../share/changes { Change }
import ../../share/cut { Clip }

// A hold lasts from a press in the list of clips until its release, or until a trim is saved. The
// cutting screen has one, since all that it shows has to wait.
pub helper thumb_hold() {
  var is_pressed = false
  var trim: Change? = none
  pub live is_held = @is_pressed or @trim is not none

  pub fn press(is_down: Bool) { @is_pressed = is_down }

  // A thumb that's dragged back to where it began never reports a change, so that ends the trim.
  pub fn preview(clips: [Clip], dragged: Change) {
    @trim = if changes.after(clips, [dragged]) == clips { none } else { dragged }
  }

  // The cut with the trim that's being dragged, if there is one.
  pub fn with_trim(clips: [Clip]) -> List<Clip> {
    if @trim is some(dragged) { changes.after(clips, [dragged]) } else { copy clips }
  }

  pub fn end() {
    @is_pressed = false
    @trim = none
  }
}

// Its value follows `latest`, except during a hold.
pub helper steady<T: Owned + Copy + Equal>(hold: thumb_hold, latest: T) {
  var before_hold = copy latest
  pub live value: T = if hold.is_held { @before_hold } else { latest }

  task follow {
    run while not hold.is_held
    restart on latest

    @before_hold = latest
  }
}

// Goes around the list of clips, and hears its presses.
pub view HoldArea(hold: thumb_hold, children: view()) {
  // If the list shrank while it was scrolled to its end, it would drop.
  var height = 0.0

  // A close takes the list away, and nothing would then hear the thumb being let go.
  task end_with_the_list {
    on_exit(() => hold.end())
    await until false
  }

  // A pointer that's interrupted, or let go somewhere else, leaves the list.
  <div
    class.held={hold.is_held}
    style.min-height="{if hold.is_held { @height } else { 0.0 }}px"
    on.pointerdown={
      hold.press(event.button == 0)
      @height = event.height
    }
    on.pointerup={hold.press(false)}
    on.pointerleave={hold.press(false)}
  >
    children()
  </div>
}
