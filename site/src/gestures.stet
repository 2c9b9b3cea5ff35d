// Tells a finger that has come to use a slider from one that has come to scroll past it.
import browser

type Finger = lifted | undecided | sliding | scrolling

// A finger that means to stay still moves by up to this many pixels.
const tremor = 5.0

pub helper slider_gesture() {
  var finger = Finger.lifted
  var has_stopped_a_scroll = false
  var pressed_at = (0.0, 0.0)
  var pointer_at = (0.0, 0.0)
  live sideways = (@pointer_at.0 - @pressed_at.0).abs()
  live up_or_down = (@pointer_at.1 - @pressed_at.1).abs()

  // Whether it would be a tap if the finger were lifted now.
  pub live is_tap = @finger == :undecided and @up_or_down <= tremor and not @has_stopped_a_scroll

  // Call this when the browser has moved a thumb. With no finger down, a mouse or a key did that.
  pub fn accept_slide() -> Bool {
    if @finger == :undecided and @sideways > max(@up_or_down, tremor) { @finger = :sliding }
    @finger is :lifted | :sliding
  }

  pub fn pointer_down(event: PointerEvent) {
    @pressed_at = (event.client_x, event.client_y)
    @pointer_at = @pressed_at
  }

  pub fn pointer_move(event: PointerEvent) { @pointer_at = (event.client_x, event.client_y) }

  // The browser has taken the finger over, though its slider may go on following that.
  pub fn pointer_cancel() {
    if @finger != :lifted { @finger = :scrolling }
  }

  pub fn touch_start(handle: EventHandle) {
    @finger = :undecided

    // A touch can't be canceled if it lands while the page is still gliding from a swipe.
    @has_stopped_a_scroll = browser.event_of(handle)?.cancelable == false
  }

  pub fn touch_end() { @finger = :lifted }
}
