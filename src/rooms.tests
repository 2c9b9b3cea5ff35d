// An editor's cutting room, for the scenes that work in one.
import calls { Edit }
import test_tabs { BoundingBox, BrowserTab, css, open_blank_tab }
import server/scenarios { TestClient }
import ../share/brief { Brief }
import ../share/changes { Change }
import ../share/cut { Clip }
import ./account { joined }
import ./bench
import ./contests
import ./notes
import ./people { id_of }
import ./sample
import ./scenes { drafted, hand_in, mentor, opened, save_work }

// ## Opening a room

// `tab` shows the editor's cutting room in the contest with this id, which Mia has set.
pub data Room { id: Text, mia: TestClient, editor: TestClient, tab: BrowserTab }

// Cy's room in an open contest, where these clips are his work.
pub fn Room.new(
  work: List<Clip>,
  brief: Brief = sample.brief(),
  has_touch_screen: Bool = false,
) -> Room {
  (mia, cy) = (mentor("mia"), joined("cy"))
  id = opened(mia, brief)
  if not work.is_empty() { save_work(cy, id, work) }
  if not has_touch_screen {
    return Room { id, mia, editor: cy, tab: cy.open_tab(address_of(id)) }
  }

  // The first tab signs this browser in.
  cy.open_tab("/guide", browser: "touch").close()
  tab = open_blank_tab("touch")
  tab.add_touch_screen()
  tab.visit(address_of(id))
  Room { id, mia, editor: cy, tab }
}

// Mia's room in a draft of her own.
pub fn Room.try_out(brief: Brief = sample.brief()) -> Room {
  mia = mentor("mia")
  id = drafted(mia, brief)
  Room { id, mia, editor: mia, tab: mia.open_tab(address_of(id)) }
}

// The same room, on the editor's other device.
pub fn Room.on_phone(self) -> Room {
  Room { ..self, tab: @editor.open_tab(address_of(@id), browser: "phone") }
}

fn address_of(id: Str) -> Text { "/contests/{id}/cutting-room" }

// ## On the server

pub fn Room.saved(self) -> List<Clip> { @editor.send(Server.bench.clips(@id)) }

// Makes an edit, as the editor's other device would.
pub fn Room.apply(self, change: Change) { @editor.send(Server.bench.apply(@id, change)) }

// Makes these clips the editor's work, and loads the room again.
pub fn Room.start_over(self, work: List<Clip>) {
  save_work(@editor, @id, work)
  @tab.reload()
}

// Hands in the saved work, and loads the room again.
pub fn Room.hand_in_work(self, title: Str) {
  hand_in(@editor, @id, @saved(), title)
  @tab.reload()
}

// Mia changes her note to Cy, which is about the work that he has saved.
pub fn Room.write_note(self, was: Str, now: Str) {
  _ = @mia.send(Server.notes.save(@id, id_of(@mia, "cy"), @saved(), Edit.of(was, now)))
}

pub fn Room.close_contest(self) { @mia.send(Server.contests.close(@id)) }

// ## What it shows

// The running time and the score, as in "52 s, 84".
pub fn Room.figures(self) -> Text {
  (@tab.texts(css(".running-time strong")) + @tab.texts(css(".score strong"))).join(", ")
}

// What it says of the running time, as in "52 s within 45 to 60 s".
pub fn Room.timing(self) -> Text { @tab.texts(css(".running-time p")).join("") }

// What each goal earns.
pub fn Room.percents(self) -> List<Text> { @tab.texts(css(".percent")) }

// The cutting rules that it says are broken.
pub fn Room.objections(self) -> List<Text> { @tab.texts(css(".rule-checks .broken")) }

// Each clip's title.
pub fn Room.titles(self) -> List<Text> { @tab.texts(css(".clip h3")) }

// Each clip's seconds, as in "Seconds 5–10 of 10 · 6 s".
pub fn Room.kept(self) -> List<Text> { @tab.texts(css(".kept")) }

// ## Working in it

pub fn Room.split(self, name: Str, second: Int) {
  @tab.click("Split {name}")
  @tab.click("Split after second {second}")
}

// Moves the clip that's `number`th in the cut, with the keyboard.
pub fn Room.move(self, number: Int, key: Str, steps: Int) {
  @tab.focus(css(".clips > li:nth-child({number}) > button"))
  @tab.press("space")
  for _ in 0..steps { @tab.press(key) }
  @tab.press("space")
}

// ## Pointing at it, which takes Chromium

// These include the widths at which the toolbar's rows only just fit, and what a scrollbar leaves
// of the narrowest.
pub const toolbar_widths: [Int] = [
  305, 320, 340, 360, 375, 390, 430, 600, 1024, 1100, 1270, 1300, 1330, 1340, 1400,
]

// Resizes the window, and has it show the list of clips.
pub fn Room.show_cut(self, width: Int, height: Int = 800) {
  @tab.resize(width, height)
  if width < 1024 { @tab.press_in("Show Your cut", "enter") }
}

// Something in the card of the clip that's `number`th in the cut.
pub fn in_card(number: Int, selector: Str) -> Text {
  css(".clips > li:nth-child({number}) :is({selector})")
}

pub fn Room.slider(self, number: Int) -> BoundingBox {
  @tab.bounding_box(in_card(number, ".trimmer"))
}

// Turns the wheel at the window's middle, which is over the list of clips if it's narrow.
pub fn Room.scroll(self, down: F64) { @tab.scroll_by(css(".sequence"), 0.0, down) }

// Scrolls until this clip's slider is as near to this height in the window as it can be.
pub fn Room.scroll_to(self, number: Int, y: F64) { @scroll(@slider(number).y - y) }

// In pixels, from the window's top left corner.
pub data Point { x: F64, y: F64 }

pub fn Point.plus(self, right: F64, down: F64) -> Point { Point { x: @x + right, y: @y + down } }

pub type Thumb = first | last

// Where the middle of a clip's thumb is when it's at this second.
pub fn Room.thumb(self, number: Int, thumb: Thumb, second: Int) -> Point {
  (slider, cells) = (@slider(number), @tab.count(in_card(number, ".cell")))
  along = (slider.width - 32.0) * F64(second - 1) / F64(max(cells - 1, 1))
  Point {
    x: slider.x + along + if thumb == :first { 8.0 } else { 24.0 },
    y: slider.y + slider.height / 2.0,
  }
}

// An interrupted finger is never lifted, since the browser cancels its touch.
pub type Pointer = mouse | finger | interrupted_finger

pub fn Room.press(self, pointer: Pointer, at: Point) {
  y = at.y - @tab.bounding_box(css("body")).y
  match pointer {
    :finger | :interrupted_finger => @tab.finger_down(css("body"), at.x, y)
    :mouse => {
      @tab.point_at(css("body"), at.x, y)
      @tab.pointer_down()
    }
  }
}

pub fn Room.drag(self, pointer: Pointer, to: Point) {
  y = to.y - @tab.bounding_box(css("body")).y
  match pointer {
    :finger | :interrupted_finger => @tab.finger_move(css("body"), to.x, y)
    :mouse => @tab.point_at(css("body"), to.x, y)
  }
}

pub fn Room.let_go(self, pointer: Pointer) {
  match pointer {
    :finger => @tab.finger_up()
    :interrupted_finger => @tab.cancel_touch()
    :mouse => @tab.pointer_up()
  }
}

// Presses a clip's thumb at the first of these seconds, drags it through the rest, and holds it.
pub fn Room.hold_thumb(self, pointer: Pointer, number: Int, thumb: Thumb, seconds: [Int]) {
  @press(pointer, @thumb(number, thumb, seconds[0]))
  for second in seconds[1..] { @drag(pointer, @thumb(number, thumb, second)) }
}

pub fn Room.drag_thumb(self, pointer: Pointer, number: Int, thumb: Thumb, seconds: [Int]) {
  @hold_thumb(pointer, number, thumb, seconds)
  @let_go(pointer)
}

// Puts a finger on the first point, slides it to each of the others, and lifts it.
pub fn Room.swipe(self, path: [Point]) {
  @press(:finger, path[0])
  for point in path[1..] { @drag(:finger, point) }
  @let_go(:finger)
}
