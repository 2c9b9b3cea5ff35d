// An editor's cutting room, for the scenes that work in one.
import test_tabs { BoundingBox, BrowserTab, css, open_blank_tab }
import server/scenarios { TestClient }
import ../share/brief { Brief }
import ../share/cut { Clip }
import ./bench
import ./people { invited }
import ./sample
import ./scenes { mentor, opened, save_work }

pub data Room { id: Text, mia: TestClient, editor: TestClient, editor_id: Text, tab: BrowserTab }

pub fn Room.new(
  clips: List<Clip>,
  brief: Brief = sample.brief(),
  has_touch_screen: Bool = false,
) -> Room {
  (mia, (editor, editor_id)) = (mentor("mia"), invited("cy"))
  id = opened(mia, brief)
  save_work(editor, id, clips)
  address = "/contests/{id}/cutting-room"
  if not has_touch_screen {
    return Room { id, mia, editor, editor_id, tab: editor.open_tab(address) }
  }

  // The first tab signs this browser in.
  editor.open_tab("/guide", browser: "touch").close()
  tab = open_blank_tab("touch")
  tab.add_touch_screen()
  tab.visit(address)
  Room { id, mia, editor, editor_id, tab }
}

pub fn Room.saved(self) -> List<Clip> { @editor.send(Server.bench.clips(@id)) }

// Moves the clip that's `number`th in the cut, with the keyboard.
pub fn Room.move(self, number: Int, key: Str, steps: Int) {
  @tab.focus(css(".clips > li:nth-child({number}) > button"))
  @tab.press("space")
  for _ in 0..steps { @tab.press(key) }
  @tab.press("space")
}

// The running time and the score.
pub fn Room.figures(self) -> Text {
  @tab.texts(css(".running-time strong")).join("")
    + ", "
    + @tab.texts(css(".score strong")).join("")
}

// Resizes the window, and has it show the list of clips.
pub fn Room.show_cut(self, width: Int, height: Int = 800) {
  @tab.resize(width, height)
  if width < 1024 { @tab.press_in("Show Your cut", "enter") }
}

// Something in the card of the clip that's `number`th in the cut.
pub fn in_card(number: Int, selector: Str) -> Text {
  css(".clips > li:nth-child({number}) :is({selector})")
}

pub fn Room.slider(self, number: Int) -> BoundingBox {
  @tab.bounding_box(in_card(number, ".trimmer"))
}

// Turns the wheel at the window's middle, which is over the list of clips if it's narrow.
pub fn Room.scroll(self, down: F64) { @tab.scroll_by(css(".sequence"), 0.0, down) }

// Scrolls until this clip's slider is as near to this height in the window as it can be.
pub fn Room.scroll_to(self, number: Int, y: F64) { @scroll(@slider(number).y - y) }

// In pixels, from the window's top left corner.
pub data Point { x: F64, y: F64 }

pub fn Point.plus(self, right: F64, down: F64) -> Point { Point { x: @x + right, y: @y + down } }

pub type Thumb = first | last

// Where the middle of a clip's thumb is when it's at this second.
pub fn Room.thumb(self, number: Int, thumb: Thumb, second: Int) -> Point {
  (slider, cells) = (@slider(number), @tab.count(in_card(number, ".cell")))
  along = (slider.width - 32.0) * F64(second - 1) / F64(max(cells - 1, 1))
  Point {
    x: slider.x + along + if thumb == :first { 8.0 } else { 24.0 },
    y: slider.y + slider.height / 2.0,
  }
}

pub type Pointer = mouse | finger

pub fn Room.press(self, pointer: Pointer, at: Point) {
  y = at.y - @tab.bounding_box(css("body")).y
  match pointer {
    :finger => @tab.finger_down(css("body"), at.x, y)
    :mouse => {
      @tab.point_at(css("body"), at.x, y)
      @tab.pointer_down()
    }
  }
}

pub fn Room.drag(self, pointer: Pointer, to: Point) {
  y = to.y - @tab.bounding_box(css("body")).y
  match pointer {
    :finger => @tab.finger_move(css("body"), to.x, y)
    :mouse => @tab.point_at(css("body"), to.x, y)
  }
}

pub fn Room.let_go(self, pointer: Pointer) {
  match pointer {
    :finger => @tab.finger_up()
    :mouse => @tab.pointer_up()
  }
}

// Puts a finger on the first point, slides it to each of the others, and lifts it.
pub fn Room.swipe(self, path: [Point]) {
  @press(:finger, path[0])
  for point in path[1..] { @drag(:finger, point) }
  @let_go(:finger)
}
