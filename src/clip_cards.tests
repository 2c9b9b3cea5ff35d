// Each clip's controls fit in its card, however narrow that is.
import test_tabs { BoundingBox, css }
import server/scenarios
import ../share/brief { Brief }
import ../share/examples { clip }
import ./main { play }
import ./rooms { Room, in_card }
import ./sample { plain_cut, train, with_odd_shots }

with scenarios, test_tabs

fn is_inside(part: BoundingBox, whole: BoundingBox) -> Bool {
  whole.x <= part.x
    and part.x + part.width <= whole.x + whole.width
    and whole.y <= part.y
    and part.y + part.height <= whole.y + whole.height
}

// Expects all of this clip's parts to be in its card, and that to be no wider than its pane.
fn expect_to_fit(room: Room, number: Int) {
  card = room.tab.bounding_box(css(".clips > li:nth-child({number})"))
  parts = room.tab.bounding_boxes(in_card(number, "h3, .kept, .badge, .strip, input, button"))
  expect parts.filter(part => not is_inside(part, card)) == []
  expect not room.tab.overflows_horizontally(css("html, .sequence"))
}

// The sample, with the longest title and the longest shot that there can be.
fn with_long_train() -> Brief {
  var brief = sample.brief()
  brief.shots[train - 1].title = "W".repeat(60)
  brief.shots[train - 1].length = 30
  brief
}

test "the final clip's controls are in its card, and can be used" {
  set_time_limit(2m)
  brief = each(sample.brief(), with_long_train())
  play(() => {
    shot = brief.shots[train - 1]
    work = plain_cut()[..4].map(it => it) + [clip(train, 1, shot.length)]
    room = Room(work, brief)
    for width in [320, 360, 1024, 1080, 1152] {
      room.show_cut(width, 768)
      room.scroll(5000.0)
      expect_to_fit(room, 5)
      room.drag_thumb(:mouse, 5, :first, [1, 3])
      room.drag_thumb(:mouse, 5, :last, [shot.length, 8])
      room.split(shot.title, 5)
      room.tab.click("Take out {shot.title} 6–8")
      expect room.saved()[4..] == [clip(train, 3, 5)]
      for _ in 0..4 { room.tab.press_in("Undo", "control+z") }
    }
  })
}

// Every fortieth, and those where the columns are narrowest and the layout changes.
fn widths() -> List<Int> { List.filled_by(28, i => 320 + 40 * i) + [375, 1023, 1024] }

test "at any width, every clip fits in its card, whatever its shot and whichever is final" {
  set_time_limit(5m)
  (final_id, has_touch_screen) = (each(1..=4), each(false, true))
  play(() => {
    clips = [clip(1, 10, 29), clip(2, 1, 1), clip(3, 1, 1), clip(4, 10, 21)]
    room = Room(
      clips.sorted_by(it => it.shot_id == final_id),
      brief: with_odd_shots(),
      has_touch_screen: has_touch_screen,
    )
    for width in widths() {
      room.show_cut(width)
      for number in 1..=4 { expect_to_fit(room, number) }
    }

    room.close_contest()
    room.tab.reload()
    for width in [320, 1024] {
      room.tab.resize(width, 800)
      expect not room.tab.overflows_horizontally(css("html, .sequence, .fixed-clips .clip"))
    }
  })
}
