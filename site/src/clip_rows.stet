// A clip has no id of its own, so the page gives one to each row of its list. A row then keeps its
// focus, and any drag that's under way, while its clip is trimmed or the others change.
import ../../share/cut { Clip }

pub data Row { key id: Int, position: Size, clip: Clip }

// Each clip takes over an earlier row that had some of its seconds, if there's one left.
pub fn rows_for(clips: [Clip], earlier: [Row]) -> List<Row> {
  var spare: List<Row> = copy earlier, rows = List<Row>()
  unused_id = (earlier.map(row => row.id).max() else 0) + 1
  for position, clip in clips {
    at = spare.find_where(row => row.clip.overlaps(clip))
    id = if at is some(found) { spare.remove(found).id } else { unused_id + position }
    rows.push(Row { id, position, clip })
  }

  rows
}
