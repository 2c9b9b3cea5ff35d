import ../../share/examples { clip, garage, hall }

test "a row keeps its id through a trim, a move or a split, and no other clip inherits it" {
  (early, middle, late) = (clip(garage, 1, 4), clip(hall, 1, 8), clip(garage, 5, 10))
  rows = rows_for([early, middle, late], [])
  for (clips, ids) in [
    ([early, middle, late], [1, 2, 3]),
    ([clip(garage, 4, 4), middle, clip(garage, 5, 6)], [1, 2, 3]),
    ([late, early, middle], [3, 1, 2]),
    ([clip(garage, 1, 2), clip(garage, 3, 4), late], [1, 5, 3]),
    ([late, clip(3, 1, 2), middle], [3, 5, 2]),
  ] {
    expect rows_for(clips, rows).map(row => row.id) == ids
  }
}
