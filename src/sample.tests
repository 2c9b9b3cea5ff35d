import ../share/cut { running_time }
import ../share/examples { clip }
import ../share/scoring { score }
import ./review

expect review.mistake(brief()) is none and review.still_needed(brief()).is_empty()

test "the sample can be cut for full marks, though not by leaving its shots whole" {
  trimmed = [
    clip(4, 3, 9), clip(3, 1, 6), clip(2, 7, 12), clip(6, 3, 8), clip(1, 4, 10), clip(9, 1, 5),
    clip(11, 1, 10),
  ]
  expect running_time(trimmed) == 47 and score(brief(), trimmed) == 100

  whole = trimmed.map(it => clip(it.shot_id, 1, brief().shots[it.shot_id - 1].length))
  expect running_time(whole) == 68 and score(brief(), whole) < 90
}
