import ./examples { clip, garage, hall, perfect_cut, study }

fn order_after(change: Change) -> List<Int> { after(perfect_cut(), [change]).map(it => it.shot_id) }

// That shot's clip in the perfect cut.
fn of(shot_id: Int) -> Clip { perfect_cut()[shot_id - 1] }

expect order_after(:move(of(study), of(garage))) == [study, garage, hall]
expect order_after(:move(of(garage), of(study))) == [hall, garage, study]
expect order_after(:move(of(garage), none)) == [hall, study, garage]
expect order_after(:remove([of(hall)])) == [garage, study]
expect order_after(:add(clip(garage, 1, 4))) == [garage, hall, study]
expect order_after(:add(clip(garage, 1, 3))) == [garage, hall, study, garage]
expect order_after(:replace(perfect_cut(), [clip(hall, 1, 2)])) == [hall]
expect order_after(:replace(perfect_cut()[..2], [])) == [garage, hall, study]
expect order_after(:trim(clip(9, 1, 3), clip(9, 1, 2))) == [garage, hall, study]
expect order_after(:trim(of(hall), clip(study, 1, 2))) == [garage, hall, study]

test "making a change twice is the same as making it once" (change: Change) {
  expect after(perfect_cut(), [change, change]) == after(perfect_cut(), [change])
}

// ## Several clips from one shot

const early: Clip = Clip { shot_id: garage, first: 1, last: 3 }
const late: Clip = Clip { shot_id: garage, first: 6, last: 10 }

fn intercut() -> List<Clip> { [late, of(hall), early] }

test "each clip of a shot is moved, trimmed or taken out on its own" {
  expect after(intercut(), [:move(early, late)]) == [early, late, of(hall)]
  expect after(intercut(), [:trim(early, clip(garage, 1, 5))])
    == [late, of(hall), clip(garage, 1, 5)]
  expect after(intercut(), [:remove([early])]) == [late, of(hall)]
  expect after(intercut(), [:remove([early, late])]) == [of(hall)]
}

test "a split's two parts take the clip's place" {
  expect after(intercut(), [:split(late, 6)])
    == [clip(garage, 6, 6), clip(garage, 7, 10), of(hall), early]
  expect after(intercut(), [:split(early, 2)])
    == [late, of(hall), clip(garage, 1, 2), clip(garage, 3, 3)]
  for second in [5, 10, Int.max_value()] {
    expect after(intercut(), [:split(late, second)]) == intercut()
  }
}

test "a change does nothing if it names a clip that isn't there, or takes another's second" {
  gone = clip(garage, 1, 2)
  changes: List<Change> = [
    :trim(gone, clip(garage, 2, 2)),
    :split(gone, 1),
    :move(gone, late),
    :move(late, gone),
    :move(late, late),
    :remove([gone]),
    :trim(early, clip(garage, 1, 6)),
    :trim(late, clip(garage, 3, 10)),
    :add(clip(garage, 4, 6)),
  ]
  for change in changes { expect after(intercut(), [change]) == intercut() }
}
