import ./examples { clip, garage, hall, perfect_cut, study }

fn order_after(change: Change) -> List<Int> {
  var clips = perfect_cut()
  change.apply(edit clips)
  clips.map(it => it.shot_id)
}

expect order_after(:move(study, garage)) == [study, garage, hall]
expect order_after(:move(garage, study)) == [hall, garage, study]
expect order_after(:move(garage, none)) == [hall, study, garage]
expect order_after(:remove(hall)) == [garage, study]
expect order_after(:add(clip(garage, 1, 2))) == [garage, hall, study]
expect order_after(:replace(perfect_cut(), [clip(hall, 1, 2)])) == [hall]
expect order_after(:replace(perfect_cut()[..2], [])) == [garage, hall, study]
expect order_after(:trim(clip(9, 1, 2))) == [garage, hall, study]

test "making a change twice is the same as making it once" (change: Change) {
  var once = perfect_cut()
  change.apply(edit once)
  var twice = copy once
  change.apply(edit twice)
  expect twice == once
}
