import ./examples { clip, garage, hall, the_will }

// The garage has 10 seconds.
fn unused(clips: [Clip]) -> Clip? { longest_unused(the_will().shots[0], clips) }

expect unused([clip(hall, 1, 8)]) == clip(garage, 1, 10)
expect unused([clip(garage, 4, 7)]) == clip(garage, 1, 3)
expect unused([clip(garage, 4, 6)]) == clip(garage, 7, 10)
expect unused([clip(garage, 8, 8), clip(garage, 3, 3)]) == clip(garage, 4, 7)
expect unused([clip(garage, 1, 9)]) == clip(garage, 10, 10)
expect unused([clip(garage, 6, 10), clip(garage, 1, 5)]) is none
