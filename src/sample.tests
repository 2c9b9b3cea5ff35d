// The sample's shots, and the cuts of it that scenes share.
import ../share/cut { Clip, running_time }
import ../share/examples { clip }
import ../share/scoring { score }
import ./review

pub const arrival = 1
pub const dinner = 2
pub const glove_box = 3
pub const garage = 4
pub const phone_call = 6
pub const terrace = 8
pub const footprints = 9
pub const safe = 10
pub const train = 11

pub fn whole(shot_id: Int) -> Clip { clip(shot_id, 1, brief().shots[shot_id - 1].length) }

// This runs for 52 s, and scores 84.
pub fn plain_cut() -> List<Clip> { [garage, dinner, phone_call, footprints, train].map(whole) }

// This runs for 52 s, and scores 85.
pub fn intercut() -> List<Clip> {
  [
    clip(garage, 1, 6), whole(dinner), whole(phone_call), whole(footprints), clip(garage, 7, 12),
    clip(train, 1, 4), clip(train, 5, 10),
  ]
}

// This runs for 45 s and scores 98, but has three clips of one second.
pub fn flashes() -> List<Clip> {
  [
    clip(garage, 3, 3),
    whole(arrival),
    whole(glove_box),
    clip(dinner, 9, 9),
    clip(phone_call, 1, 8),
    whole(safe),
    clip(footprints, 2, 2),
    whole(train),
  ]
}

// This runs for 48 s and scores 96, but lacks the reveal.
pub fn unrevealing() -> List<Clip> {
  [
    clip(garage, 3, 9), whole(arrival), whole(glove_box), clip(phone_call, 1, 8), whole(safe),
    clip(dinner, 8, 12), clip(footprints, 3, 6),
  ]
}

// This runs for 45 s, keeps the rules and scores 100.
pub fn tight_cut() -> List<Clip> {
  [
    clip(garage, 3, 8), clip(dinner, 8, 12), clip(glove_box, 1, 4), clip(arrival, 1, 9),
    whole(phone_call), whole(train),
  ]
}

// The sample, with the oddest shots that there can be as its first four. Each has all the clues
// that it may, in its last second, about someone with the longest name.
pub fn with_odd_shots() -> Brief {
  var brief = brief()
  brief.story.cast[3].name = "M".repeat(30)
  character_id = brief.story.cast[3].id
  shapes: List<(Text, Int)> = [
    ("W".repeat(60), 30),
    ("A", 1),
    ("Wide wet way ".repeat(4), 2),
    ("Rain on the old roof", 21),
  ]
  for i, (title, length) in shapes {
    clues =
      List.filled_by(5, id => Clue { id, second: length, character_id, detail: "W".repeat(140) })
    brief.shots[i] = Shot { id: i + 1, title, length, clues }
  }

  brief
}

pub const long_title = "The Long Wet Night of the Harrow Sapphire, and What Followed"

expect long_title.char_count() == 60

expect review.mistake(brief()) is none and review.still_needed(brief()).is_empty()

test "the sample can be cut for full marks, though not by leaving its shots whole" {
  trimmed = [
    clip(4, 3, 9), clip(3, 1, 6), clip(2, 7, 12), clip(6, 3, 8), clip(1, 4, 10), clip(9, 1, 5),
    clip(11, 1, 10),
  ]
  expect running_time(trimmed) == 47 and score(brief(), trimmed) == 100

  untrimmed = trimmed.map(it => whole(it.shot_id))
  expect running_time(untrimmed) == 68 and score(brief(), untrimmed) < 90
}
