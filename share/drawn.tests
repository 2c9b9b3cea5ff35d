// Contests that are drawn at random, for tests that need more than the ones in examples.tests.
// Shots are short and ids are few, so that clues share a second, characters tie, and one kind of id
// is often equal to another kind, or to a position.
import random { Rng }
import ./assignment { Aim, Assignment, Goal }
import ./brief { Brief, Character, Story }
import ./cut { Clip }
import ./footage { Clue, Shot, Strength }

// A brief of 2 to 6 characters and 2 to 8 shots, and a cut of it, which may be empty.
pub fn contest(seed: u64) -> (Brief, List<Clip>) {
  var rng = random.new(seed)
  cast = ids(edit rng, 2 + rng.below(5)).map(id => Character { id, name: "Character {id}" })
  shots = ids(edit rng, 2 + rng.below(7)).map(id => shot(edit rng, id, cast))
  goals = ids(edit rng, 1 + rng.below(5))
    .map(id => Goal { id, aim: one_of(edit rng, Aim.all), character_id: one_of(edit rng, cast).id })

  memory = one_of(edit rng, [5, 6, 7, 9, 12, 20, 120])
  clips = cut_of(edit rng, shots)
  assignment = Assignment { goals, shortest: 2, longest: 300, memory, most_clips: 4 }
  (Brief { story: Story { title: "Drawn", cast }, shots, assignment }, clips)
}

fn shot(edit rng: Rng, id: Int, cast: [Character]) -> Shot {
  length = 1 + rng.below(6)
  clues = ids(edit rng, rng.below(6)).map(clue_id => Clue {
    id: clue_id,
    second: 1 + rng.below(length),
    character_id: one_of(edit rng, cast).id,
    strength: one_of(edit rng, Strength.all),
    detail: "Something",
  })

  Shot { id, title: "Shot {id}", length, clues }
}

fn cut_of(edit rng: Rng, shots: [Shot]) -> List<Clip> {
  var clips = List<Clip>()
  for chosen in shots.filter(_ => rng.below(4) > 0) {
    var from = 1
    for _ in 0..one_of(edit rng, [1, 2, 4]) {
      if from > chosen.length { break }
      first = if rng.below(2) == 0 { from } else { from + rng.below(chosen.length - from + 1) }
      last = if rng.below(3) == 0 {
        chosen.length
      } else {
        first + rng.below(chosen.length - first + 1)
      }

      clips.push(Clip { shot_id: chosen.id, first, last })
      from = last + 1
    }
  }

  // In the rest, each shot's clips stay together, as a split leaves them.
  if rng.below(4) > 0 { rng.shuffle(edit clips) }
  clips
}

// Different ids, in no order.
fn ids(edit rng: Rng, count: Int) -> List<Int> {
  var all: List<Int> = [0, 1, 2, 3, 4, 5, 6, 7, 40, (1 << 50) - 1]
  rng.shuffle(edit all)
  all.truncate(count)
  all
}

fn one_of<T: Copy>(edit rng: Rng, choices: [T]) -> T { choices[rng.below(choices.size)] }
