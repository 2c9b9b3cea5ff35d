import ./cut { frames }
import ./footage { Second, Strength }

const driver = 1
const niece = 2

fn clue(second: Second, character_id: Int, strength: Strength) -> Clue {
  Clue { id: second, second, character_id, strength, detail: "Something" }
}

fn two_shots() -> List<Shot> {
  [
    Shot { id: 1, title: "Garage", length: 10, clues: [clue(4, driver, :damning)] },
    Shot {
      id: 2,
      title: "Hall",
      length: 8,
      clues: [clue(2, niece, :lead), clue(8, driver, :alibi)],
    },
  ]
}

fn clip(shot_id: Int, first: Second, last: Second) -> Clip { Clip { shot_id, first, last } }

fn arrivals(clips: [Clip]) -> List<Int> { sightings(two_shots(), clips).map(seen => seen.at) }

test "a clue on the first or last kept second is learned, and one just outside isn't" {
  expect arrivals([clip(1, 4, 10)]) == [1]
  expect arrivals([clip(1, 1, 4)]) == [4]
  expect arrivals([clip(1, 4, 4)]) == [1]
  expect arrivals([clip(1, 5, 10)]).is_empty()
  expect arrivals([clip(1, 1, 3)]).is_empty()
  expect arrivals([]).is_empty()
}

test "order decides when each clue arrives" {
  expect arrivals([clip(1, 3, 7), clip(2, 1, 8)]) == [2, 7, 13]
  expect arrivals([clip(2, 1, 8), clip(1, 3, 7)]) == [2, 8, 10]
}

test "a clue fades evenly, and an alibi takes suspicion down to zero but no further" {
  learned = sightings(two_shots(), [clip(1, 3, 7), clip(2, 1, 8)])
  levels = [1, 2, 3, 12, 13].map(now => suspicion(learned, driver, now, 20))
  expect levels == [0, 60, 57, 30, 0]
  expect [6, 7, 8, 26, 27].map(now => suspicion(learned, niece, now, 20)) == [0, 35, 33, 1, 0]
}

expect prime_suspect([19, 0]) is none
expect prime_suspect([20, 0]) == 0
expect prime_suspect([35, 36, 2]) == 1
expect prime_suspect([35, 2, 35]) is none
expect prime_suspect([]) is none

data Trim { is_garage: Bool, from: Second, to: Second }

test "the viewer learns what someone who watched every frame would" (trims: List<Trim>) {
  clips = trims.map(
    it => clip(if it.is_garage { 1 } else { 2 }, min(it.from, it.to), max(it.from, it.to))
  )
  var watched = List<(Int, Clue)>()
  for index, frame in frames(clips) {
    for shown in two_shots()[frame.shot_id - 1].clues {
      if shown.second == frame.second { watched.push((index + 1, shown)) }
    }
  }

  expect sightings(two_shots(), clips).map(seen => (seen.at, copy seen.clue)) == watched
}
