// A small contest for every test to share, with figures that are easy to work out by hand.
import ./assignment { Aim, Assignment, Goal }
import ./brief { Brief, Character, Story }
import ./cut { Clip }
import ./footage { Clue, Second, Shot, Strength }

pub const driver = 1
pub const niece = 2

pub const garage = 1
pub const hall = 2
pub const study = 3

fn clue(second: Second, character_id: Int, strength: Strength, detail: Str) -> Clue {
  Clue { id: second, second, character_id, strength, detail }
}

pub fn goal(aim: Aim, character_id: Int) -> Goal { Goal { id: Int(aim), aim, character_id } }

// A clue fades in 10 seconds, so a damning one loses 6 points a second, and an alibi 4.
pub fn the_will() -> Brief {
  cast = [Character { id: driver, name: "The driver" }, Character { id: niece, name: "The niece" }]
  Brief {
    story: Story { title: "The Will", premise: "Someone has burned it.", cast: copy cast },
    shots: [
      Shot {
        id: garage,
        title: "Garage",
        length: 10,
        clues: [clue(4, driver, :damning, "Ash on his cuff")],
      },
      Shot {
        id: hall,
        title: "Hall",
        length: 8,
        clues: [clue(2, niece, :hint, "She hums"), clue(8, driver, :alibi, "He's outside")],
      },
      Shot {
        id: study,
        title: "Study",
        length: 6,
        clues: [clue(5, niece, :damning, "Her matches")],
      },
    ],
    assignment: Assignment {
      goals: [goal(:mislead, driver), goal(:unmask, niece)],
      shortest: 8,
      longest: 16,
      memory: 10,
    },
  }
}

pub fn clip(shot_id: Int, first: Second, last: Second) -> Clip { Clip { shot_id, first, last } }

// The driver is suspected for all 7 seconds before the final shot, and the niece at the end.
pub fn perfect_cut() -> List<Clip> { [clip(garage, 4, 8), clip(hall, 1, 2), clip(study, 5, 6)] }

// The driver is suspected in 7 of the 10 seconds before the final shot, which scores 85.
pub fn slow_cut() -> List<Clip> { [clip(garage, 1, 10), clip(study, 1, 6)] }

// The driver is suspected in all 7 seconds, but the ending is trimmed away, which scores 50.
pub fn endless_cut() -> List<Clip> { [clip(garage, 4, 10), clip(study, 1, 4)] }

// As many characters, shots, seconds, clues and goals as a brief can have.
pub fn largest_brief() -> Brief {
  cast = List.filled_by(6, i => Character { id: i, name: "Wilhelmina Featherstonehaugh {i}" })
  shots = List.filled_by(30, i => Shot {
    id: i + 1,
    title: "The long walk from the boathouse to the east wing, take {i + 1}",
    description: "Fog. ".repeat(120),
    length: 30,
    clues: List.filled_by(
      5,
      j => clue(j * 6 + 1, (i + j) % 6, Strength.all[j % 4], "Mud. ".repeat(28)),
    ),
  })

  goals = Aim.all.map(aim => goal(aim, Int(aim)))
  Brief {
    story: Story { title: "The Longest Night ".repeat(3), premise: "Rain. ".repeat(100), cast },
    shots,
    assignment: Assignment { goals, shortest: 2, longest: 300, memory: 120, most_clips: 4 },
  }
}

// Four clips from each of those shots, which run for the 300 seconds that a cut may.
pub fn busiest_cut() -> List<Clip> {
  List.filled_by(120, i => clip(1 + i % 30, 1 + i / 30 * 6, 2 + i / 30 * 6 + i % 2))
}
