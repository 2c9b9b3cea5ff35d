// A finished brief, which a mentor can load as a draft to run as it is or to learn from.
import ../share/assignment { Assignment, Goal }
import ../share/brief { Brief, Character, Story }
import ../share/footage { Clue, Detail, Second, Shot, Strength }

const driver = 1
const niece = 2
const doctor = 3
const housekeeper = 4

pub fn brief() -> Brief {
  Brief {
    story: Story {
      title: "The Harrow Sapphire",
      premise: "On a wet night at Harrow House, Lady Harrow's sapphire vanishes from her safe. Her niece took it. Send the audience after the driver, but play fair: when the truth comes, they should feel that they could have seen it.",
      cast: [
        Character { id: driver, name: "The driver" },
        Character { id: niece, name: "The niece" },
        Character { id: doctor, name: "The doctor" },
        Character { id: housekeeper, name: "The housekeeper" },
      ],
    },
    shots: shots(),
    assignment: Assignment {
      goals: [
        Goal { id: 1, aim: :mislead, character_id: driver },
        Goal { id: 2, aim: :plant, character_id: niece },
        Goal { id: 3, aim: :conceal, character_id: niece },
        Goal { id: 4, aim: :unmask, character_id: niece },
      ],
      shortest: 45,
      longest: 60,
      memory: 20,
      most_clips: 3,
      shortest_clip: 3,
      the_reveal: :clue(11, 7),
    },
  }
}

fn clue(second: Second, character_id: Int, strength: Strength, detail: Detail) -> Clue {
  Clue { id: second, second, character_id, strength, detail }
}

fn shots() -> List<Shot> {
  [
    Shot {
      id: 1,
      title: "Arrival",
      framing: :wide,
      length: 10,
      description: "Rain. A black car crunches up the drive, and the driver holds an umbrella for the guests.",
      clues: [clue(6, driver, :lead, "He studies the upstairs windows a little too long.")],
    },
    Shot {
      id: 2,
      title: "Dinner",
      framing: :medium,
      length: 12,
      description: "Candles and soup. Lady Harrow shows off the sapphire, and pockets the key to the safe.",
      clues: [
        clue(3, doctor, :hint, "The doctor asks what it's insured for."),
        clue(9, niece, :hint, "The niece's eyes follow the key."),
      ],
    },
    Shot {
      id: 3,
      title: "The glove box",
      framing: :insert,
      length: 6,
      description: "A hand gropes for a map, and the glove box falls open.",
      clues: [clue(4, driver, :lead, "It's stuffed with losing betting slips.")],
    },
    Shot {
      id: 4,
      title: "The garage",
      framing: :medium,
      length: 12,
      description: "One bare bulb. The driver checks that he's alone.",
      clues: [
        clue(3, driver, :damning, "He slips a velvet case out of his coat."),
        clue(10, driver, :alibi, "He opens it. It's a harmonica."),
      ],
    },
    Shot {
      id: 5,
      title: "The back stairs",
      framing: :wide,
      length: 9,
      description: "Midnight. A candle climbs the servants' staircase.",
      clues: [
        clue(2, housekeeper, :lead, "The housekeeper has a key to every door."),
        clue(7, driver, :hint, "A peaked cap hangs on the banister."),
      ],
    },
    Shot {
      id: 6,
      title: "The phone call",
      framing: :close_up,
      length: 11,
      description: "The driver whispers into the hall telephone, his back to the library door.",
      clues: [
        clue(4, driver, :lead, "“You'll have your money by Friday.”"),
        clue(9, doctor, :lead, "Behind the door, the doctor is listening."),
      ],
    },
    Shot {
      id: 7,
      title: "The nightcap",
      framing: :insert,
      length: 6,
      description: "A glass of warm milk waits on a silver tray.",
      clues: [clue(3, doctor, :damning, "The doctor adds ten drops from a brown bottle.")],
    },
    Shot {
      id: 8,
      title: "The terrace",
      framing: :wide,
      length: 8,
      description: "The rain has stopped. Someone is smoking by the balustrade, far from the house.",
      clues: [clue(5, niece, :alibi, "It's the niece's red coat, as the clock strikes one.")],
    },
    Shot {
      id: 9,
      title: "Footprints",
      framing: :insert,
      length: 7,
      description: "A torch beam follows mud across the study carpet.",
      clues: [
        clue(2, driver, :lead, "They were made by a chauffeur's boots."),
        clue(6, niece, :lead, "The stride is far too short for a man."),
      ],
    },
    Shot {
      id: 10,
      title: "The empty safe",
      framing: :close_up,
      length: 8,
      description: "The door swings open on bare velvet. Somewhere in the house, Lady Harrow screams.",
    },
    Shot {
      id: 11,
      title: "The morning train",
      framing: :close_up,
      length: 10,
      description: "Steam and sunlight. The niece settles by the window, and peels off her gloves.",
      clues: [clue(7, niece, :damning, "Something blue glitters in her palm.")],
    },
  ]
}
