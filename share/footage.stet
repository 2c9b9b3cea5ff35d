// Shots, described in words, and the clues in them. A form shows the message after each `where`.

pub const longest_shot = 30

// The page picks these at random for the rows that it adds to a form.
pub type RowId = Int where 0 <= it < 1 << 50

pub type Title = Text
  where not it.is_blank() and it.char_count() <= 60, "Enter a title of up to 60 characters."

pub type Prose = Text where it.char_count() <= 600, "Keep this to 600 characters."

pub type Detail = Text
  where not it.is_blank() and it.char_count() <= 140, "Say what's seen, in up to 140 characters."

// A shot's seconds are numbered from 1, so its length is also its last second.
pub type Second = Int where 1 <= it <= longest_shot, "Enter a number from 1 to 30."

// `points` is what a clue adds to a character's suspicion at the moment that it's seen.
pub table Strength | label: Str | points: Int {
  hint             | "Hint"     | 15
  lead             | "Lead"     | 35
  damning          | "Damning"  | 60
  alibi            | "Alibi"    | -40
}

pub table Framing | label: Str {
  wide            | "Wide"
  medium          | "Medium"
  close_up        | "Close-up"
  insert          | "Insert"
}

pub data Clue {
  key id: RowId,
  second: Second,
  character_id: Int,
  strength: Strength = :lead,
  detail: Detail,
}

pub type Clues = List<Clue> where it.size <= 5, "A shot can have up to 5 clues."

// The server numbers each shot as it's added.
pub data Shot {
  key id: Int = 0,
  title: Title,
  framing: Framing = :medium,
  description: Prose = "",
  length: Second,
  clues: Clues = [],
}

pub fn find_shot(shots: [Shot], id: Int) -> Shot? {
  claim if result is some(found) {
    found.id == id and shots.has(found)
  } else {
    every shot in shots { shot.id != id }
  }

  shots.first_where(shot => shot.id == id)
}
