// What a mentor gives every editor. A form shows the message that follows each `where`.
import ./assignment { Assignment, Goal }
import ./footage { Clue, Prose, RowId, Shot, Title, find_shot }

pub type Name = Text
  where not it.is_blank() and it.char_count() <= 30, "Enter a name of up to 30 characters."

pub data Character { key id: RowId, name: Name }

// A chart can keep six colors apart.
pub type Cast = List<Character> where it.size <= 6, "A story can have up to 6 characters."

pub data Story { title: Title, premise: Prose = "", cast: Cast = [] }

pub type Shots = List<Shot> where it.size <= 30, "A contest can have up to 30 shots."

pub data Brief { story: Story, shots: Shots = [], assignment: Assignment = Assignment {} }

pub fn Brief.is_same_exercise(self, other: Brief) -> Bool {
  // Only the title and the premise may differ, so a field that's added later has to be compared.
  spec retold = Story { ..@story, title: other.story.title, premise: other.story.premise }
  claim result == (other == Brief { ..self, story: retold })

  @assignment == other.assignment and @story.cast == other.story.cast and @shots == other.shots
}

// The character's position in the cast, which also chooses their color.
pub fn Brief.billing(self, character_id: Int) -> Size? {
  claim if result is some(billing) {
    @story.cast.get(billing)?.id == character_id
  } else {
    every character in @story.cast { character.id != character_id }
  }

  @story.cast.find_where(character => character.id == character_id)
}

pub fn Brief.name_of(self, character_id: Int) -> Text {
  @story.cast.first_where(character => character.id == character_id)?.name else "Someone"
}

// The name for the middle of a sentence, where "The driver" becomes "the driver".
pub fn Brief.mention(self, character_id: Int) -> Text {
  name = @name_of(character_id)
  if name.strip_prefix("The ") is some(rest) { "the {rest}" } else { name }
}

pub fn Brief.shot_title(self, shot_id: Int) -> Text {
  find_shot(@shots, shot_id)?.title else "A removed shot"
}

// The clue that the final shot has to show, as it is now, and its shot.
pub fn Brief.find_reveal(self) -> (Shot, Clue)? {
  claim if result is some((found_shot, found_clue)) {
    @assignment.the_reveal == :clue(found_shot.id, found_clue.id)
      and @shots.has(found_shot)
      and found_shot.clues.has(found_clue)
  }

  :clue(shot_id, clue_id) = @assignment.the_reveal else return none
  shot = try find_shot(@shots, shot_id)
  clue = try shot.clues.first_where(it => it.id == clue_id)
  (shot, clue)
}

pub fn Brief.describe(self, goal: Goal) -> Text {
  "{goal.aim.opening} {@mention(goal.character_id)} {goal.aim.closing}"
}
