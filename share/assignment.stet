// What a cut is asked to do, and how long it may take to do it.
import ./footage { RowId }
import ./viewer { Memory }

// A goal reads as its aim's `opening`, the character's name and then its `closing`.
pub table Aim | opening: Str                 | closing: Str {
  mislead     | "Viewers suspect"            | "until the final shot"
  conceal     | "Viewers overlook"           | "until the final shot"
  plant       | "Viewers see a clue against" | "before the final shot"
  unmask      | "Viewers suspect"            | "at the very end"
  clear       | "Viewers overlook"           | "at the very end"
}

pub data Goal { key id: RowId, aim: Aim = :mislead, character_id: Int }

pub type Goals = List<Goal> where it.size <= 5, "An assignment can have up to 5 goals."

pub type RunningTime = Int where 2 <= it <= 300, "Enter a number from 2 to 300."

pub data Assignment {
  goals: Goals = [],
  shortest: RunningTime = 30,
  longest: RunningTime = 45,
  memory: Memory = 20,
}
