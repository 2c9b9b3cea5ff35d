// What a cut is asked to do, how long it may take to do it, and how it may be cut.
import ./footage { RowId }
import ./viewer { Memory }

// A goal reads as its aim's `opening`, the character's name and then its `closing`.
pub table Aim | opening: Str                 | closing: Str {
  mislead     | "Viewers suspect"            | "until the final shot"
  conceal     | "Viewers overlook"           | "until the final shot"
  plant       | "Viewers see a clue against" | "before the final shot"
  unmask      | "Viewers suspect"            | "at the very end"
  clear       | "Viewers overlook"           | "at the very end"
}

pub data Goal { key id: RowId, aim: Aim = :mislead, character_id: Int }

pub type Goals = List<Goal> where it.size <= 5, "An assignment can have up to 5 goals."

// A limit on a cut's running time, in seconds. The saved briefs know it by this name.
pub type RunningTime = Int where 2 <= it <= 300, "Enter a number from 2 to 300."

pub type ClipCount = Int where 1 <= it <= 4, "Enter a number from 1 to 4."

pub type ClipLength = Int where 1 <= it <= 10, "Enter a number from 1 to 10."

// A clue's id only tells it from the others in its shot. This isn't a record, since a form would
// merge those fields from two tabs into a clue that neither chose.
pub type Reveal = no_clue | clue(shot_id: Int, clue_id: Int)

pub data Assignment {
  goals: Goals = [],
  shortest: RunningTime = 30,
  longest: RunningTime = 45,
  memory: Memory = 20,

  // The cutting rules. Their defaults are for the briefs that were saved before there were any.
  most_clips: ClipCount = 1,  // from one shot
  shortest_clip: ClipLength = 1,
  the_reveal: Reveal = :no_clue,
}

pub const for_new_drafts: Assignment = Assignment { most_clips: 3, shortest_clip: 2 }
