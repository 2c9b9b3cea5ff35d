// Checks a brief as a whole, in words for its mentor.
import unicode
import ../share/assignment { Goal }
import ../share/brief { Brief }
import ../share/cutting_rules
import ../share/footage { Shot }

spec fn is_cast(brief: Brief, id: Int) -> Bool {
  any it in brief.story.cast { it.id == id }
}

spec fn has_sound_clues(brief: Brief, shot: Shot) -> Bool {
  shot.clues.all_distinct(it => it.id) and every clue in shot.clues {
    clue.second <= shot.length and is_cast(brief, clue.character_id)
  }
}

spec fn has_sound_reveal(brief: Brief) -> Bool {
  brief.assignment.the_reveal == :no_clue or brief.find_reveal() is not none
}

// Returns why a brief can't be saved, or none if it can.
pub fn mistake(brief: Brief) -> Text? {
  // The viewer and the scoring rely on these.
  claim if result is none {
    brief.story.cast.all_distinct(it => it.id)
      and brief.shots.all_distinct(it => it.id)
      and (every shot in brief.shots { has_sound_clues(brief, shot) })
      and has_sound_reveal(brief)
      and every goal in brief.assignment.goals { is_cast(brief, goal.character_id) }
  }

  cast = brief.story.cast
  if has_repeats(cast.map(it => it.id)) or has_repeats(cast.map(it => spelling(it.name))) {
    return "Each character needs a name of their own."
  }

  shots = brief.shots
  if has_repeats(shots.map(it => it.id)) or has_repeats(shots.map(it => spelling(it.title))) {
    return "Each shot needs a title of its own."
  }

  for shot in shots {
    if shot_mistake(brief, shot) is some(why) { return why }
  }

  assignment_mistake(brief)
}

fn shot_mistake(brief: Brief, shot: Shot) -> Text? {
  claim (result is none) == has_sound_clues(brief, shot)

  if has_repeats(shot.clues.map(clue => clue.id)) { return "“{shot.title}” has a clue twice." }

  for clue in shot.clues {
    if clue.second > shot.length {
      return "“{shot.title}” ends at second {shot.length}, so it can't have a clue at second {clue.second}."
    }

    if brief.billing(clue.character_id) is none {
      return "A clue in “{shot.title}” would point to someone who isn't in the cast."
    }
  }

  none
}

fn assignment_mistake(brief: Brief) -> Text? {
  claim if result is none {
    has_sound_reveal(brief)
      and every goal in brief.assignment.goals { is_cast(brief, goal.character_id) }
  }

  goals = brief.assignment.goals
  if brief.assignment.shortest > brief.assignment.longest {
    return "The shortest running time can't be more than the longest."
  }

  if brief.assignment.the_reveal != :no_clue and brief.find_reveal() is none {
    return "The reveal would be a clue that isn't in the footage. Set it to something else first."
  }

  if goals.any(goal => brief.billing(goal.character_id) is none) {
    return "A goal would be about someone who isn't in the cast."
  }

  if has_repeats(goals.map(it => it.id))
      or has_repeats(goals.map(it => (Int(it.aim), it.character_id))) {
    return "The assignment has the same goal twice."
  }

  for goal in goals {
    other = goals.first_where(it => are_opposed(goal, it)) else continue
    return "No cut can meet both “{brief.describe(goal)}” and “{brief.describe(other)}”."
  }

  none
}

fn are_opposed(goal: Goal, other: Goal) -> Bool {
  match (goal.aim, other.aim) {
    (:mislead, :mislead) | (:unmask, :unmask) => goal.character_id != other.character_id
    (:mislead, :conceal) | (:unmask, :clear) => goal.character_id == other.character_id
    else => false
  }
}

// Names that differ only in their spaces or capitals would look alike on a chart.
fn spelling(name: Str) -> Text { unicode.name_key(name.replace(" ", "")) }

fn has_repeats<T: Key + Copy + Owned>(items: [T]) -> Bool { Set.of(items).size < items.size }

// Lists what a mentor has to do before a draft can open.
pub fn still_needed(brief: Brief) -> List<Text> {
  var needed = List<Text>()
  if brief.story.cast.size < 2 { needed.push("Name at least two characters.") }

  footage = brief.shots.sum(shot => shot.length)
  if brief.shots.size < 2 {
    needed.push("Describe at least two shots.")
  } else if footage < brief.assignment.shortest {
    needed.push("Add footage or shorten the running time: there are only {footage} seconds.")
  } else if not can_be_cut(brief) {
    needed.push("Change the cutting rules or the running time: no cut could keep both.")
  }

  if brief.assignment.goals.is_empty() { needed.push("Give the assignment a goal.") }

  for character in brief.story.cast {
    if needs_clue(brief, character.id) {
      needed.push("Add a clue against {brief.mention(character.id)}, since a goal needs one.")
    }
  }

  needed
}

// Whether any cut could keep both the cutting rules and the running time. One clip can be as long
// as any several from its shot, and be placed over any clue, so only its length matters.
fn can_be_cut(brief: Brief) -> Bool {
  final_shot_id = brief.find_reveal().map(((shot, _)) => shot.id)

  // For each running time, whether the shots so far can make it.
  var possible = List.filled_by(brief.assignment.longest + 1, seconds => seconds == 0)
  for shot in brief.shots {
    least = cutting_rules.shortest_clip_of(brief, shot)
    possible = List.filled_by(possible.size, seconds => {
      (possible[seconds] and shot.id != final_shot_id)
        or (seconds >= least
          and possible[max(seconds - shot.length, 0)..seconds - least + 1].has(true))
    })
  }

  possible[min(brief.assignment.shortest, possible.size)..].has(true)
}

fn needs_clue(brief: Brief, character_id: Int) -> Bool {
  is_wanted = brief.assignment.goals.any(goal => {
    goal.character_id == character_id and goal.aim is :mislead | :plant | :unmask
  })

  is_there = brief.shots.any(shot => {
    shot.clues.any(clue => clue.character_id == character_id and clue.strength != :alibi)
  })

  is_wanted and not is_there
}
