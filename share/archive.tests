// A contest that closed under the first version of the app, and what its results showed.
//
// A score is saved, but its chart and marks are worked out afresh, so a change to the viewer or the
// scoring rewrites every contest that has closed. If this test fails, don't edit archive.txt to
// match. Save in each new brief which version judges it, and keep the old one for old briefs. The
// exception is a change that the owner wants made to closed contests too.
import ./assignment { Aim, Assignment, Goal }
import ./brief { Brief, Character, Story }
import ./cut { Clip }
import ./examples { clip }
import ./footage { Clue, Second, Shot, Strength }
import ./scoring
import ./screening { screen }

const as_it_was_shown: Str = embed "archive.txt"

const cook = 7
const maid = 2
const vicar = 5

fn shot(id: Int, title: Str, length: Second, clues: [(Second, Int, Strength)]) -> Shot {
  var listed = List<Clue>()
  for i, (second, character_id, strength) in clues {
    listed.push(Clue { id: i, second, character_id, strength, detail: "Something" })
  }

  Shot { id, title, length, clues: listed }
}

pub fn closed_contest() -> Brief {
  cast = [(cook, "Cook"), (maid, "Maid"), (vicar, "Vicar")]
  aims: [(Aim, Int)] = [
    (:mislead, cook),
    (:conceal, maid),
    (:plant, maid),
    (:unmask, maid),
    (:clear, cook),
  ]
  Brief {
    story: Story { title: "The Spoons", cast: cast.map(((id, name)) => Character { id, name }) },
    shots: [
      shot(4, "Pantry", 6, [(1, cook, :damning), (5, cook, :hint), (5, vicar, :lead)]),
      shot(1, "Stairs", 4, [(2, maid, :hint), (3, cook, :alibi)]),
      shot(9, "Vestry", 7, [(1, vicar, :lead), (1, cook, :lead), (4, maid, :alibi)]),
      shot(3, "Attic", 5, [(2, maid, :damning), (4, maid, :lead)]),
    ],
    assignment: Assignment {
      goals: aims.map(((aim, character_id)) => Goal { id: Int(aim), aim, character_id }),
      shortest: 4,
      longest: 22,
      memory: 9,
    },
  }
}

fn cuts() -> List<List<Clip>> {
  [
    [clip(4, 1, 4), clip(1, 2, 2), clip(3, 1, 5)],
    [clip(9, 1, 7), clip(4, 1, 6), clip(1, 1, 4), clip(3, 1, 3)],
    [clip(3, 2, 5), clip(9, 4, 7), clip(1, 1, 4), clip(4, 5, 6)],
    [clip(4, 1, 4), clip(9, 2, 3), clip(3, 1, 1)],
    [clip(3, 4, 5), clip(4, 2, 4), clip(9, 5, 6)],
    [clip(3, 1, 5)],
  ]
}

fn results(brief: Brief, clips: [Clip]) -> List<Text> {
  screening = screen(brief, clips)
  shots = clips.map(it => "{brief.shot_title(it.shot_id)} {it.first}-{it.last}").join(", ")
  var lines: List<Text> = ["{shots}: scored {scoring.score(brief, clips)}"]
  for billing, character in brief.story.cast {
    levels = screening.beats.map(beat => "{beat.levels[billing]}".pad_start(3)).join("")
    lines.push("  {character.name.pad_end(5)}{levels}")
  }

  for turn in screening.stretches() {
    suspect = turn.suspect.map(id => brief.name_of(id)) else "Nobody"
    lines.push("  {turn.first}-{turn.last} {suspect} {titles(brief, turn.shot_ids)}")
  }

  for mark in scoring.marks(brief, screening) {
    outcome = "{mark.met} of {mark.judged}, {mark.percent()}%"
    shots_named = "helped by {titles(brief, mark.helped)}, hurt by {titles(brief, mark.hurt)}"
    lines.push("  {mark.goal.aim.name}: {outcome}, {shots_named}")
  }

  lines
}

fn titles(brief: Brief, shot_ids: Set<Int>) -> Text {
  "[{shot_ids.map(id => brief.shot_title(id)).sorted().join(", ")}]"
}

test "a closed contest shows the same charts, marks and scores as it did" {
  expect cuts().flat_map(clips => results(closed_contest(), clips)).join("\n")
    == as_it_was_shown.trim()
}
