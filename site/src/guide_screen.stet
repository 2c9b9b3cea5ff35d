// How the viewer thinks, and how a cut is scored. Its figures come from the code that it describes.
import ../../share/assignment { Aim }
import ../../share/footage { Strength }
import ../../share/viewer { threshold }
import ./layout { Shell }
import ./story_parts { signed }

table how_judged(aim: Aim) -> Str {
  :mislead => "The share of the seconds before the final shot in which they're the suspect."
  :conceal => "The share of the seconds before the final shot in which they're under the line."
  :plant   => "All or nothing. Any clue will do but an alibi."
  :unmask  => "All or nothing. They have to be the suspect in the film's last second."
  :clear   => "All or nothing. They have to be under the line in the film's last second."
}

view GuideScreen() at "/guide" in Shell {
  <title>"How it works"</title>
  <article class="guide">
    <h1>"How the viewer thinks"</h1>
    <p>
      "The viewer knows only what you show them. A clue is revealed in one second of its shot: keep that second and they learn it, or trim it away and it never happened."
    </p>
    <h2>"Clues arrive, and fade"</h2>
    <p>"Each clue changes the suspicion on one character."</p>
    <dl class="stats">
      for strength in Strength.all {
        <div><dt>{strength.label}</dt><dd>{signed(strength.points)}</dd></div>
      }
    </dl>
    <p>
      "It then fades evenly to nothing, over a time that the mentor sets. A character's suspicion is what's left of all their clues, and is never less than zero."
    </p>
    <h2>"One suspect at a time"</h2>
    <p>
      "The viewer suspects whoever has the most points, as long as that's at least {threshold}, which is the chart's dotted line. A tie leaves them undecided. Anyone under the line is overlooked."
    </p>
    <h2>"Intercutting, and the final shot"</h2>
    <p>
      "To cut away from a shot and come back to it, split its clip, or add more of it from the footage. A shot's clips may go in any order, but no second is shown twice. A split alone changes no suspicion, and nor does it change the score."
    </p>
    <p>
      "The final shot is the last clip, with any clips of the same shot directly before it. That shot's earlier clips count as before the final shot."
    </p>
    <h2>"The cutting rules"</h2>
    <p>"The mentor sets three, which are in the brief."</p>
    <dl class="aims cutting-rules">
      <dt>"The most clips from one shot"</dt>
      <dd>"From 1 to 4. Once a shot has that many, you can't split it or add more of it."</dd>
      <dt>"The shortest clip"</dt>
      <dd>
        "From 1 to 10 seconds. Each clip is measured alone, even if it carries straight on from the one before. A shot that's shorter than this may be used whole."
      </dd>
      <dt>"The reveal"</dt>
      <dd>"One clue, or none, which the final shot must show."</dd>
    </dl>
    <p>
      "Work that has too short a clip, or lacks the reveal, is still saved, charted and scored, but can't be handed in."
    </p>
    <h2>"The score"</h2>
    <p>"Each goal earns up to 100%, and the score is their average, rounded down."</p>
    <dl class="aims">
      for aim in Aim.all {
        <dt>"{aim.opening} someone {aim.closing}"</dt>
        <dd>{how_judged(aim)}</dd>
      }
    </dl>
    <h2>"The record"</h2>
    <p>
      "A draft or an open contest shows the best cut from any closed contest with the same characters, shots, clues and assignment, or the first to be handed in if there's a tie. Everyone sees the same record. A cut doesn't count until its own contest closes, even for its editor and its mentor."
    </p>
    <h2>"When a shot is named"</h2>
    <p>
      "A goal names a shot as helping or hurting only if one of its clues still has points in a second that the goal judges."
    </p>
    <ul>
      <li>
        "Where someone should be suspected, clues against them help in the seconds that they are. In the others, their alibis hurt, and so do clues against anyone who has reached the line with at least as many points."
      </li>
      <li>
        "Where someone should be overlooked, their alibis help in the seconds that they are, and clues against them hurt in the others."
      </li>
      <li>
        "Where viewers should see a clue against someone, each shot that shows one before the final shot helps."
      </li>
    </ul>
    <p>
      "An alibi only helps or hurts in a second when what's left of the clues against its character, alibis aside, adds up to {threshold} or more."
    </p>
    <h2>"The contest"</h2>
    <p>
      "Your work is saved as you go, and only you can see it. To take part, hand in a cut that's within the running time and keeps the cutting rules. The mentor can watch that and send you a note, and you can replace it as often as you like. When the mentor closes the contest, every cut is locked and shown to everyone. You can still play what's in your cutting room, but not change it."
    </p>
  </article>
}
