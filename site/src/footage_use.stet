// Which seconds of each shot the editors kept.
import ../../share/brief { Brief }
import ../../share/cut { Clip }
import ../../share/footage { Shot }
import ./story_parts { Pips }

pub view FootageUse(brief: Brief, cuts: List<List<Clip>>) {
  <section aria-label="How the footage was used">
    <hgroup>
      <h2>"How the footage was used"</h2>
      <p>"The brighter a second is, the more cuts kept it."</p>
    </hgroup>
    <ul class="tiles">
      for shot in brief.shots {
        <ShotUse brief={brief} shot={shot} uses={uses_of(shot, cuts)} cut_count={cuts.size}/>
      }
    </ul>
  </section>
}

// The clips of one shot in one cut.
type Use = List<Clip>

fn uses_of(shot: Shot, cuts: [List<Clip>]) -> List<Use> {
  cuts.map(clips => clips.filter(clip => clip.shot_id == shot.id)).filter(it => not it.is_empty())
}

fn count_keeping(uses: [Use], second: Int) -> Int {
  uses.count(clips => clips.any(clip => clip.keeps(second)))
}

// Seconds in a row that the same number of cuts kept.
data Run { key first: Int, last: Int, kept: Int }

fn runs(shot: Shot, uses: [Use]) -> List<Run> {
  var found = List<Run>()
  for second in 1..=shot.length {
    kept = count_keeping(uses, second)
    if found.last()?.kept == kept {
      found[found.size - 1].last = second
    } else {
      found.push(Run { first: second, last: second, kept })
    }
  }

  found
}

fn Run.seconds(self) -> Text {
  if @first == @last { "Second {@first}" } else { "Seconds {@first}–{@last}" }
}

view ShotUse(brief: Brief, shot: Shot, uses: List<Use>, cut_count: Int) {
  <li class="shot-use">
    <p>
      <strong>{shot.title}</strong> " "
      <small class="muted">"in {uses.size} of {cut_count.with_noun("cut", "cuts")}"</small>
    </p>
    <div class="strip" aria-hidden="true">
      for second in 1..=shot.length key second {
        kept = count_keeping(uses, second)
        <span
          class="cell"
          style.--share="{kept * 100 / cut_count}%"
          data-tip="Second {second} was kept in {kept}"
        >
          <Pips brief={brief} shot={shot} second={second}/>
        </span>
      }
    </div>
    <details>
      <summary aria-label="Figures for {shot.title}">"Figures"</summary>
      <ul>
        for run in runs(shot, uses) {
          <li>"{run.seconds()}: {run.kept.with_noun("cut", "cuts")}"</li>
        }
      </ul>
    </details>
  </li>
}
