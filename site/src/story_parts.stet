// Small views that show the parts of a brief, on any screen.
import ../../share/brief { Brief }
import ../../share/cut { Clip }
import ../../share/footage { Clue, Shot }

// As in 1:05.
pub fn timecode(seconds: Int) -> Text { "{seconds / 60}:{(seconds % 60).zero_pad(2)}" }

pub fn signed(points: Int) -> Text {
  if points < 0 { "−{-points}" } else { "+{points}" }
}

pub fn describe_clue(shot: Shot, clue: Clue) -> Text {
  "{shot.title}, second {clue.second}: {clue.detail}"
}

// The number in the class `cast-N`, which gives an element the character's color.
pub fn color_of(brief: Brief, character_id: Int) -> Int { brief.billing(character_id) else 0 }

pub view Who(brief: Brief, id: Int) {
  <span class="who cast-{color_of(brief, id)}">{brief.name_of(id)}</span>
}

// What became of a second, as it's told on one clip of its shot.
type Fate = kept | elsewhere | dropped

fn fate(second: Int, kept: Clip?, others: [Clip]) -> Fate {
  if kept?.keeps(second) != false { return :kept }
  if others.any(clip => clip.keeps(second)) { :elsewhere } else { :dropped }
}

// A shot as a strip of film, with a cell for each second. Outside `kept`, those that the shot's
// other clips have are hatched, and the rest are dimmed.
pub view Strip(brief: Brief, shot: Shot, kept: Clip? = none, others: [Clip] = []) {
  <div class="strip" aria-hidden="true">
    for second in 1..=shot.length key second {
      its_fate = fate(second, kept, others)
      <span
        class="cell"
        class.dropped={its_fate == :dropped}
        class.elsewhere={its_fate == :elsewhere}
        data-tip={if its_fate == :elsewhere { "In another clip" }}
      >
        <Pips brief={brief} shot={shot} second={second}/>
      </span>
    }
  </div>
}

// A dot for each clue in one second of a shot.
pub view Pips(brief: Brief, shot: Shot, second: Int) {
  for clue in shot.clues if clue.second == second {
    <i
      class="pip cast-{color_of(brief, clue.character_id)} {clue.strength.name}"
      data-tip={clue.detail}
    ></i>
  }
}

pub view ClueList(brief: Brief, shot: Shot, kept: Clip? = none, others: [Clip] = []) {
  <ul class="clues">
    for clue in shot.clues.sorted_by(it => it.second) {
      <ClueLine
        brief={brief}
        clue={clue}
        is_reveal={brief.assignment.the_reveal == :clue(shot.id, clue.id)}
        its_fate={fate(clue.second, kept, others)}
      />
    }
  </ul>
}

view ClueLine(brief: Brief, clue: Clue, is_reveal: Bool, its_fate: Fate) {
  <li class.dropped={its_fate == :dropped} class.elsewhere={its_fate == :elsewhere}>
    <span class="clue-facts">
      <Who brief={brief} id={clue.character_id}/>
      " "
      <span class="muted">
        "{clue.strength.label} {signed(clue.strength.points)} at second {clue.second}"
      </span>
      if is_reveal { " " <span class="badge warning">"The reveal"</span> }
      if its_fate == :dropped { " " <span class="badge">"Cut out"</span> }
      if its_fate == :elsewhere { " " <span class="badge">"In another clip"</span> }
    </span>
    " "
    <span class="clue-detail">{clue.detail}</span>
  </li>
}

// `children` are the buttons beside the card's title, and `footer` goes below its clues.
pub view ShotCard(brief: Brief, shot: Shot, children: view(), footer: view() = view() {}, ...li) {
  <li class="card shot" ...>
    <div class="shot-heading">
      <div>
        <h3>{shot.title}</h3>
        <small class="muted">"{shot.framing.label} · {shot.length} s"</small>
      </div>
      children()
    </div>
    if not shot.description.is_blank() { <p class="description">{shot.description}</p> }
    <Strip brief={brief} shot={shot}/>
    if shot.clues.is_empty() {
      <small class="muted">"It has no clues."</small>
    } else {
      <ClueList brief={brief} shot={shot}/>
    }
    footer()
  </li>
}
