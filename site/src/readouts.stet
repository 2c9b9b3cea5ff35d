// What the cutting room's toolbar says of a cut: its score, its running time and the cutting rules.
import icons { Icon }
import ../../share/brief { Brief }
import ../../share/cut { Clip, running_time }
import ../../share/cutting_rules
import ../../share/scoring { score }

pub view ScoreAndTime(brief: Brief, clips: [Clip]) {
  <p class="score"><strong>{score(brief, clips)}</strong> " out of 100"</p>
  <TimeGauge brief={brief} seconds={running_time(clips)}/>
}

view TimeGauge(brief: Brief, seconds: Int) {
  live shortest = brief.assignment.shortest
  live longest = brief.assignment.longest
  live timing = cutting_rules.timing(brief, seconds)

  // The gauge runs on for a quarter past the limit.
  fn percent(time: Int) -> Int { min(time * 80 / @longest, 100) }

  <div class="running-time" class.over={@timing == :too_long} class.under={@timing == :too_short}>
    <p>
      <strong>"{seconds} s"</strong>
      " "
      <span>
        match @timing {
          :too_short => "too short for {@shortest} to {@longest} s"
          :within => "within {@shortest} to {@longest} s"
          :too_long => "too long for {@shortest} to {@longest} s"
        }
      </span>
    </p>
    <div class="gauge" aria-hidden="true">
      <div
        class="allowed"
        style.left="{percent(@shortest)}%"
        style.right="{100 - percent(@longest)}%"
      ></div>
      <div class="elapsed" style.width="{percent(seconds)}%"></div>
    </div>
  </div>
}

// Each rule has its line whether it's kept or not, so that nothing moves under a thumb in a trim.
pub view RuleChecks(brief: Brief, clips: [Clip]) {
  live shortest = brief.assignment.shortest_clip
  live has_reveal = brief.assignment.the_reveal != :no_clue

  if @shortest > 1 or @has_reveal {
    <div class="rule-checks" role="status">
      if @shortest > 1 {
        short = cutting_rules.short_clips(brief, clips)
        <RuleCheck is_kept={short is none}>{short else "No clip is too short."}</RuleCheck>
      }
      if @has_reveal {
        is_shown = cutting_rules.shows_reveal(brief, clips)
        <RuleCheck is_kept={is_shown}>
          {
            if is_shown {
              "The final shot shows the reveal."
            } else {
              cutting_rules.reveal_is_missing
            }
          }
        </RuleCheck>
      }
    </div>
  }
}

view RuleCheck(is_kept: Bool, children: view()) {
  <p class.broken={not is_kept}>
    <Icon name={if is_kept { icons.check } else { icons.triangle_alert }}/>
    children()
  </p>
}
