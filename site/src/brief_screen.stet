// A contest's story, assignment and footage.
import ../../share/brief { Brief }
import ../../src/contests
import ./contest_header { ContestHeader }
import ./layout { Shell }
import ./story_parts { ShotCard, Who }

view BriefScreen(id: Text) at "/contests/{id}" in Shell {
  live contest = await Server.contests.one(id)
  live brief = @contest.brief

  <title>{@brief.story.title}</title>
  <ContestHeader contest={@contest}/>
  if not @contest.still_needed.is_empty() {
    <div class="alert to-do">
      <strong>"Before you can open this contest"</strong>
      <ul>
        for step in @contest.still_needed { <li>{step}</li> }
      </ul>
    </div>
  }
  <div class="columns">
    <StoryCard brief={@brief}/>
    <AssignmentCard brief={@brief}/>
  </div>
  <Footage brief={@brief}/>
}

view StoryCard(brief: Brief) {
  <article class="card stack">
    <div class="row"><h2>"The story"</h2></div>
    if not brief.story.premise.is_blank() { <p class="premise">{brief.story.premise}</p> }
    if brief.story.cast.is_empty() { <p class="muted">"There are no characters yet."</p> }
    <ul class="cast" aria-label="Characters">
      for character in brief.story.cast { <li><Who brief={brief} id={character.id}/></li> }
    </ul>
  </article>
}

view AssignmentCard(brief: Brief) {
  live assignment = brief.assignment

  <article class="card stack">
    <div class="row"><h2>"The assignment"</h2></div>
    if @assignment.goals.is_empty() { <p class="muted">"There are no goals yet."</p> }
    <ol class="goals">
      for goal in @assignment.goals { <li>{brief.describe(goal)}</li> }
    </ol>
    <dl class="limits">
      <div><dt>"Running time"</dt><dd>"{@assignment.shortest} to {@assignment.longest} s"</dd></div>
      <div><dt>"A clue fades in"</dt><dd>"{@assignment.memory} s"</dd></div>
    </dl>
  </article>
}

view Footage(brief: Brief) {
  <section aria-label="The footage">
    <header>
      <hgroup>
        <h2>"The footage"</h2>
        <p>
          "{brief.shots.size.with_noun("shot", "shots")}, {brief.shots.sum(it => it.length)} seconds in all"
        </p>
      </hgroup>
    </header>
    if brief.shots.is_empty() {
      <p class="empty">
        "Describe each shot in words, and note the second at which it reveals a clue."
      </p>
    }
    <ul class="tiles">
      for shot in brief.shots { <ShotCard brief={brief} shot={shot}></ShotCard> }
    </ul>
  </section>
}
