// A contest's story, assignment and footage, which its mentor can edit while it's a draft.
import calls
import icons { Icon }
import widgets/dialog
import ../../share/brief { Brief }
import ../../share/footage { Shot }
import ../../src/account
import ../../src/contests
import ../../src/records { Record }
import ../../src/setup
import ./assignment_form { AssignmentDialog }
import ./contest_header { ContestHeader }
import ./layout { Shell }
import ./record_line { RecordLine }
import ./shot_form { EditShotDialog, NewShotDialog }
import ./story_form { StoryDialog }
import ./story_parts { ShotCard, Who, describe_clue }

view BriefScreen(id: Text) at "/contests/{id}" in Shell {
  live contest = await Server.contests.one(id)
  live is_mentor = Server.account.is_mentor()
  live record = await Server.records.to_beat(id)
  live brief = @contest.brief
  live may_edit = @contest.is_mine and @contest.stage == :draft

  <title>{@brief.story.title}</title>
  <ContestHeader contest={@contest} is_mentor={@is_mentor}>
    if @contest.may_enter {
      <a class="button primary" href="/contests/{id}/cutting-room">
        <Icon name={icons.scissors}/>"Start cutting"
      </a>
    }
  </ContestHeader>
  if not @contest.still_needed.is_empty() {
    <div class="alert to-do">
      <strong>"Before you can open this contest"</strong>
      <ul>
        for step in @contest.still_needed { <li>{step}</li> }
      </ul>
    </div>
  }
  <div class="columns">
    <StoryCard id={id} brief={@brief} may_edit={@may_edit}/>
    <AssignmentCard id={id} brief={@brief} record={@record} may_edit={@may_edit}/>
  </div>
  <Footage id={id} brief={@brief} may_edit={@may_edit}/>
}

view StoryCard(id: Text, brief: Brief, may_edit: Bool) {
  var is_editing = false

  <article class="card stack">
    <div class="row">
      <h2>"The story"</h2>
      if may_edit {
        <EditButton aria-label="Edit the story" on.click={@is_editing = true}/>
      }
    </div>
    if @is_editing {
      <StoryDialog id={id} story={brief.story} on.close={@is_editing = false}/>
    }
    if not brief.story.premise.is_blank() { <p class="premise">{brief.story.premise}</p> }
    if brief.story.cast.is_empty() { <p class="muted">"There are no characters yet."</p> }
    <ul class="cast" aria-label="Characters">
      for character in brief.story.cast { <li><Who brief={brief} id={character.id}/></li> }
    </ul>
  </article>
}

view AssignmentCard(id: Text, brief: Brief, record: Record?, may_edit: Bool) {
  var is_editing = false
  live assignment = brief.assignment

  <article class="card stack">
    <div class="row">
      <h2>"The assignment"</h2>
      if may_edit {
        <EditButton aria-label="Edit the assignment" on.click={@is_editing = true}/>
      }
    </div>
    if @is_editing {
      <AssignmentDialog id={id} brief={brief} on.close={@is_editing = false}/>
    }
    if @assignment.goals.is_empty() { <p class="muted">"There are no goals yet."</p> }
    <ol class="goals">
      for goal in @assignment.goals { <li>{brief.describe(goal)}</li> }
    </ol>
    <dl class="limits">
      <div><dt>"Running time"</dt><dd>"{@assignment.shortest} to {@assignment.longest} s"</dd></div>
      <div><dt>"A clue fades in"</dt><dd>"{@assignment.memory} s"</dd></div>
    </dl>
    <dl class="cutting-rules" aria-label="Cutting rules">
      <div><dt>"Most clips from one shot"</dt><dd>{@assignment.most_clips}</dd></div>
      <div><dt>"Shortest clip"</dt><dd>"{@assignment.shortest_clip} s"</dd></div>
      <div class="reveal">
        <dt>"The reveal, which the final shot must show"</dt>
        <dd>
          if brief.find_reveal() is some((shot, clue)) {
            {describe_clue(shot, clue)}
          } else {
            "None"
          }
        </dd>
      </div>
    </dl>
    <RecordLine record={record}/>
  </article>
}

view Footage(id: Text, brief: Brief, may_edit: Bool) {
  var is_adding = false

  <section aria-label="The footage">
    <header>
      <hgroup>
        <h2>"The footage"</h2>
        <p>
          "{brief.shots.size.with_noun("shot", "shots")}, {brief.shots.sum(it => it.length)} seconds in all"
        </p>
      </hgroup>
      if may_edit {
        <button on.click={@is_adding = true}><Icon name={icons.plus}/>"Add a shot"</button>
      }
    </header>
    if @is_adding {
      <NewShotDialog id={id} cast={brief.story.cast} on.close={@is_adding = false}/>
    }
    if brief.shots.is_empty() {
      <p class="empty">
        "Describe each shot in words, and note the second at which it reveals a clue."
      </p>
    }
    <ul class="tiles">
      for shot in brief.shots {
        <ShotCard brief={brief} shot={shot}>
          if may_edit { <ShotButtons id={id} brief={brief} shot={shot}/> }
        </ShotCard>
      }
    </ul>
  </section>
}

view ShotButtons(id: Text, brief: Brief, shot: Shot) {
  live decision = calls.deciding_on(shot)
  var is_editing = false

  <EditButton aria-label="Edit {shot.title}" on.click={@is_editing = true}/>
  <button
    class="ghost icon small"
    aria-label="Remove {shot.title}"
    on.click={
      if await dialog.confirm("Remove “{shot.title}”?", accept: "Remove", is_destructive: true) {
        await Server.setup.remove_shot(id, @decision.seen)
      }
    }
  >
    <Icon name={icons.trash_2}/>
  </button>
  if @is_editing {
    <EditShotDialog id={id} shot={shot} cast={brief.story.cast} on.close={@is_editing = false}/>
  }
}

view EditButton(...button) {
  <button class="ghost small end" ...><Icon name={icons.pencil}/>"Edit"</button>
}
