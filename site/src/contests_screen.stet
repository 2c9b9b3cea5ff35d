// The first screen: every contest that this person may see.
import icons { Icon }
import router
import widgets/dialog
import widgets/relative_time { RelativeTime }
import ../../src/account
import ../../src/contests { ListedContest, Stage }
import ./form_parts { may_close }
import ./layout { Field, Shell }

const stages_in_order: [Stage] = [:open, :draft, :closed]

table heading(stage: Stage) -> Str {
  :open   => "Now cutting"
  :draft  => "Your drafts"
  :closed => "Now showing"
}

table milestone(stage: Stage) -> Str {
  :open   => "opened"
  :draft  => "drafted"
  :closed => "closed"
}

view ContestsScreen() at "/" in Shell {
  live listed = await Server.contests.list()
  live is_mentor = await Server.account.is_mentor()
  var is_creating = false

  <title>"Contests"</title>
  <header>
    <hgroup>
      <h1>"Contests"</h1>
      <p>"Everyone gets the same shots. Who looks guilty is up to you."</p>
    </hgroup>
    if @is_mentor {
      <div class="row">
        <button
          class="ghost"
          on.click={router.push("/contests/{await Server.contests.load_sample()}")}
        >
          "Load the sample"
        </button>
        <button class="primary" on.click={@is_creating = true}>
          <Icon name={icons.plus}/>
          "New contest"
        </button>
      </div>
    }
  </header>
  if @listed.is_empty() {
    <p class="empty">
      if @is_mentor {
        "There are no contests yet. Set the first one, or load the sample to see how it's done."
      } else {
        "There are no contests yet. When a mentor opens one, it will appear here."
      }
    </p>
  }
  for stage in stages_in_order if @listed.any(contest => contest.stage == stage) key stage {
    <section aria-label={heading(stage)}>
      <h2>{heading(stage)}</h2>
      <ul class="tiles">
        for contest in @listed if contest.stage == stage { <Poster contest={contest}/> }
      </ul>
    </section>
  }
  if @is_creating { <NewContestDialog on.close={@is_creating = false}/> }
}

// A poster leads to wherever this person is likeliest to be going.
fn destination(contest: ListedContest) -> Href {
  match contest.stage {
    :closed => "/contests/{contest.id}/cuts"
    :open if contest.has_started => "/contests/{contest.id}/cutting-room"
    else => "/contests/{contest.id}"
  }
}

view Poster(contest: ListedContest) {
  <li class="card poster">
    <h3><a href={destination(contest)}>{contest.story.title}</a></h3>
    <p class="premise">{contest.story.premise}</p>
    <p class="lineup">
      for billing, character in contest.story.cast {
        <span class="cast-{billing}">{character.name}</span>
      }
    </p>
    <div class="row figures">
      <span>
        {contest.shot_count.with_noun("shot", "shots")}
        if contest.stage != :draft { " · {contest.cut_count.with_noun("cut", "cuts")}" }
      </span>
      if contest.my_score is some(score) {
        <span class="badge success end">"Your cut: {score}"</span>
      } else if contest.has_started and contest.stage == :open {
        <span class="badge warning end">"Not handed in"</span>
      }
    </div>
    <small class="muted">
      "Set by {contest.mentor} · {milestone(contest.stage)} "
      <RelativeTime at={contest.since} is_past={true}/>
    </small>
  </li>
}

view NewContestDialog(on.close) {
  <dialog.Dialog
    aria-label="New contest"
    on.close={if await may_close("new-contest") { await on.close() }}
  >
    <form
      id="new-contest"
      on.submit={
        id = await Server.contests.create(form)
        router.push("/contests/{id}")
      }
    >
      <h2>"New contest"</h2>
      <Field label="Title" name="title" required autofocus autocomplete="off"/>
      <div><label>"Premise" <textarea name="premise" rows="3"></textarea></label></div>
      <footer>
        <button type="button" on.click={on.close()}>"Cancel"</button>
        <button class="primary">"Create draft"</button>
      </footer>
    </form>
  </dialog.Dialog>
}
