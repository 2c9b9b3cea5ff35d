// The top of each of a contest's screens: its title, its links and its mentor's decisions.
import calls
import icons { Icon }
import router
import widgets/dialog
import ../../src/contests { ShownContest }

// `is_mentor` says whether the user may set contests, and is none until that's known. `children`
// are the screen's own buttons.
pub view ContestHeader(contest: ShownContest, is_mentor: Bool?, children: view() = view() {}) {
  <header class="contest-header">
    <hgroup>
      <h1>{contest.brief.story.title}</h1>
      <p class="byline">
        match contest.stage {
          :draft => <span class="badge">"Draft"</span>
          :open => <span class="badge success">"Open"</span>
          :closed => <span class="badge primary">"Closed"</span>
        }
        " Set by {contest.mentor}"
        if contest.cut_count > 0 { " · {contest.cut_count.with_noun("cut", "cuts")}" }
      </p>
    </hgroup>
    <ContestLinks contest={contest}/>
    <div class="row">
      if is_mentor == true and contest.stage != :draft {
        <button
          class="ghost"
          on.click={router.push("/contests/{await Server.contests.reuse(contest.id)}")}
        >
          <Icon name={icons.copy_plus}/>
          "Reuse footage"
        </button>
      }
      if contest.is_mine and contest.stage == :draft { <DraftButtons contest={contest}/> }
      if contest.is_mine and contest.stage == :open { <CloseButton id={contest.id}/> }
      children()
    </div>
  </header>
}

view ContestLinks(contest: ShownContest) {
  live section = router.segments().get(2) else ""

  <nav class="contest-links" aria-label="This contest">
    <a href="/contests/{contest.id}" aria-current={if @section == "" { "page" }}>
      "Brief"
    </a>
    if contest.is_mine or contest.may_enter or contest.has_started {
      <a
        href="/contests/{contest.id}/cutting-room"
        aria-current={if @section == "cutting-room" { "page" }}
      >
        "Cutting room"
      </a>
    }
    if contest.may_watch and contest.stage != :draft {
      <a href="/contests/{contest.id}/cuts" aria-current={if @section == "cuts" { "page" }}>
        if contest.stage == :closed { "Results" } else { "Cuts so far" }
      </a>
    }
  </nav>
}

view DraftButtons(contest: ShownContest) {
  live decision = calls.deciding_on(contest.brief)

  <button
    class="ghost"
    on.click={
      if await dialog.confirm("Delete this draft?", accept: "Delete", is_destructive: true) {
        await Server.contests.delete(contest.id, @decision.seen)
        router.push("/")
      }
    }
  >
    "Delete draft"
  </button>
  <button
    class="primary"
    disabled={not contest.still_needed.is_empty()}
    on.click={
      warning =
        "Everyone will be able to enter, and the footage and assignment can't change after that."
      if await dialog.confirm("Open this contest?", detail: warning, accept: "Open it") {
        await Server.contests.open(contest.id, @decision.seen)
      }
    }
  >
    "Open contest"
  </button>
}

view CloseButton(id: Text) {
  <button
    on.click={
      warning = "Every cut that's been handed in will be locked and shown to everyone. This can't be undone."
      if await dialog.confirm("Close this contest?", detail: warning, accept: "Close it") {
        await Server.contests.close(id)
      }
    }
  >
    <Icon name={icons.lock}/>
    "Close contest"
  </button>
}
