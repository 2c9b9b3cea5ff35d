// Says whether an editor's work is the cut that they've handed in, and lets them make it so.
import calls
import icons { Icon }
import widgets/dialog
import widgets/menus
import widgets/toasts
import ../../share/brief { Brief }
import ../../share/cut { Clip, running_time }
import ../../share/cutting_rules
import ../../share/scoring { score }
import ../../src/entries { Film }
import ./form_parts { may_close }
import ./layout { Field }

view Status(film: Film?, is_current: Bool) {
  <p class="status entry-status" class.success={is_current} class.warning={not is_current}>
    if film is some(entered) {
      <span>
        if is_current { "Handed in as " } else { "Changed since you handed in " }
        <span class="entry-film">
          <span class="entry-title" data-tip={entered.title}>"“{entered.title}”"</span>
          if not is_current { " ({entered.score})" }
        </span>
      </span>
    } else {
      "Not handed in"
    }
  </p>
}

pub view HandIn(id: Text, brief: Brief, clips: List<Clip>, film: Film?, on.restore: List<Clip>) {
  live decision = calls.deciding_on(film)
  live is_current = film?.clips == clips
  live may_hand_in = cutting_rules.objection(brief, clips) is none
  var is_asking = false

  <Status film={film} is_current={@is_current}/>
  <button
    class="hand-in"
    class.primary={not @is_current}
    disabled={not @may_hand_in}
    on.click={@is_asking = true}
  >
    if @is_current { "Rename" } else { "Hand in" }
  </button>
  if film is some(entered) {
    <menus.Menu aria-label="More" class="ghost icon">
      view label() { <Icon name={icons.ellipsis}/> }
      <menus.MenuItem disabled={@is_current} on.click={on.restore(entered.clips)}>
        "Go back to the cut I handed in"
      </menus.MenuItem>
      <menus.MenuItem on.click={withdraw(id, @decision.seen)}>
        "Withdraw from the contest"
      </menus.MenuItem>
    </menus.Menu>
  }
  if @is_asking {
    <HandInDialog
      id={id}
      brief={brief}
      clips={clips}
      replacing={@decision.seen}
      on.close={@is_asking = false}
    />
  }
}

view HandInDialog(
  id: Text,
  brief: Brief,
  clips: List<Clip>,
  replacing: calls.Seen<Film?>,
  on.close,
) {
  live film = replacing.value

  <dialog.Dialog
    aria-label="Hand in your cut"
    on.close={if await may_close("hand-in") { await on.close() }}
  >
    <form
      id="hand-in"
      on.submit={
        await Server.entries.hand_in(id, replacing, clips, form)
        on.close()
        toasts.show("Your cut is in.", kind: :success)
      }
    >
      <h2>"Hand in your cut"</h2>
      <p>
        "It runs for {running_time(clips)} s and scores {score(brief, clips)}. "
        if @film is some(entered) {
          "It replaces “{entered.title}”, which scored {entered.score}. "
        }
        "Only the mentor can watch it until the contest closes, and until then you can replace it."
      </p>
      <Field
        label="Your film's title"
        name="title"
        value={@film?.title}
        required
        autofocus
        autocomplete="off"
      />
      <footer>
        <button type="button" on.click={on.close()}>"Cancel"</button>
        <button class="primary">"Hand it in"</button>
      </footer>
    </form>
  </dialog.Dialog>
}

action withdraw(id: Text, seen: calls.Seen<Film?>) {
  skip if running

  detail = "Your work stays in the cutting room, and you can hand it in again."
  if await dialog.confirm("Withdraw your cut?", detail: detail, accept: "Withdraw") {
    await Server.entries.withdraw(id, seen)
  }
}
