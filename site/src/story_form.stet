// The dialog in which a mentor edits a draft's title, premise and cast.
import editing { Draft }
import widgets/dialog
import ../../share/brief { Story }
import ../../src/setup
import ./form_parts { AddRowButton, RemoveRowButton, SaveOrCancel, may_close, new_row_id }
import ./layout { Field }

pub view StoryDialog(id: Text, story: Story, on.close) {
  var draft = Draft.of(story)

  <dialog.AlertDialog
    aria-label="The story"
    class="roomy"
    on.close={if await may_close("story") { await on.close() }}
  >
    <form
      id="story"
      edits={edit @draft}
      key={id}
      on.submit={
        await Server.setup.save_story(id, form)
        on.close()
      }
    >
      <h2>"The story"</h2>
      <Field label="Title" value={edit @draft.title} required autocomplete="off"/>
      <div><label>"Premise" <textarea value={edit @draft.premise} rows="3"></textarea></label></div>
      <fieldset class="form-rows">
        <legend>"Characters"</legend>
        for i, character in @draft.cast {
          <div class="form-row">
            <div>
              <input
                aria-label="Character {i + 1}"
                placeholder="The driver"
                value={edit @draft.cast[i].name}
                required
                autocomplete="off"
              />
            </div>
            <RemoveRowButton
              aria-label="Remove character {i + 1}"
              on.click={_ = @draft.cast.remove(i)}
            />
          </div>
        }
        if @draft.cast.size < 6 {
          <AddRowButton label="Add a character" on.click={@draft.cast.add().id.set(new_row_id())}/>
        }
      </fieldset>
      <SaveOrCancel on.cancel={on.close()}/>
    </form>
  </dialog.AlertDialog>
}
