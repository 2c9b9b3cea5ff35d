// A mentor's note on a cut, as its writer and its reader see it.
import calls { Edit }
import drafts
import editing { Draft }
import form_state
import icons { Icon }
import widgets/toasts
import ../../share/cut { Clip }
import ../../share/footage { Prose }
import ../../src/entries { Standing }
import ../../src/notes { ShownNote }

// The screen follows the editor's hand-ins, but unsaved text is about the cut that it was begun on.
// The two are one draft, so that whatever brings the text back brings its cut too.
data Writing { text: Prose, begun_on: List<Clip>? = none }

pub view NoteForm(id: Text, standing: Standing, credit: Text, note: ShownNote) {
  var draft = Draft.of(Writing { text: note.text })
  live is_empty = @draft.text.text().is_blank()
  live is_begun = not @is_empty and @draft.text.text() != note.text
  live watched = @draft.begun_on.value() else standing.film.clips
  live is_outdated = if @is_begun { @watched != standing.film.clips } else { note.is_outdated }

  task start_afresh {
    run while not @is_begun

    @draft.begun_on.set(none)
  }

  fn save(change: Edit<Writing>) {
    words = Edit.of(note.text, form_state.typed(change).text)
    _ = await Server.notes.save(id, standing.editor_id, @watched, words)
  }

  <form
    class="card"
    edits={edit @draft}
    key={standing.editor_id}
    on.submit={
      await save(form)
      form.reset()
      toasts.show("Your note is saved.", kind: :success)
    }
  >
    <div>
      <label>
        "Your note to {credit}"
        <textarea
          value={edit @draft.text}
          rows="2"
          on.input={if @is_begun { @draft.begun_on.set(@watched) }}
        ></textarea>
      </label>
    </div>
    <drafts.Autosave name="note"/>
    <div class="row">
      <small class="muted">
        "Only the two of you can read it."
        if @is_outdated and not @is_empty { " They've changed their cut since you wrote it." }
      </small>
      <button class="primary end">"Save note"</button>
    </div>
  </form>
}

pub view MentorNote(mentor: Str, note: ShownNote) {
  if not note.text.is_empty() {
    <aside class="mentor-note">
      <Icon name={icons.message_square_quote}/>
      <div>
        <small class="muted">
          if note.is_outdated {
            "{mentor}, on an earlier cut of yours"
          } else {
            "{mentor}, on your cut"
          }
        </small>
        <p>{note.text}</p>
      </div>
    </aside>
  }
}
