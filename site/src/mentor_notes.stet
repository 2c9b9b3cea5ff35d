// A mentor's note on a cut, as its writer and its reader see it.
import editing { Draft }
import icons { Icon }
import widgets/toasts
import ../../share/cut { Clip }
import ../../src/entries { Standing }
import ../../src/notes { ShownNote }

pub view NoteForm(id: Text, standing: Standing, note: ShownNote) {
  var draft = Draft.of(note.text)

  // The screen follows the editor's hand-ins, but a note is about the cut that it was begun on.
  var begun_on: List<Clip>? = none
  live watched = @begun_on else standing.film.clips
  live is_outdated = if @begun_on is none {
    note.is_outdated
  } else {
    @watched != standing.film.clips
  }

  <form
    class="card"
    edits={edit @draft}
    key={standing.editor_id}
    on.submit={
      await Server.notes.save(id, standing.editor_id, @watched, form)
      @begun_on = none
      toasts.show("Your note is saved.", kind: :success)
    }
  >
    <div>
      <label>
        "Your note to {standing.editor}"
        <textarea value={edit @draft} rows="2" on.input={@begun_on = @watched}></textarea>
      </label>
    </div>
    <div class="row">
      <small class="muted">
        "Only the two of you can read it."
        if @is_outdated { " They've changed their cut since you wrote it." }
      </small>
      <button class="primary end">"Save note"</button>
    </div>
  </form>
}

pub view MentorNote(mentor: Str, note: ShownNote) {
  if not note.text.is_empty() {
    <aside class="mentor-note">
      <Icon name={icons.message_square_quote}/>
      <div>
        <small class="muted">
          if note.is_outdated {
            "{mentor}, on an earlier cut of yours"
          } else {
            "{mentor}, on your cut"
          }
        </small>
        <p>{note.text}</p>
      </div>
    </aside>
  }
}
