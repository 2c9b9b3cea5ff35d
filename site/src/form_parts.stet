// What the forms in dialogs share.
import form_state
import icons { Icon }
import widgets/dialog
import ../../share/brief { Character }
import ../../share/footage { RowId }

pub fn new_row_id() -> RowId { Random.below(1 << 50) }

// Escape, or a click outside a dialog, is often a slip. So ask this before closing for either.
pub fn may_close(form_id: Str) -> Bool {
  if not form_state.is_dirty(form_id) { return true }
  await dialog.confirm(
    "Discard what you've entered?",
    accept: "Discard",
    decline: "Keep editing",
    is_destructive: true,
  )
}

pub view CharacterOptions(cast: [Character]) {
  for character in cast { <option value={character.id}>{character.name}</option> }
}

pub view AddRowButton(label: Str, ...button) {
  <button type="button" class="small add-row" ...><Icon name={icons.plus}/>{label}</button>
}

pub view RemoveRowButton(...button) {
  <button type="button" class="ghost icon" ...><Icon name={icons.x}/></button>
}

pub view SaveOrCancel(on.cancel) {
  <footer>
    <button type="button" on.click={on.cancel()}>"Cancel"</button>
    <button class="primary">"Save"</button>
  </footer>
}
