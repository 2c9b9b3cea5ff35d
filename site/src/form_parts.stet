// What the forms for a draft share.
import icons { Icon }
import ../../share/brief { Character }
import ../../share/footage { RowId }

pub fn new_row_id() -> RowId { Random.below(1 << 50) }

pub view CharacterOptions(cast: [Character]) {
  for character in cast { <option value={character.id}>{character.name}</option> }
}

pub view AddRowButton(label: Str, ...button) {
  <button type="button" class="small add-row" ...><Icon name={icons.plus}/>{label}</button>
}

pub view RemoveRowButton(...button) {
  <button type="button" class="ghost icon" ...><Icon name={icons.x}/></button>
}

pub view SaveOrCancel(on.cancel) {
  <footer>
    <button type="button" on.click={on.cancel()}>"Cancel"</button>
    <button class="primary">"Save"</button>
  </footer>
}
