// The dialogs in which a mentor describes a shot and its clues.
import editing { Draft }
import widgets/dialog
import ../../share/brief { Character }
import ../../share/footage { Clue, Framing, Shot, Strength }
import ../../src/setup
import ./form_parts {
  AddRowButton, CharacterOptions, RemoveRowButton, SaveOrCancel, may_close, new_row_id,
}
import ./layout { Field }
import ./story_parts { signed }

pub view NewShotDialog(id: Text, cast: [Character], on.close) {
  var draft = Draft<Shot>.blank()

  <dialog.AlertDialog
    aria-label="New shot"
    class="roomy"
    on.close={if await may_close("new-shot") { await on.close() }}
  >
    <form
      id="new-shot"
      edits={edit @draft}
      key={id}
      on.submit={
        await Server.setup.add_shot(id, form)
        on.close()
      }
    >
      <h2>"New shot"</h2>
      <ShotFields shot={edit @draft} cast={cast}/>
      <SaveOrCancel on.cancel={on.close()}/>
    </form>
  </dialog.AlertDialog>
}

pub view EditShotDialog(id: Text, shot: Shot, cast: [Character], on.close) {
  var draft = Draft.of(shot)

  <dialog.AlertDialog
    aria-label="Edit shot"
    class="roomy"
    on.close={if await may_close("shot") { await on.close() }}
  >
    <form
      id="shot"
      edits={edit @draft}
      key={shot.id}
      on.submit={
        await Server.setup.save_shot(id, shot.id, form)
        on.close()
      }
    >
      <h2>"Edit shot"</h2>
      <ShotFields shot={edit @draft} cast={cast}/>
      <SaveOrCancel on.cancel={on.close()}/>
    </form>
  </dialog.AlertDialog>
}

view ShotFields(edit shot: Draft<Shot>, cast: [Character]) {
  fn add_clue(character_id: Int) {
    edit clue = @shot.clues.add()
    clue.id.set(new_row_id())
    clue.character_id.set(character_id)
  }

  <div class="form-row">
    <div class="wider">
      <Field label="Title" value={edit @shot.title} required autocomplete="off"/>
    </div>
    <label>
      "Framing"
      <select value={edit @shot.framing}>
        for framing in Framing.all { <option value={framing.name}>{framing.label}</option> }
      </select>
    </label>
    <Field label="Length (s)" inputmode="numeric" value={edit @shot.length} required/>
  </div>
  <div>
    <label>
      "What the camera sees" <textarea value={edit @shot.description} rows="2"></textarea>
    </label>
  </div>
  <fieldset class="form-rows">
    <legend>"Clues"</legend>
    for i, clue in @shot.clues {
      <ClueFields
        clue={edit @shot.clues[i]}
        number={i + 1}
        cast={cast}
        on.remove={_ = @shot.clues.remove(i)}
      />
    }
    if cast.first() is some(lead) {
      if @shot.clues.size < 5 {
        <AddRowButton label="Add a clue" on.click={add_clue(lead.id)}/>
      }
    } else {
      <p class="muted">"A clue points to a character, so add those to the story first."</p>
    }
  </fieldset>
}

view ClueFields(edit clue: Draft<Clue>, number: Int, cast: [Character], on.remove) {
  <div class="clue-fields" role="group" aria-label="Clue {number}">
    <div class="form-row">
      <Field label="At second" inputmode="numeric" value={edit @clue.second} required/>
      <label>
        "Points to"
        <select value={edit @clue.character_id}><CharacterOptions cast={cast}/></select>
      </label>
      <label>
        "Strength"
        <select value={edit @clue.strength}>
          for strength in Strength.all {
            <option value={strength.name}>"{strength.label} {signed(strength.points)}"</option>
          }
        </select>
      </label>
      <RemoveRowButton aria-label="Remove clue {number}" on.click={on.remove()}/>
    </div>
    <Field label="What it reveals" value={edit @clue.detail} required autocomplete="off"/>
  </div>
}
