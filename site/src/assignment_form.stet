// The dialog in which a mentor sets a draft's goals, running time and cutting rules.
import editing { Draft }
import widgets/dialog
import ../../share/assignment { Aim, Reveal }
import ../../share/brief { Brief }
import ../../src/setup
import ./form_parts {
  AddRowButton, CharacterOptions, RemoveRowButton, SaveOrCancel, may_close, new_row_id,
}
import ./layout { Field }
import ./story_parts { describe_clue }

pub view AssignmentDialog(id: Text, brief: Brief, on.close) {
  var draft = Draft.of(brief.assignment)

  fn add_goal(character_id: Int) {
    edit goal = @draft.goals.add()
    goal.id.set(new_row_id())
    goal.character_id.set(character_id)
  }

  <dialog.AlertDialog
    aria-label="The assignment"
    class="roomy"
    on.close={if await may_close("assignment") { await on.close() }}
  >
    <form
      id="assignment"
      edits={edit @draft}
      key={id}
      on.submit={
        await Server.setup.save_assignment(id, form)
        on.close()
      }
    >
      <h2>"The assignment"</h2>
      <fieldset class="form-rows">
        <legend>"Goals, which count equally"</legend>
        for i, goal in @draft.goals {
          <div class="form-row">
            <div class="wider">
              <select aria-label="Aim of goal {i + 1}" value={edit @draft.goals[i].aim}>
                for aim in Aim.all {
                  <option value={aim.name}>"{aim.opening} … {aim.closing}"</option>
                }
              </select>
            </div>
            <div>
              <select
                aria-label="Character in goal {i + 1}"
                value={edit @draft.goals[i].character_id}
              >
                <CharacterOptions cast={brief.story.cast}/>
              </select>
            </div>
            <RemoveRowButton
              aria-label="Remove goal {i + 1}"
              on.click={_ = @draft.goals.remove(i)}
            />
          </div>
        }
        if brief.story.cast.first() is some(lead) {
          if @draft.goals.size < 5 {
            <AddRowButton label="Add a goal" on.click={add_goal(lead.id)}/>
          }
        } else {
          <p class="muted">"A goal is about a character, so add those to the story first."</p>
        }
      </fieldset>
      <div class="form-row">
        <Field label="Shortest cut (s)" inputmode="numeric" value={edit @draft.shortest} required/>
        <Field label="Longest cut (s)" inputmode="numeric" value={edit @draft.longest} required/>
        <Field label="A clue fades in (s)" inputmode="numeric" value={edit @draft.memory} required/>
      </div>
      <fieldset class="form-rows">
        <legend>"Cutting rules"</legend>
        <div class="form-row">
          <div class="wider">
            <Field
              label="Most clips from one shot"
              inputmode="numeric"
              value={edit @draft.most_clips}
              required
            />
          </div>
          <Field
            label="Shortest clip (s)"
            inputmode="numeric"
            value={edit @draft.shortest_clip}
            required
          />
        </div>
        <div class="form-row"><RevealField brief={brief} chosen={edit @draft.the_reveal}/></div>
      </fieldset>
      <SaveOrCancel on.cancel={on.close()}/>
    </form>
  </dialog.AlertDialog>
}

fn option_for(choice: Reveal?) -> Text {
  if choice is some(:clue(shot_id, clue_id)) { "{shot_id}/{clue_id}" } else { "" }
}

fn from_option(option: Str) -> Reveal {
  [shot_id, clue_id] = option.split('/').list().filter_map(it => it.to_int()) else return :no_clue
  :clue(shot_id, clue_id)
}

view RevealField(brief: Brief, edit chosen: Draft<Reveal>) {
  <label>
    "The reveal, which the final shot must show"
    <select
      form-part={edit @chosen}
      value={option_for(@chosen.value())}
      on.change={@chosen.set(from_option(value))}
    >
      <option value="">"None"</option>
      for shot in brief.shots {
        for clue in shot.clues.sorted_by(it => it.second) {
          <option value={option_for(Reveal.clue(shot.id, clue.id))}>
            {describe_clue(shot, clue)}
          </option>
        }
      }
    </select>
  </label>
}
