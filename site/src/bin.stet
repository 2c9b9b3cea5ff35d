// The shots that an editor chooses from.
import icons { Icon }
import ../../share/brief { Brief }
import ../../share/changes { Change }
import ../../share/cut { Clip, longest_unused }
import ./story_parts { ShotCard }

pub view Bin(brief: Brief, clips: [Clip], on.edit: Change) {
  <ul class="bin">
    for shot in brief.shots {
      used = clips.filter(clip => clip.shot_id == shot.id)
      is_used = not used.is_empty()
      <ShotCard brief={brief} shot={shot} class.used={is_used}>
        view footer() {
          if is_used
              and used.size < brief.assignment.most_clips
              and longest_unused(shot, used) is some(more) {
            <button
              class="small add-more"
              aria-label="Add more of {shot.title}"
              data-tip="Add seconds {more.first}–{more.last} at the end"
              on.click={on.edit(:add(more))}
            >
              <Icon name={icons.plus}/> "Add more"
            </button>
          }
        }
        <button
          class="small"
          aria-label="Use {shot.title}"
          aria-pressed={is_used}
          on.click={
            whole = Clip { shot_id: shot.id, first: 1, last: shot.length }
            on.edit(if is_used { :remove(used) } else { :add(whole) })
          }
        >
          if is_used {
            <Icon name={icons.check}/> "In cut"
          } else {
            <Icon name={icons.plus}/> "Use"
          }
        </button>
      </ShotCard>
    }
  </ul>
}
