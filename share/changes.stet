// The edits that make a cut. The page applies each at once and the server applies it again, so
// making the same one twice is harmless.
import ./cut { Clip }

pub type Change =
  | add(Clip)
  | trim(Clip)
  | move(shot_id: Int, before: Int?)
  | remove(shot_id: Int)
  | replace(seen: List<Clip>, wanted: List<Clip>)

// Another tab may have changed the cut. So a change to a shot that has left it does nothing, and
// nor does replacing any cut but the one that was seen.
pub fn Change.apply(self, edit clips: List<Clip>) {
  // No work is lost by accident, however out of date the tab that made the change.
  claim every clip in old clips { clips.has(clip) or @gives_up(clip) }

  match self {
    :add(clip) => if position_of(clips, clip.shot_id) is none { clips.push(clip) }
    :trim(clip) => if position_of(clips, clip.shot_id) is some(at) { clips[at] = clip }
    :move(shot_id, before) => move(edit clips, shot_id, before)
    :remove(shot_id) => clips.retain(clip => clip.shot_id != shot_id)
    :replace(seen, wanted) => if clips == seen { clips = wanted }
  }
}

// Whether the editor chose to do without this clip, as it's trimmed now.
spec fn Change.gives_up(self, clip: Clip) -> Bool {
  match self {
    :trim(trimmed) => trimmed.shot_id == clip.shot_id
    :remove(shot_id) => shot_id == clip.shot_id
    :replace(seen, _) => seen.has(clip)
    :add(_) | :move(_, _) => false
  }
}

fn position_of(clips: [Clip], shot_id: Int?) -> Size? {
  clips.find_where(clip => clip.shot_id == shot_id)
}

// Puts a shot before another, or else at the end.
fn move(edit clips: List<Clip>, shot_id: Int, before: Int?) {
  claim is_permutation(clips, old clips)

  from = position_of(clips, shot_id) else return
  clip = clips.remove(from)
  clips.insert(position_of(clips, before) else clips.size, clip)
}

pub fn after(clips: [Clip], changes: [Change]) -> List<Clip> {
  var edited: List<Clip> = copy clips
  for change in changes { change.apply(edit edited) }
  edited
}
