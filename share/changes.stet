// The edits that make a cut. The page applies each at once and the server applies it again, so
// making the same one twice is harmless.
import ./cut { Clip, are_apart }

// No two clips share a second, so a change names a clip by its shot and its seconds.
pub type Change =
  | add(Clip)
  | trim(seen: Clip, wanted: Clip)
  | split(clip: Clip, after: Int)
  | move(clip: Clip, before: Clip?)
  | remove(List<Clip>)
  | replace(seen: List<Clip>, wanted: List<Clip>)

// Another tab may have changed the cut. So a change does nothing to a clip that isn't as it was
// seen, and takes no second that another clip has. Nor does it replace any cut but the one seen.
pub fn Change.apply(self, edit clips: List<Clip>) {
  // No work is lost by accident, however out of date the tab that made the change.
  claim every clip in old clips { clips.has(clip) or @gives_up(clip) }

  // Only replacing the whole cut could show a second twice, which the server then refuses.
  claim if are_apart(old clips) and self is not :replace(_, _) { are_apart(clips) }

  match self {
    :add(clip) => if not clips.any(it => it.overlaps(clip)) { clips.push(clip) }
    :trim(seen, wanted) => trim(edit clips, seen, wanted)
    :split(clip, second) => split(edit clips, clip, second)
    :move(clip, before) => move(edit clips, clip, before)
    :remove(unwanted) => clips.retain(clip => not unwanted.has(clip))
    :replace(seen, wanted) => if clips == seen { clips = wanted }
  }
}

// Whether the editor chose to do without this clip, as it's trimmed now.
spec fn Change.gives_up(self, clip: Clip) -> Bool {
  match self {
    :trim(seen, _) | :split(seen, _) => seen == clip
    :remove(seen) | :replace(seen, _) => seen.has(clip)
    :add(_) | :move(_, _) => false
  }
}

fn trim(edit clips: List<Clip>, seen: Clip, wanted: Clip) {
  at = clips.find(seen) else return
  is_taken = clips.any(it => it != seen and it.overlaps(wanted))
  if wanted.shot_id == seen.shot_id and not is_taken { clips[at] = wanted }
}

fn split(edit clips: List<Clip>, clip: Clip, second: Int) {
  at = clips.find(clip) else return
  if not (clip.first <= second < clip.last) { return }
  clips[at] = Clip { ..clip, last: second }
  clips.insert(at + 1, Clip { ..clip, first: second + 1 })
}

// Puts a clip before another, or at the end if `before` is none.
fn move(edit clips: List<Clip>, clip: Clip, before: Clip?) {
  claim is_permutation(clips, old clips)

  // The clip ends up in that place, unless nothing moves, and one that's there already stays.
  claim clips == old clips or any at in 0..clips.size { is_placed(clips, at, clip, before) }
  claim if are_apart(old clips) {
    every at in 0..clips.size {
      if is_placed(old clips, at, clip, before) { clips == old clips }
    }
  }

  from = clips.find(clip) else return
  to = if before is some(next) { clips.find(next) else return } else { clips.size }
  _ = clips.remove(from)
  clips.insert(if to > from { to - 1 } else { to }, clip)
}

spec fn is_placed(clips: [Clip], at: Int, clip: Clip, before: Clip?) -> Bool {
  clips.get(at) == clip and clips.get(at + 1) == before
}

pub fn after(clips: [Clip], changes: [Change]) -> List<Clip> {
  var edited: List<Clip> = copy clips
  for change in changes { change.apply(edit edited) }
  edited
}

pub proof fn twice_is_once(clips: [Clip], change: Change) {
  require are_apart(clips)
  claim after(after(clips, [change]), [change]) == after(clips, [change])

  once = after(clips, [change])
  match change {
    :add(clip) => prove once.any(it => it.overlaps(clip))
    :trim(seen, wanted) => prove once == clips or seen == wanted or not once.has(seen)
    :split(clip, _) => prove once == clips or not once.has(clip)
    :move(clip, before) => prove are_apart(once)
    :remove(unwanted) => prove every clip in once { not unwanted.has(clip) }
    :replace(_, _) => {}
  }
}
