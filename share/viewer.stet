// The simulated viewer. The page runs this while someone edits, and the server runs it to score.
// A film's seconds are numbered from 1, as a shot's are.
import ./cut { Clip, running_time }
import ./footage { Clue, Shot, find_shot }

// A character needs this many points before the viewer suspects them.
pub const threshold = 20

// How many seconds it takes a clue to fade to nothing.
pub type Memory = Int where 5 <= it <= 120, "Enter a number from 5 to 120."

// A clue that the viewer learns in the film's second `at`, from the clip at `position`.
pub data Sighting { at: Int, position: Size, shot_id: Int, clue: Clue }

// The clues that the viewer learns from a cut.
pub fn sightings(shots: [Shot], clips: [Clip]) -> List<Sighting> {
  // A clue is only learned if its second is kept, and then just as that second is shown.
  claim every seen in result {
    clips.get(seen.position) is some(clip)
      and clip.shot_id == seen.shot_id
      and find_shot(shots, clip.shot_id) is some(shot)
      and shot.clues.has(seen.clue)
      and clip.first <= seen.clue.second <= clip.last
      and seen.at == running_time(clips[..seen.position]) + seen.clue.second - clip.first + 1
  }

  // No clue whose second is kept is missed.
  claim every position in 0..clips.size {
    clip = clips[position]
    if find_shot(shots, clip.shot_id) is some(shot) {
      every clue in shot.clues {
        if clip.first <= clue.second <= clip.last {
          any seen in result { seen.position == position and seen.clue == clue }
        }
      }
    }
  }

  // No clue is learned twice: a clip gives each kept clue just as often as its shot lists it.
  claim every position, clip in clips {
    if find_shot(shots, clip.shot_id) is some(shot) {
      every clue_id: Int {
        result.count(seen => seen.position == position and seen.clue.id == clue_id)
          == shot.clues.count(clue => clue.id == clue_id and clip.first <= clue.second <= clip.last)
      }
    }
  }

  // What's left of them adds up clip by clip, which is why a split changes nothing (splits.stet).
  claim every tally: Tally { tally.total(result) == tally.of_cut(shots, clips) }

  var learned = List<Sighting>()
  for position, clip in clips {
    invariant every tally: Tally {
      tally.total(learned) == tally.of_cut(shots, clips[..position])
    }

    invariant every seen in learned { seen.position < position }
    invariant every done in 0..position { are_learned_once(shots, clips[done], done, learned) }

    shot = find_shot(shots, clip.shot_id) else continue
    elapsed = running_time(clips[..position])
    for index, clue in shot.clues {
      invariant every tally: Tally {
        tally.total(learned)
          == tally.of_cut(shots, clips[..position])
            + tally.of_clues(shot.clues[..index], clip, elapsed)
      }

      invariant every seen in learned { seen.position <= position }
      invariant every done in 0..position { are_learned_once(shots, clips[done], done, learned) }
      invariant are_counted(shot.clues[..index], clip, position, learned)

      if not clip.keeps(clue.second) { continue }
      at = elapsed + clue.second - clip.first + 1
      learned.push(Sighting { at, position, shot_id: shot.id, clue })
    }
  }

  learned
}

spec fn are_learned_once(shots: [Shot], clip: Clip, position: Int, learned: [Sighting]) -> Bool {
  if find_shot(shots, clip.shot_id) is some(shot) {
    are_counted(shot.clues, clip, position, learned)
  }
}

spec fn are_counted(clues: [Clue], clip: Clip, position: Int, learned: [Sighting]) -> Bool {
  every clue_id: Int {
    learned.count(seen => seen.position == position and seen.clue.id == clue_id)
      == clues.count(clue => clue.id == clue_id and clip.first <= clue.second <= clip.last)
  }
}

// One character's points in the film's second `now`.
pub data Tally { character_id: Int, now: Int, memory: Memory }

// What a clue that was seen in the second `at` adds to them.
pub spec fn Tally.of_clue(self, clue: Clue, at: Int) -> Int {
  age = @now - at
  if clue.character_id == @character_id and 0 <= age < @memory {
    clue.strength.points * (@memory - age) / @memory
  } else {
    0
  }
}

pub spec fn Tally.total(self, learned: [Sighting]) -> Int {
  learned.sum(seen => @of_clue(seen.clue, seen.at))
}

// The clip begins after `elapsed` seconds of the film.
pub spec fn Tally.of_clues(self, clues: [Clue], clip: Clip, elapsed: Int) -> Int {
  clues.sum(clue => if clip.first <= clue.second <= clip.last {
    @of_clue(clue, elapsed + clue.second - clip.first + 1)
  } else {
    0
  })
}

pub spec fn Tally.of_cut(self, shots: [Shot], clips: [Clip]) -> Int {
  decreases clips.size

  clip = clips.last() else return 0
  earlier = clips[..clips.size - 1]
  shot = find_shot(shots, clip.shot_id) else return @of_cut(shots, earlier)
  @of_cut(shots, earlier) + @of_clues(shot.clues, clip, earlier.sum(it => it.length()))
}

// So no editor can make a clue count twice, in any cut that may be handed in. review.stet sees to
// it that a shot's clues have different ids.
pub proof fn no_clue_counts_twice(shots: [Shot], clips: [Clip], shot_id: Int, clue_id: Int) {
  require cut.are_apart(clips)
  require every shot in shots { shot.clues.all_distinct(clue => clue.id) }
  claim sightings(shots, clips).count(seen => seen.shot_id == shot_id and seen.clue.id == clue_id)
    <= 1

  // At most one clip keeps the clue's second, so the clue's sightings are that clip's.
  learned = sightings(shots, clips)
  first =
    learned.first_where(seen => seen.shot_id == shot_id and seen.clue.id == clue_id) else return
  prove every seen in learned {
    if seen.shot_id == shot_id and seen.clue.id == clue_id {
      seen.clue == first.clue and seen.position == first.position
    }
  }

  shot = find_shot(shots, shot_id) else return
  prove shot.clues.count(clue => clue.id == clue_id) <= 1
  clip = clips[first.position]
  prove shot.clues.count(clue => clue.id == clue_id and clip.first <= clue.second <= clip.last) <= 1
  prove learned.count(seen => seen.position == first.position and seen.clue.id == clue_id) <= 1
  count_same(
    learned,
    seen => seen.shot_id == shot_id and seen.clue.id == clue_id,
    seen => seen.position == first.position and seen.clue.id == clue_id,
  )
}

// What's left of a clue's points in the film's second `now`. It fades evenly, in whole points, so
// that the figures on a screen add up exactly.
pub fn Sighting.pull(self, now: Int, memory: Memory) -> Int {
  spec points = @clue.strength.points
  claim if now < @at or now >= @at + memory { result == 0 }
  claim if now == @at { result == points }
  claim min(points, 0) <= result <= max(points, 0)

  // In between, it has the share of its points that it has of its time, rounded toward zero.
  spec exact = points.abs() * (@at + memory - now)
  claim if @at <= now < @at + memory {
    result.abs() * memory <= exact < (result.abs() + 1) * memory
  }

  age = now - @at
  if 0 <= age < memory { @clue.strength.points * (memory - age) / memory } else { 0 }
}

pub fn suspicion(learned: [Sighting], character_id: Int, now: Int, memory: Memory) -> Int {
  // It's what's left of all the character's clues, and never less than zero.
  spec own = learned.filter(seen => seen.clue.character_id == character_id)
  claim result == max(own.sum(seen => seen.pull(now, memory)), 0)

  // That's the tally that splits.stet follows.
  claim result == max(Tally { character_id, now, memory }.total(learned), 0)

  // A clue doesn't go unnoticed. Only an alibi can take anything from one that has just been seen.
  claim if every seen in own { seen.clue.strength != :alibi } {
    every seen in own { seen.at != now or result >= seen.clue.strength.points }
  }

  // Nobody is under suspicion without a clue against them that's been seen and not yet forgotten.
  claim result >= 0
  claim if result > 0 {
    any seen in learned {
      seen.clue.character_id == character_id
        and seen.clue.strength != :alibi
        and seen.at <= now < seen.at + memory
    }
  }

  var total = 0
  for seen in learned {
    if seen.clue.character_id == character_id { total += seen.pull(now, memory) }
  }

  max(total, 0)
}

// Given each character's suspicion, returns the position of the one whom the viewer suspects. A
// tie leaves the viewer undecided.
pub fn prime_suspect(levels: [Int]) -> Size? {
  claim every i in 0..levels.size {
    (result == some(i))
      == (levels[i] >= threshold and every j in 0..levels.size { j == i or levels[j] < levels[i] })
  }

  for i, level in levels {
    is_ahead =
      levels[..i].all(other => other < level) and levels[i + 1..].all(other => other < level)
    if level >= threshold and is_ahead { return i }
  }

  none
}
