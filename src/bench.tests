import tasks
import server/scenarios { kill, start }
import ../share/examples { clip, garage, hall, perfect_cut, study }
import ./account { joined }
import ./contests
import ./main { play }
import ./scenes { drafted, mentor, opened }

with scenarios

test "work in progress outlasts a restart, and each editor has their own" {
  play(() => {
    mia = mentor("mia")
    (id, ann, bo) = (opened(mia), joined("ann"), joined("bo"))
    ann.send(Server.bench.apply(id, :add(clip(hall, 1, 8))))
    ann.send(Server.bench.apply(id, :trim(clip(hall, 2, 3))))
    kill()
    start([])
    expect ann.send(Server.bench.clips(id)) == [clip(hall, 2, 3)]
    expect bo.send(Server.bench.clips(id)).is_empty()
      and mia.send(Server.bench.clips(id)).is_empty()
  })
}

test "changes that three devices send at once are all kept" {
  play(() => {
    simulate(only: [], () => {
      (id, ann) = (opened(mentor("mia")), joined("ann"))
      clips = perfect_cut()
      _ = tasks.map_index(clips.size, i => ann.post_call(Server.bench.apply(id, :add(clips[i]))))
      expect ann.send(Server.bench.clips(id)).sorted_by(it => it.shot_id) == clips
    })
  })
}

test "footage that doesn't exist is refused" {
  play(() => {
    (id, ann) = (opened(mentor("mia")), joined("ann"))
    twice = Change.replace([clip(garage, 1, 2), clip(garage, 4, 5)])
    for change in [Change.add(clip(9, 1, 2)), Change.add(clip(study, 1, 7)), twice] {
      expect ann.send(Server.bench.apply(id, change)) fails e
        and e.message == "A cut can only use this contest's footage, and each shot once."
    }
  })
}

test "nobody works on a draft, a closed contest or their own" {
  play(() => {
    (mia, ann) = (mentor("mia"), joined("ann"))
    (id, change) = (opened(mia), Change.add(clip(hall, 1, 8)))
    expect ann.send(Server.bench.apply(drafted(mia), change)) fails e and e.kind is :not_found
    expect mia.send(Server.bench.apply(id, change)) fails e
      and e.message == "You set this contest, so you can't enter it."
    mia.send(Server.contests.close(id))
    expect ann.send(Server.bench.apply(id, change)) fails e
      and e.message == "This contest has closed, so its cuts can't change."
  })
}
