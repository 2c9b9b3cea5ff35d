// Which cut is a contest's record. These scenes use the sample.
import server/scenarios { TestClient, wait }
import ../share/brief { Brief }
import ./account { joined, signed_in }
import ./contests
import ./main { play }
import ./sample { intercut, plain_cut, tight_cut }
import ./scenes {
  draft_sample, drafted, hand_in, mentor, open_sample, save_work, set_record, withdraw,
}

with scenarios

fn record(reader: TestClient, id: Str) -> Record? { reader.send(Server.records.to_beat(id)) }

const wet_night: Record = Record { score: 85, title: "Wet Night", editor: "ann" }
const harmonica: Record = Record { score: 100, title: "Harmonica", editor: "bo" }

test "a cut in an open contest counts for nobody until the close, and then for everyone" {
  play(() => {
    (mia, max, ann, bo) = (mentor("mia"), mentor("max"), joined("ann"), joined("bo"))
    everyone = [copy mia, copy max, copy ann, copy bo, signed_in("admin")]
    set_record(mia, ann, intercut(), "Wet Night")
    (spring, autumn) = (open_sample(max), open_sample(mia))
    hand_in(bo, spring, tight_cut(), "Harmonica")
    for reader in everyone {
      expect record(reader, autumn) == wet_night and record(reader, spring) == wet_night
    }

    expect record(mia, mia.send(Server.contests.reuse(spring))) == wet_night

    max.send(Server.contests.close(spring))
    for reader in everyone { expect record(reader, autumn) == harmonica }
    expect record(bo, spring) is none
  })
}

test "of equal scores, the record is the one that was handed in first, whichever contest is older" {
  is_ann_in_older = each(false, true)
  play(() => {
    (mia, ann, cy) = (mentor("mia"), joined("ann"), joined("cy"))
    ids = [open_sample(mia), open_sample(mia)]
    (anns, cys) = if is_ann_in_older { (ids[0], ids[1]) } else { (ids[1], ids[0]) }
    hand_in(cy, cys, plain_cut(), "Blue")
    hand_in(ann, anns, intercut(), "Wet Night")
    wait(1s)
    hand_in(cy, cys, intercut(), "Echo")
    for id in [cys, anns] { mia.send(Server.contests.close(id)) }
    expect record(mia, draft_sample(mia)) == wet_night
  })
}

test "a cut that was withdrawn or replaced is no record, and nor is saved work" {
  play(() => {
    (mia, ann, bo) = (mentor("mia"), joined("ann"), joined("bo"))
    (id, next) = (open_sample(mia), open_sample(mia))
    save_work(bo, id, tight_cut())
    for editor in [copy ann, copy bo] { hand_in(editor, id, tight_cut()) }
    hand_in(ann, id, intercut(), "Wet Night")
    withdraw(bo, id)
    mia.send(Server.contests.close(id))
    for reader in [mia, ann, bo] { expect record(reader, next) == wet_night }
  })
}

// The sample, with one thing changed in each.
fn other_exercises() -> List<Brief> {
  var briefs = List.filled(15, sample.brief())
  briefs[0].story.cast[3].name = "The cook"
  briefs[1].shots[0].title = "Departure"
  briefs[2].shots[0].description = "Snow."
  briefs[3].shots[0].framing = :insert
  briefs[4].shots[0].length = 11
  briefs[5].shots[0].clues[0].strength = :hint
  briefs[6].shots[0].clues[0].character_id = 4
  briefs[7].shots[0].clues[0].detail = "He yawns."
  briefs[8].assignment.goals[1].character_id = 3
  briefs[9].assignment.shortest = 44
  briefs[10].assignment.longest = 61
  briefs[11].assignment.memory = 21
  briefs[12].assignment.most_clips = 4
  briefs[13].assignment.shortest_clip = 2
  briefs[14].assignment.the_reveal = :no_clue
  briefs
}

test "only the title and the premise may differ" {
  play(() => {
    mia = mentor("mia")
    set_record(mia, joined("ann"), intercut(), "Wet Night")
    var retold = sample.brief()
    retold.story.title = "Spring class"
    retold.story.premise = ""
    expect record(mia, drafted(mia, retold)) == wet_night
    for brief in other_exercises() { expect record(mia, drafted(mia, brief)) is none }
  })
}

test "nobody else can ask for a draft's record" {
  play(() => {
    expect record(mentor("max"), draft_sample(mentor("mia"))) fails e and e.kind is :not_found
  })
}
