// The steps that many scenes take on the server. rooms.tests has those for the cutting room.
import calls { Edit, ExportCall, Seen }
import server/scenarios { TestClient }
import ../share/assignment { for_new_drafts }
import ../share/brief { Brief }
import ../share/cut { Clip }
import ../share/examples { the_will }
import ./bench
import ./contests
import ./entries
import ./people { invited }
import ./sample
import ./setup

pub fn mentor(name: Str) -> TestClient { invited(name, :mentor).0 }

pub fn brief_of(viewer: TestClient, id: Str) -> Brief { viewer.send(Server.contests.one(id)).brief }

// Returns the id of a draft that's ready to open.
pub fn drafted(owner: TestClient, brief: Brief = the_will()) -> Text {
  id = owner.send(Server.contests.create(brief.story))
  for shot in brief.shots { owner.send(Server.setup.add_shot(id, shot)) }
  _ = owner.send(Server.setup.save_assignment(id, Edit.of(for_new_drafts, brief.assignment)))
  id
}

pub fn opened(owner: TestClient, brief: Brief = the_will()) -> Text {
  id = drafted(owner, brief)
  owner.send(Server.contests.open(id, Seen.of(brief)))
  id
}

// Returns the id of a new draft of the sample.
pub fn draft_sample(owner: TestClient) -> Text { owner.send(Server.contests.load_sample()) }

pub fn open_sample(owner: TestClient) -> Text {
  id = draft_sample(owner)
  owner.send(Server.contests.open(id, Seen.of(sample.brief())))
  id
}

// Makes these clips the editor's work, in place of any that they have now.
pub fn save_work(editor: TestClient, id: Str, clips: List<Clip>) {
  editor.send(Server.bench.apply(id, :replace(editor.send(Server.bench.clips(id)), clips)))
}

// The call that hands in a cut, in place of any that the editor has now.
pub fn handing_in(editor: TestClient, id: Str, clips: List<Clip>, title: Str) -> ExportCall<()> {
  Server.entries.hand_in(id, Seen.of(editor.send(Server.entries.mine(id))), clips, title)
}

pub fn hand_in(editor: TestClient, id: Str, clips: List<Clip>, title: Str = "Untitled") {
  editor.send(handing_in(editor, id, clips, title))
}

// The call that withdraws the cut that the editor has now.
pub fn withdrawing(editor: TestClient, id: Str) -> ExportCall<()> {
  Server.entries.withdraw(id, Seen.of(editor.send(Server.entries.mine(id))))
}

pub fn withdraw(editor: TestClient, id: Str) { editor.send(withdrawing(editor, id)) }

// Runs the sample from start to finish, for one editor.
pub fn set_record(owner: TestClient, editor: TestClient, clips: List<Clip>, title: Str) {
  id = open_sample(owner)
  hand_in(editor, id, clips, title)
  owner.send(Server.contests.close(id))
}
