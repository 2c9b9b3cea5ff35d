// What many scenes begin with.
import calls { Edit, ExportCall, Seen }
import server/scenarios { TestClient }
import ../share/assignment { for_new_drafts }
import ../share/brief { Brief }
import ../share/cut { Clip }
import ../share/examples { the_will }
import ./contests
import ./entries
import ./people { invited }
import ./setup

pub fn mentor(name: Str) -> TestClient { invited(name, :mentor).0 }

pub fn brief_of(viewer: TestClient, id: Str) -> Brief { viewer.send(Server.contests.one(id)).brief }

// Returns the id of a draft that's ready to open.
pub fn drafted(owner: TestClient, brief: Brief = the_will()) -> Text {
  id = owner.send(Server.contests.create(brief.story))
  for shot in brief.shots { owner.send(Server.setup.add_shot(id, shot)) }
  _ = owner.send(Server.setup.save_assignment(id, Edit.of(for_new_drafts, brief.assignment)))
  id
}

pub fn opened(owner: TestClient, brief: Brief = the_will()) -> Text {
  id = drafted(owner, brief)
  owner.send(Server.contests.open(id, Seen.of(brief)))
  id
}

// The call that hands in a cut, in place of any that the editor has now.
pub fn handing_in(editor: TestClient, id: Str, clips: List<Clip>, title: Str) -> ExportCall<()> {
  Server.entries.hand_in(id, Seen.of(editor.send(Server.entries.mine(id))), clips, title)
}

pub fn hand_in(editor: TestClient, id: Str, clips: List<Clip>, title: Str = "Untitled") {
  editor.send(handing_in(editor, id, clips, title))
}
