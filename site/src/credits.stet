// How the screens that show a contest's cuts credit their editors.
import ../../src/entries { Standing }

// The email addresses that this user was sent, by editor's id. Only a contest's mentor gets any.
pub type Credits { addresses: Map<Text, Text> }

pub fn Credits.new(addresses: [(Text, Text)]) -> Credits {
  Credits { addresses: Map.of(addresses, pair => copy pair) }
}

// The editor's name. Names may repeat, so it's followed by their address, if there is one.
pub fn Credits.of(self, standing: Standing) -> Text {
  address = @addresses.get(standing.editor_id) else return copy standing.editor
  "{standing.editor} ({address})"
}
