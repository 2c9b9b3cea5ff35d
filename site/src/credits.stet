// How the screens that show a contest's cuts name their editors.
import ../../src/entries { Standing }

// Names may repeat, so each is followed by its editor's email address, if this user was sent that.
pub fn with_addresses(standings: [Standing], addresses: [(Text, Text)]) -> List<Standing> {
  by_editor = Map.of(addresses, pair => copy pair)
  standings.map(standing => {
    address = by_editor.get(standing.editor_id) else return copy standing
    Standing { ..standing, editor: "{standing.editor} ({address})" }
  })
}
