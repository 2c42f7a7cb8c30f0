// Works out everything that a run will do, without touching the disk.
import ./addresses
import ./docs { Docs }
import ./moves { Moves }
import ./outline

pub data Plan {
  moves: Moves,
  notes: List<Text>,  // what the writer may want to look at
}

pub fn make(docs: Docs, outline_text: Str) -> Plan {
  places = moves.places_in_outline(outline.parse(outline_text), docs.tree)
  var notes = List<Text>()
  for page, _ in docs.pages {
    if not places.has(page) {
      notes.push("{addresses.text(page)} isn't in the outline, and stays")
    }
  }

  Plan { moves: moves.of_pages(places, docs.tree), notes }
}
