// Before decorated signatures were read, some weren't seen as signatures at all, such as one that
// ends in a dash. Nobody knows who saved those lines, so they stay unsigned. Otherwise the next
// person to save one would become its author or its forger, and the comment below it would change.
import ./signatures
import ./state { State }
import ./wikitext { Fingerprint, Outline }

// Reads a page, leaving the overlooked lines unsigned.
pub fn parse(state: State, page: Str) -> Outline {
  wikitext.parse_except(page, line => {
    state.overlooked.size() > 0 and state.overlooked.has(wikitext.fingerprint_of(line))
  })
}

// The lines that are stored as unsigned, but that read as signed and aren't yet recorded.
pub fn unrecorded(state: State) -> List<Fingerprint> {
  var found = Set<Fingerprint>()
  for row in state.pages.all() { add_signed(edit found, row.value().unsigned) }
  for row in state.wordings.all() {
    wording = row.value()
    add_signed(edit found, wording.above)
    if wording.text.cut_last('\n') is (earlier_lines, some(_)) {
      add_signed(edit found, earlier_lines)
    }
  }

  found.keys().filter(line => not state.overlooked.has(line))
}

fn add_signed(edit found: Set<Fingerprint>, lines: Str) {
  for line in lines.split('\n') {
    if signatures.split(line) is not none { found.add(wikitext.fingerprint_of(line)) }
  }
}
