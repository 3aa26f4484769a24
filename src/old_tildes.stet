// An earlier release stored four tildes as text, and nobody knows who typed them. Filling them in
// would make whoever next saves or archives the page the author of those words, so they stay.
//
// A line such as "Support. ~~~~" will be typed again, so its words alone can't say that it's old.
// It's known by its spot, which also has what it stands below.
import sha256
import ./signatures
import ./state { State }
import ./tildes
import ./wikitext { Fingerprint, single_spaced, unindented }

// The marks in this save of the page that are on old lines.
pub fn marks_in(state: State, title: Str, text: Str) -> Set<Size> {
  if state.old_tildes.size() == 0 { return Set() }
  var found = Set<Size>(), displaced = Map<Text, Int>()
  for line in state.pages.read(title, page => marked_lines(page.text)) else [] {
    displaced.increment(line.words)
  }

  lines = marked_lines(text)
  for line in lines {
    if not state.old_tildes.has(line.spot) { continue }
    found.add(line.mark)
    displaced.get_or_insert(line.words, 0) -= 1
  }

  // If the page had a line that's no longer in its spot, any copy in a new spot may be that one.
  for line in lines {
    if (displaced.get(line.words) else 0) > 0 { found.add(line.mark) }
  }

  found
}

// Notes where the old lines now stand, which are all that a stored text has marks on.
pub fn remember(edit state: State, stored: Str) {
  for spot in new_spots(state, stored) { state.old_tildes.put(spot, true) }
}

// The spots on an earlier release's pages that aren't yet recorded.
pub fn unrecorded(state: State) -> List<Fingerprint> {
  var spots = List<Fingerprint>()
  for row in state.pages.all() { spots += row.read(page => new_spots(state, page.text)) }
  spots
}

fn new_spots(state: State, text: Str) -> List<Fingerprint> {
  marked_lines(text).map(line => line.spot).filter(spot => not state.old_tildes.has(spot))
}

data MarkedLine { mark: Size, words: Text, spot: Fingerprint }

fn marked_lines(text: Str) -> List<MarkedLine> {
  var lines = List<MarkedLine>(), repeats = 0
  for mark in tildes.find(text) {
    (before, line) = last_line(text[..mark + tildes.mark.size])
    (words, above) = (words_of(line), ending_of(before))

    // Each of a run of like votes has a spot of its own, so that one more is new.
    repeats = if above == words { repeats + 1 } else { 0 }
    lines.push(MarkedLine { mark, words, spot: sha256.sha256("{above}\n{words}\n{repeats}") })
  }

  lines
}

// Stands for the last line that isn't blank. It stays the same if that's a heading that's renamed,
// or a comment that's corrected.
fn ending_of(text: Str) -> Text {
  var rest = text
  while not rest.is_empty() {
    (before, line) = last_line(rest)
    if wikitext.read_heading(line) is not none { break }
    words = words_of(line)
    if signatures.split(words) is some((_, signature)) {
      return "{signature.signer()} {signature.at.seconds()}"
    }

    if not words.is_empty() { return words }
    rest = before
  }

  ""
}

fn words_of(line: Str) -> Text { single_spaced(unindented(line)) }

// Returns the lines before the last, and that line.
fn last_line(text: Str) -> (Str, Str) {
  (before, some(line)) = text.cut_last('\n') else return ("", text)
  (before, line)
}
