// A stray is a line that was nobody's in a page's last save. It was in no comment, or stood above
// one without being part of it. Lines are known here by their words, single-spaced.
import ./state { Page, State }
import ./wikitext { lines_of, single_spaced }

pub type Strays { lines: Map<Text, Stray> = Map() }

data Stray { displaced: Int = 0, is_still_unsigned: Bool = false }

// The last two have this save's lines that don't end in a signature. `in_new_texts` has those of
// the texts that may be new, and `elsewhere` has the rest.
pub fn Strays.new(state: State, earlier: Page, in_new_texts: [Str], elsewhere: [Str]) -> Strays {
  var strays = Strays {}
  strays.add(earlier.unsigned)
  for standing in earlier.comments {
    strays.add(state.wording(standing.fingerprint, standing.id).above)
  }

  // Copies are counted as they stood on the page, since a wording may have other line breaks.
  for line in earlier.text.split('\n') {
    strays.update(wikitext.unindented(line), stray => stray.displaced += 1)
  }

  for text in in_new_texts { strays.update(text, stray => stray.is_still_unsigned = true) }
  for text in elsewhere {
    strays.update(text, stray => {
      stray.is_still_unsigned = true
      stray.displaced -= 1
    })
  }

  strays
}

fn Strays.add(edit self, text: Str) {
  for line in lines_of(text) { @lines[line] = Stray {} }
}

fn Strays.update(edit self, text: Str, change: fn(edit Stray)) {
  if @lines.is_empty() { return }
  for line in text.split('\n') {
    if edit @lines.get(single_spaced(line)) is some(stray) { change(edit stray) }
  }
}

// How many of the page's copies of a stray are now in texts that may be new, or are gone. Any
// further copy in such a text was written in this save.
pub fn Strays.displaced(self, line: Str) -> Int { @lines.get(line)?.displaced else 0 }

// Whether this text is only strays and a signature, as when someone who forgot to sign comes back.
pub fn Strays.is_late_signature(self, text: Str) -> Bool {
  (leading, some(last_line)) = text.cut_last('\n') else return false
  last_words = single_spaced(wikitext.words(last_line))
  (last_words.is_empty() or @lines.get(last_words)?.is_still_unsigned == false)
    and leading.split('\n').all(line => @displaced(single_spaced(line)) > 0)
}
