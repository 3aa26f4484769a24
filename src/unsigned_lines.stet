// A comment takes in the unsigned lines just above it. If those were there before it was written,
// someone else may have left them, so they aren't presented as its author's words.
import ./state { Page, Person, State, Wording }
import ./wikitext { Outline }

// The lines that were nobody's in a page's last save, each with whether it's still unsigned.
pub type Strays { lines: Map<Text, Bool> }

pub fn Strays.new(state: State, earlier: Page, outline: Outline) -> Strays {
  var lines = Map<Text, Bool>()
  for line in earlier.unsigned.lines() { lines[line] = false }
  for standing in earlier.comments {
    for line in state.wording(standing.fingerprint, standing.id).above.lines() {
      lines[line] = false
    }
  }

  var strays = Strays { lines }
  strays.mark_unsigned(outline.unsigned)
  for comment in outline.comments {
    if comment.text.cut_last('\n') is (leading, some(_)) { strays.mark_unsigned(leading) }
  }

  strays
}

fn Strays.mark_unsigned(edit self, text: Str) {
  for line in text.split('\n') {
    if edit @lines.get(line) is some(is_unsigned) { is_unsigned = true }
  }
}

// The first wording of a new comment.
pub fn first_wording(written: wikitext.Comment, saver: Person, strays: Strays) -> Wording {
  claim result.saver == saver and result.above + result.text == written.text

  // Someone who forgot to sign comes back, and adds just the signature.
  last_words = wikitext.words(written.text.cut_last('\n').1 else written.text)
  is_late_signature = last_words.is_empty() or strays.lines.get(last_words) == false
  (above, text) = split_off(written.text, line => not is_late_signature and strays.lines.has(line))
  Wording { above, text, signature: written.signature, saver }
}

// A known comment's new wording. Lines that are put above it later count as an edit, unless they
// were nobody's and its author is the saver, who would then be quoted as saying them.
pub fn next_wording(
  written: wikitext.Comment,
  saver: Person,
  last: Wording,
  strays: Strays,
  is_author: Bool,
) -> Wording {
  claim result.saver == if result.text == last.text { last.saver } else { saver }
  claim result.above + result.text == written.text

  known = Set.of(last.above.lines())
  own = Set.of(if is_author and not strays.lines.is_empty() { last.text.lines() } else { [] })
  (above, text) = split_off(written.text, line => {
    known.has(line) or (is_author and strays.lines.has(line) and not own.has(line))
  })

  Wording {
    above,
    text,
    signature: written.signature,
    saver: if text == last.text { last.saver } else { saver },
  }
}

// Splits a text after its leading lines that pass the test. The signed line always stays.
fn split_off(text: Str, is_foreign: fn(Str) -> Bool) -> (Text, Text) {
  var rest = text
  while rest.cut('\n') is (line, some(after)) and is_foreign(line) { rest = after }
  (text[..text.size - rest.size], rest)
}
