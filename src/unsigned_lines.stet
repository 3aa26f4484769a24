// A comment takes in the unsigned lines just above it. If those were there before it was written,
// someone else may have left them, so they aren't presented as its author's words.
import ./state { Person, Wording }
import ./wikitext

// The first wording of a new comment. `unsigned` has the lines that were nobody's in the last save.
pub fn first_wording(written: wikitext.Comment, saver: Person, unsigned: Set<Text>) -> Wording {
  // Someone who forgot to sign comes back, and adds just the signature.
  last_words = wikitext.words(written.text.cut_last('\n').1 else written.text)
  is_late_signature = last_words.is_empty() or unsigned.has(last_words)
  (above, text) = split_off(written.text, line => not is_late_signature and unsigned.has(line))
  Wording { above, text, signature: written.signature, saver }
}

// A known comment's new wording. Lines that are put above it later always count as an edit.
pub fn next_wording(written: wikitext.Comment, saver: Person, last: Wording) -> Wording {
  known = Set.of(last.above.lines())
  (above, text) = split_off(written.text, line => known.has(line))
  Wording {
    above,
    text,
    signature: written.signature,
    saver: if text == last.text { last.saver } else { saver },
  }
}

// Splits a text after its leading lines that pass the test. The signed line always stays.
fn split_off(text: Str, is_foreign: fn(Str) -> Bool) -> (Text, Text) {
  var rest = text
  while rest.cut('\n') is (line, some(after)) and is_foreign(line) { rest = after }
  (text[..text.size - rest.size], rest)
}
