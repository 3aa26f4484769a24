// Texts that differ only in spacing and line breaks have one fingerprint. But line breaks also say
// who signed a text, and which of its first words are nobody's. Where they say something other than
// the record does, the text gets a fingerprint of its own, and so counts as if it had been typed.
import sha256
import ./state { State, Wording }
import ./wikitext { Fingerprint, lines_of, Outline }

// What the line breaks say of the first text that had a fingerprint. `above` has the lines that
// are nobody's, single-spaced. If the text is new in this save, any but the last may be.
data Reading { signer: Text, above: List<Text>, is_on_record: Bool }

// Its answer holds only until more is put on record, so it belongs in the change that saves it.
pub fn tell_apart(state: State, take outline: Outline) -> Outline {
  var firsts = Map<Fingerprint, Size>(), readings = Map<Fingerprint, Reading>()
  for at in 0..outline.comments.size {
    if outline.comments[at].parent is some(parent) {
      outline.comments[at].place = outline.comments[parent].fingerprint
    }

    comment = outline.comments[at]
    (plain, text) = (comment.fingerprint, comment.text[..])
    recorded = state.wordings.all().under(plain).limit(1).keys().first().map(key => copy key)
    first = outline.comments[firsts.get_or_insert(plain, at)]
    is_same = match recorded {
      some(key) => state.wordings.read(key, wording => has_text(wording, text)) == true
      none => first.text == text
    }

    if is_same { continue }
    own = fingerprint_of(comment)
    if state.overlooked_layouts.has(own) { continue }
    edit reading = readings.get_or_insert_by(plain, () => match recorded {
      some(key) => reading_of(state.wording(key.0, key.1))
      none => first_reading(first)
    })

    if reading.fits(comment) and state.wordings.count_under(own) == 0 { continue }
    known_above = if reading.is_on_record { size_of_lines(text, reading.above) } else { none }
    outline.comments[at].known_above = known_above else 0
    outline.comments[at].fingerprint = own
  }

  outline
}

fn has_text(wording: Wording, text: Str) -> Bool {
  text.strip_prefix(wording.above) == wording.text
}

// This has the signer and the line breaks too. No single-spaced text could be taken for it. It
// leaves out a U+FEFF at the start, as those that are stored do.
fn fingerprint_of(comment: wikitext.Comment) -> Fingerprint {
  lines = lines_of(comment.text.trim_prefix("\u{feff}"))
  sha256.sha256("{comment.signature.signer()}\n{lines.join("\n")}")
}

fn reading_of(wording: Wording) -> Reading {
  signer = wikitext.split(wording.text).1.signer()
  Reading { signer, above: lines_of(wording.above), is_on_record: true }
}

fn first_reading(first: wikitext.Comment) -> Reading {
  var above = lines_of(first.text)
  _ = above.pop()
  Reading { signer: first.signature.signer(), above, is_on_record: false }
}

fn Reading.fits(self, comment: wikitext.Comment) -> Bool {
  lines = lines_of(comment.text)
  comment.signature.signer() == @signer
    and lines.first_items(@above.size) == @above
    and (@is_on_record or lines.size == @above.size + 1)
}

// The size of the text's first lines, if they have just as many words as these, and more follow.
fn size_of_lines(text: Str, lines: [Text]) -> Size? {
  var wanted = lines.sum(line => line.words().count()), rest = text
  while wanted > 0 {
    (line, after) = rest.cut('\n')
    wanted -= line.words().count()
    rest = try after
  }

  if wanted == 0 { text.size - rest.size } else { none }
}
