// An editor signs by ending a line with exactly four tildes, which are called a mark here.

pub const mark = "~~~~"
const blanks = ascii_set(" \t\r")

// Where each of the text's marks begins, in order.
pub fn find(text: [u8]) -> List<Size> {
  var marks = List<Size>()
  for at in 0..text.size {
    if is_mark(text, at) { marks.push(at) }
  }

  marks
}

fn is_mark(text: [u8], at: Size) -> Bool {
  if not text[at..].starts_with(mark) or (at > 0 and text[at - 1] == '~') { return false }
  end = text.skip(at + mark.size, blanks)
  end == text.size or text[end] == '\n'
}

// Puts the signature in the place of each of these marks, or returns none if the text would then
// have over `max_bytes`. That's found first, since a page of marks could grow over fifty times.
pub fn fill(text: Str, marks: [Size], signature: Str, max_bytes: Int) -> Text? {
  if text.size + marks.size * (signature.size - mark.size) > max_bytes { return none }
  var filled = "", copied = 0
  for at in marks {
    filled.add(text[copied..at])
    filled.add(signature)
    copied = at + mark.size
  }

  filled + text[copied..]
}
