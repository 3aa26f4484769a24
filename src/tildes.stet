// An editor signs by ending a line with exactly four tildes, which are called a mark here.

pub const mark = "~~~~"
const blanks = ascii_set(" \t\r")

// Where each of the text's marks begins, in order.
pub fn find(text: [u8]) -> List<Size> {
  claim are_marks(text, result)
  claim every at in 0..text.size {
    if ends_line_with_four(text, at) { result.has(at) }
  }

  var marks = List<Size>()
  for at in 0..text.size {
    if is_mark(text, at) { marks.push(at) }
  }

  marks
}

fn is_mark(text: [u8], at: Size) -> Bool {
  claim result == ends_line_with_four(text, at)

  if not text[at..].starts_with(mark) or (at > 0 and text[at - 1] == '~') { return false }
  end = text.skip(at + mark.size, blanks)
  end == text.size or text[end] == '\n'
}

// Puts the signature in the place of each of these marks, or returns none if the text would then
// have over `max_bytes`. That's found first, since a page of marks could grow over fifty times.
pub fn fill(text: Str, marks: [Size], signature: Str, max_bytes: Int) -> Text? {
  claim if result is some(signed) { signed.bytes == replaced(text, marks, signature) }
  claim if result is some(signed) { signed.size <= max_bytes }

  if text.size + marks.size * (signature.size - mark.size) > max_bytes { return none }
  var filled = "", copied = 0
  for done, at in marks {
    invariant filled.size == copied + done * (signature.size - 4)
    invariant every end in copied..=text.size {
      replaced(text.bytes[..end], marks[..done], signature)
        == filled.bytes + text.bytes[copied..end]
    }

    filled.add(text[copied..at])
    filled.add(signature)
    copied = at + mark.size
  }

  filled + text[copied..]
}

// Where the signatures end, once `fill` has put them in.
pub fn ends(marks: [Size], signature: Str) -> Set<Size> {
  Set.of(List.filled_by(marks.size, done => {
    Size(marks[done] + done * (signature.size - mark.size) + signature.size)
  }))
}

pub spec fn are_marks(text: [u8], marks: [Size]) -> Bool {
  every at in marks { ends_line_with_four(text, at) }
}

spec fn ends_line_with_four(text: [u8], at: Int) -> Bool {
  0 <= at <= text.size - 4
    and (at == 0 or text[at - 1] != '~')
    and (every tilde in at..at + 4 { text[tilde] == '~' })
    and any end in at + 4..=text.size {
      (end == text.size or text[end] == '\n')
        and every blank in at + 4..end { text[blank] is ' ' | '\t' | '\r' }
    }
}

// The text, with the signature in the place of the four bytes at each of these positions.
pub spec fn replaced(text: [u8], marks: [Size], signature: [u8]) -> [u8] {
  at = marks.last() else return text
  if at + 4 > text.size { return text }
  replaced(text[..at], marks[..marks.size - 1], signature) + signature + text[at + 4..]
}
