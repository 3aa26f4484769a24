// Reads the decoration that ends a text, from its end: links, tags, entities, and characters that
// are neither letters nor digits. Nothing is rescanned, however the brackets are arranged.
import unicode

pub type Piece =
  | link(Str)  // It holds the target.
  | opening_tag
  | closing_tag
  | entity
  | symbol(Char)

// Where a text's links are, in the order that they end.
pub type Links { spans: List<Span> }

data Span { start: Size, end: Int }

// Brackets are matched, so that a link in another's label is only part of that label.
pub fn Links.new(text: Str) -> Links {
  var spans = List<Span>(), open = List<Size>(), at = 0
  while at < text.size {
    rest = text.bytes[at..]
    if rest.starts_with("[[") and not rest.starts_with("[[[") {
      open.push(at)
    } else if rest.starts_with("]]") and open.pop() is some(start) {
      spans.push(Span { start, end: at + 2 })
      at += 1
    }

    at += 1
  }

  Links { spans }
}

// If the text ends in decoration, returns what comes before its last piece, and that piece. `links`
// are those of this text, or of a longer one that begins with it.
pub fn last_piece(text: Str, links: Links) -> (Str, Piece)? {
  from text

  last_link(text, links) else last_tag(text) else last_entity(text) else last_symbol(text)
}

// Whether the text has no letter or digit outside any entity.
pub fn is_ornament(text: Str) -> Bool {
  var rest = text
  while (last_entity(rest) else last_symbol(rest)) is some((before, _)) { rest = before }
  rest.is_empty()
}

fn last_link(text: Str, links: Links) -> (Str, Piece)? {
  from text

  opened = try text.strip_suffix("]]")
  span = try links.spans.get(links.spans.partition_point(span => span.end < text.size))
  if span.end != text.size { return none }
  (text[..span.start], :link(opened[span.start + 2..].cut('|').0))
}

const angle_brackets = ascii_set("<>")

// As in HTML, the < in "<3" or "a < b" doesn't begin a tag.
fn last_tag(text: Str) -> (Str, Piece)? {
  start = try (try text.strip_suffix(">")).bytes.find_last_where(b => angle_brackets.has(b))
  match (text[start], text[start + 1]) {
    ('<', '/') => (text[..start], :closing_tag)
    ('<', 'a'..='z' | 'A'..='Z' | '!') => (text[..start], :opening_tag)
    else => none
  }
}

// Such as &nbsp;, &#160; or &#xA0;.
fn last_entity(text: Str) -> (Str, Piece)? {
  (opened, name) = unicode.split_suffix_where(try text.strip_suffix(";"), c => {
    c is 'a'..='z' | 'A'..='Z' | '0'..='9'
  })

  if name.is_empty() { return none }
  (try opened.trim_suffix("#").strip_suffix("&"), :entity)
}

fn last_symbol(text: Str) -> (Str, Piece)? {
  start = try text.bytes.find_last_where(b => b is not 0x80..=0xbf)
  (last, _) = try text.decode_char(start)
  if unicode.is_letter(last) or unicode.is_digit(last) { return none }
  (text[..start], :symbol(last))
}
