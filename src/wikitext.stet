// Reads one save of a page as sections and comments. It knows nothing of earlier saves.
import error
import sha256
import ./signatures { Signature }

const max_comments = 5_000
const max_sections = 2_000
const max_heading_bytes = 1_000

// Both lists are in the page's order, and refer to their items by position. `unsigned` has the
// lines that are in no comment, without their indentation.
pub data Outline { sections: List<Section> = [], comments: List<Comment> = [], unsigned: Text = "" }

// Comments above the first heading are in a section of level 0, which has no heading.
pub data Section { heading: Text, level: Int, parent: Size? }

// `text` includes the signature, and leaves out indentation and blank lines.
pub data Comment {
  section: Size,
  depth: Int,
  parent: Size?,
  signature: Signature,
  text: Text,
  end: Size,  // where its signature ends in the page
  fingerprint: Fingerprint,
  place: Fingerprint,        // that of the comment which it answers, or else of its heading
  known_above: Size = 0,     // how much of `text` layouts.stet has found to be nobody's
  has_tildes: Bool = false,  // It was sent with four tildes, and this save filled in its signature.
}

// Notes which comments were signed by this save, given where its signatures end.
pub fn with_tildes(take outline: Outline, ends: Set<Size>) -> Outline {
  for edit comment in outline.comments { comment.has_tildes = ends.has(comment.end) }
  outline
}

// Splits a comment's text into its words and its signature.
pub fn split(text: Str) -> (Str, Signature) {
  start = (text.find_last('\n') else -1) + 1
  (last_words, signature) =
    signatures.split(text[start..]) else panic("a comment's last line is signed")
  (text[..start + last_words.size].trim_end(), signature)
}

pub fn words(text: Str) -> Str { split(text).0 }

// Two texts have the same fingerprint if they differ only in spacing and line breaks, unless
// layouts.stet tells them apart.
pub type Fingerprint = [u8; 32]

pub fn fingerprint_of(text: Str) -> Fingerprint { sha256.sha256(single_spaced(text)) }

pub fn single_spaced(text: Str) -> Text { text.words().list().join(" ") }

// The lines of a comment, or of unsigned text, single-spaced. `Str.lines` won't do, since it drops
// a U+FEFF from the first, which then doesn't match the same line found anywhere else.
pub fn lines_of(text: Str) -> List<Text> {
  if text.is_empty() { return [] }
  text.trim_suffix("\n").split('\n').map(line => single_spaced(line))
}

// The section and those that it's nested in, from the inside out.
pub fn enclosing(sections: [Section], section: Size) -> List<Size> {
  var found: List<Size> = [section], at = section
  while sections[at].parent is some(parent) {
    found.push(parent)
    at = parent
  }

  found
}

data Line { markers: Str, text: Str }

fn Line.depth(self) -> Int { @markers.size }

const indent_markers = ascii_set(":*#")

pub fn unindented(line: Str) -> Str { line[line.skip(0, indent_markers)..] }

pub fn parse(page: Str) -> Outline { parse_except(page, _ => false) }

// A line that passes the test is unsigned, even though it ends in a signature.
pub fn parse_except(page: Str, stays_unsigned: fn(Str) -> Bool) -> Outline {
  var outline = Outline {}
  var unsigned = List<Line>()  // since the last signature or heading
  var depths = List<Int>()     // of this section's comments
  var next_line = 0
  for raw in page.split('\n') {
    end = next_line + raw.trim_end().size
    next_line += raw.size + 1
    if read_heading(raw) is some((heading, level)) {
      outline.add_section(heading, level)
      outline.unsigned.add(text_of(unsigned))
      unsigned.clear()
      depths.clear()
      continue
    }

    indent = raw.skip(0, indent_markers)
    line = Line { markers: raw[..indent], text: raw[indent..].trim() }
    if line.text.is_empty() { continue }
    signature = signature_of(line.text, stays_unsigned) else {
      unsigned.push(line)
      continue
    }

    depth = comment_depth(unsigned, line)
    start = comment_start(unsigned, depth)
    outline.unsigned.add(text_of(unsigned[..start]))
    text = text_of(unsigned[start..]) + line.text

    first = outline.comments.size - depths.size
    parent = parent_among(depths, depth).map(at => Size(first + at))
    outline.add_comment(depth, parent, signature, text, end)
    depths.push(depth)
    unsigned.clear()
  }

  outline.unsigned.add(text_of(unsigned))
  outline
}

fn signature_of(line: Str, stays_unsigned: fn(Str) -> Bool) -> Signature? {
  (_, signature) = try signatures.split(line)
  if stays_unsigned(line) { none } else { signature }
}

fn text_of(lines: [Line]) -> Text {
  var text = ""
  for line in lines { text.add("{line.text}\n") }
  text
}

pub fn too_large(limit: error.Sentence) -> error.Error {
  error.new(413, limit, code: "page_too_large")
}

// Reads a line such as "== Tea ==", whose level is 2.
pub fn read_heading(line: Str) -> (Str, Int)? {
  var heading = line.trim_end(), level = 0
  while level < 6 and heading.strip_prefix("=")?.strip_suffix("=") is some(inner) {
    heading = inner
    level += 1
  }

  if level == 0 or heading.trim_chars("=").is_blank() { return none }
  (heading.trim(), level)
}

fn Outline.add_section(edit self, heading: Str, level: Int) {
  if @sections.size == max_sections { fail too_large("a page may have 2,000 sections") }
  if heading.size > max_heading_bytes { fail too_large("a heading may have 1,000 bytes") }
  parent = @sections.find_last_where(section => 0 < section.level < level)
  @sections.push(Section { heading, level, parent })
}

fn Outline.add_comment(
  edit self,
  depth: Int,
  parent: Size?,
  signature: Signature,
  text: Str,
  end: Size,
) {
  if @comments.size == max_comments { fail too_large("a page may have 5,000 comments") }
  if @sections.is_empty() { @add_section("", 0) }
  section = @sections.size - 1
  fingerprint = fingerprint_of(text)
  place =
    parent.map(at => @comments[at].fingerprint) else fingerprint_of(@sections[section].heading)
  @comments.push(Comment { section, depth, parent, signature, text, end, fingerprint, place })
}

// A comment is as deep as its signed line, unless that's the last item of a list which the comment
// itself introduced.
fn comment_depth(unsigned: [Line], signed: Line) -> Int {
  depth = signed.depth()
  ends_list =
    signed.markers.bytes.last() is some('*' | '#') and unsigned.last()?.markers == signed.markers
  is_introduced = unsigned.last_where(line => line.depth() < depth)?.depth() == depth - 1
  if ends_list and is_introduced { depth - 1 } else { depth }
}

// Where a comment begins among the unsigned lines above its signature. It begins at its own depth,
// and never goes further out.
fn comment_start(unsigned: [Line], depth: Int) -> Size {
  var start = unsigned.size
  for at in reverse 0..unsigned.size {
    if unsigned[at].depth() < depth { break }
    if unsigned[at].depth() == depth { start = at }
  }

  start
}

// A comment answers the nearest one above it that's indented less.
fn parent_among(depths: [Int], depth: Int) -> Size? {
  claim if result is some(parent) { parent < depths.size and depths[parent] < depth }
  claim every at in ((result else -1) + 1)..depths.size { depths[at] >= depth }

  depths.find_last_where(earlier => earlier < depth)
}
