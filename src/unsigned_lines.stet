// A comment takes in the unsigned lines just above it. If those were there before it was written,
// someone else may have left them, so they aren't presented as its author's words. Nor is a line
// that someone else saved as part of another comment.
import ./line_savers { Savers, Whose }
import ./state { CommentId, Page, Person, State }
import ./wikitext { lines_of, Outline, single_spaced }

// The lines that were nobody's before this save, single-spaced.
pub type Strays {
  saver: Person,
  lines: Map<Text, Stray> = Map(),                 // those on the page's last save
  above: Map<(Text, Moment), LinesAbove> = Map(),  // for the signatures of this save's new texts
  whose: Map<Size, List<Whose>> = Map(),           // for each comment's lines, by its `end`
}

// `displaced` is how many of the page's copies of the line are now in texts that are new, or are
// gone. Any further copy in such a text was written in this save.
data Stray { displaced: Int = 0, is_still_unsigned: Bool = false }

// Each of those texts' lines that's on record as standing above a comment, with those comments.
type LinesAbove = Map<Text, Set<CommentId>>

pub fn Strays.new(
  state: State,
  earlier: Page,
  outline: Outline,
  savers: Savers,
  saver: Person,
) -> Strays {
  var strays = Strays { saver }
  strays.add(earlier.unsigned)
  for standing in earlier.comments {
    strays.add(state.wording(standing.fingerprint, standing.id).above)
  }

  // Copies are counted as they stood on the page, since a wording may have other line breaks.
  for line in earlier.text.split('\n') {
    strays.update(wikitext.unindented(line), stray => stray.displaced += 1)
  }

  strays.mark_unsigned(outline.unsigned, is_new: false)
  var wanted = Map<(Text, Moment), Set<Text>>()
  for comment in outline.comments {
    leading = leading_lines(comment.text)
    if leading.is_empty() { continue }
    strays.whose[comment.end] = savers.of_lines(comment)
    is_new = not state.is_copy(comment)
    strays.mark_unsigned(leading, is_new)
    if is_new {
      wanted.get_or_insert(comment.signature.key(), Set()).add_all(line_set(leading))
    }
  }

  for signature, lines in wanted {
    strays.above[signature] = lines_above(state, signature, lines)
  }

  strays
}

// All of a comment's lines but the signed one.
fn leading_lines(text: Str) -> Str { text[..text.find_last('\n') else 0] }

fn Strays.add(edit self, text: Str) {
  for line in lines_of(text) { @lines[line] = Stray {} }
}

fn Strays.mark_unsigned(edit self, text: Str, is_new: Bool) {
  @update(text, stray => {
    stray.is_still_unsigned = true
    if not is_new { stray.displaced -= 1 }
  })
}

fn Strays.update(edit self, text: Str, change: fn(edit Stray)) {
  if @lines.is_empty() { return }
  for line in text.split('\n') {
    if edit @lines.get(single_spaced(line)) is some(stray) { change(edit stray) }
  }
}

fn Strays.displaced(self, line: Str) -> Int { @lines.get(line)?.displaced else 0 }

fn lines_above(state: State, signature: (Text, Moment), wanted: Set<Text>) -> LinesAbove {
  var found = Map<Text, Set<CommentId>>()
  for row in state.wordings.all_with_key(it => it.signature, signature) {
    (id, above) = (row.key().1, row.read(wording => copy wording.above))
    for raw in above.split('\n') {
      line = single_spaced(raw)
      if wanted.has(line) { found.get_or_insert(line, Set()).add(id) }
    }
  }

  found
}

// The comment without the lines above it that may not be its own, for when it isn't yet known which
// comment it is.
pub fn Strays.trim(self, written: wikitext.Comment) -> wikitext.Comment {
  claim result.fingerprint == written.fingerprint and result.has_tildes == written.has_tildes

  if as_on_record(written) is some((_, text)) { return wikitext.Comment { ..written, text } }
  on_record = @above.get(written.signature.key()) else return written
  is_savers = @saver.is_named(written.signature.name)
  (_, text) = split_off(written.text, (at, line) => {
    if is_savers and @whose[written.end][at] is :others { return all_copies }
    max(@displaced(line), if on_record.has(line) { 1 } else { 0 })
  })

  wikitext.Comment { ..written, text }
}

// Splits a new comment into the lines above it and its own text.
pub fn split_new(written: wikitext.Comment, strays: Strays) -> (Text, Text) {
  claim result.0 + result.1 == written.text

  is_late = strays.is_late_signature(written.text)
  lines_on_record = written.text[..written.known_above].count("\n")
  split_off(written.text, (at, line) => {
    if at < lines_on_record or strays.whose[written.end][at] is not :own { return all_copies }
    if is_late or lines_on_record > 0 { 0 } else { strays.displaced(line) }
  })
}

// The same for a known comment. Lines that are put above it later count as an edit, unless they
// were nobody's or someone else's and its author is the saver, who would then be quoted as saying
// them.
pub fn split_known(
  state: State,
  id: Str,
  written: wikitext.Comment,
  strays: Strays,
) -> (Text, Text) {
  claim result.0 + result.1 == written.text

  if as_on_record(written) is some(parts) { return parts }
  (comment, last) = (state.comment(id), state.trace(id).fingerprint)
  (signature, last_above) = (written.signature.key(), line_set(state.wording(last, id).above))
  is_author = comment.saver == strays.saver
  var own = Set<Text>()
  if is_author {
    for text in Set.of([last, comment.fingerprint]) {
      own.extend(lines_of(wikitext.words(state.wording(text, id).text)))
    }
  }

  split_off(written.text, (at, line) => {
    was_above =
      strays.above.get(signature) is some(lines) and lines.get(line) is some(ids) and ids.has(id)
    if last_above.has(line) or was_above { return max(strays.displaced(line), 1) }
    if not is_author or own.has(line) { return none }
    if strays.whose[written.end][at] is :others { all_copies } else { strays.displaced(line) }
  })
}

// Unsigned lines that have only been broken in other places are still nobody's.
fn as_on_record(written: wikitext.Comment) -> (Text, Text)? {
  claim if result is some((above, own)) { above + own == written.text }

  if written.known_above == 0 { return none }
  (written.text[..written.known_above], written.text[written.known_above..])
}

// Someone who forgot to sign comes back, and adds just the signature.
fn Strays.is_late_signature(self, text: Str) -> Bool {
  (leading, some(last_line)) = text.cut_last('\n') else return false
  last_words = single_spaced(wikitext.words(last_line))
  (last_words.is_empty() or @lines.get(last_words)?.is_still_unsigned == false)
    and leading.split('\n').all(line => @displaced(single_spaced(line)) > 0)
}

fn line_set(text: Str) -> Set<Text> { Set.of(lines_of(text)) }

const all_copies = Int.max_value()

// Splits a text after the last of its lines that's nobody's. `foreign_copies` gets a line's
// position and its words, and says how many copies of it are, counting from the top. It returns
// none if the comment has to begin by that line. The signed line always stays.
fn split_off(text: Str, foreign_copies: fn(Size, Str) -> Int?) -> (Text, Text) {
  claim result.0 + result.1 == text

  var own = text, rest = text, met = Map<Text, Int>(), at = 0
  while rest.cut('\n') is (first, some(after)) {
    line = single_spaced(first)
    if (met.get(line) else 0) < (foreign_copies(at, line) else break) {
      met.increment(line)
      own = after
    }

    rest = after
    at += 1
  }

  (text[..text.size - own.size], text[text.size - own.size..])
}
