// Decides which of the lines above a signature are its comment's own. A comment is parsed with all
// the unsigned lines just above it, but its own text begins below the last one that `verdict`
// leaves out.
//
// That needs two accounts of the page's last save, since each catches what the other can't:
// - `Savers` says who saved each line. It keeps out someone else's, even one that was a paragraph
//   of their comment, and so was no stray.
// - `Strays` says which lines were in no comment. It keeps out a note that the signer left earlier,
//   and shows when a save only adds a signature.
import ./line_savers { Savers, Whose }
import ./state { CommentId, Page, Person, State }
import ./strays { Strays }
import ./wikitext { lines_of, Outline, single_spaced }

// What a text is taken for.
type Reading =
  | unmatched      // It's yet to be matched, and is signed as someone other than the saver.
  | unmatched_own  // The same, but signed as the saver.
  | new_comment
  | late_signature  // It's a new comment that may be made of its saver's own strays.
  | edit_by_author
  | edit_by_another

// What's on record of one of its lines.
type History =
  | stood_above  // It has been left out of this comment, or out of one that this may be.
  | repeat       // It has the words of such a line, but is a further copy.
  | in_comment   // It has been part of this comment.
  | stray
  | unrecorded

type Verdict =
  | left_out   // It isn't the comment's, and nor is anything above it.
  | undecided  // It's the comment's, unless a line below it is left out.
  | kept       // It's the comment's, and so is everything below it.

table verdict(reading: Reading, history: History, whose: Whose) -> Verdict {
  // Nobody is quoted as saying a line that someone else saved, unless it was already above their
  // signature, and they edit that comment.
  :new_comment or :late_signature     | _            | :others or :disputed => :left_out
  :unmatched_own                      | _            | :others              => :left_out

  // Whoever signs late gets their own lines, strays included.
  :late_signature                     | _            | _                    => :undecided

  // A line stays on the side of its comment's beginning that it was on.
  _                                   | :stood_above | _                    => :left_out
  :edit_by_author or :edit_by_another | :repeat      | _                    => :undecided
  _                                   | :in_comment  | _                    => :kept

  // Any other line that's put above someone else's comment is an edit of it, and gets it flagged.
  :edit_by_another                    | _            | _                    => :kept

  // Otherwise, a comment doesn't gain someone else's line, or a stray.
  :edit_by_author                     | _            | :others              => :left_out
  _                                   | :stray       | _                    => :left_out
  _                                   | _            | _                    => :undecided
}

fn depends_on_history(reading: Reading, whose: Whose) -> Bool {
  History.all.any(it => verdict(reading, it, whose) != verdict(reading, :unrecorded, whose))
}

// What one save needs to know of its lines.
pub type Ownership {
  saver: Person,
  pub readonly savers: Savers,
  strays: Strays,
  above: Map<(Text, Moment), LinesAbove>,  // for the signatures of the texts that may be new
}

// Each of those texts' lines that's on record as standing above a comment, with those comments.
type LinesAbove = Map<Text, Set<CommentId>>

// `outline` is what `text` parses as.
pub fn Ownership.new(
  state: State,
  earlier: Page,
  text: Str,
  outline: Outline,
  saver: Person,
) -> Ownership {
  var in_new_texts = List<Str>(), elsewhere: List<Str> = [outline.unsigned]
  var wanted = Map<(Text, Moment), Set<Text>>()
  for comment in outline.comments {
    (leading, some(_)) = comment.text.cut_last('\n') else continue
    if state.is_copy(comment) {
      elsewhere.push(leading)
    } else {
      in_new_texts.push(leading)
      wanted.get_or_insert(comment.signature.key(), Set()).extend(lines_of(leading))
    }
  }

  var above = Map<(Text, Moment), LinesAbove>()
  for signature, lines in wanted { above[signature] = lines_above(state, signature, lines) }
  Ownership {
    saver,
    savers: Savers(state, earlier, text, outline, saver),
    strays: Strays(state, earlier, in_new_texts, elsewhere),
    above,
  }
}

fn lines_above(state: State, signature: (Text, Moment), wanted: Set<Text>) -> LinesAbove {
  var found = Map<Text, Set<CommentId>>()
  for row in state.wordings.all_with_key(it => it.signature, signature) {
    (id, above) = (row.key().1, row.read(wording => copy wording.above))
    for raw in above.split('\n') {
      line = single_spaced(raw)
      if wanted.has(line) { found.get_or_insert(line, Set()).add(id) }
    }
  }

  found
}

// The comment without the lines above it that may not be its own, for when it isn't yet known which
// comment it is.
pub fn Ownership.trim(self, written: wikitext.Comment) -> wikitext.Comment {
  claim result.fingerprint == written.fingerprint and result.has_tildes == written.has_tildes

  if as_on_record(written) is some((_, text)) { return wikitext.Comment { ..written, text } }
  above = @above.get(written.signature.key()) else return written
  reading: Reading = if @saver.is_named(written.signature.name) {
    :unmatched_own
  } else {
    :unmatched
  }

  (_, text) =
    @split(written, reading, line => if above.has(line) { :stood_above } else { :unrecorded })
  wikitext.Comment { ..written, text }
}

// Splits a new comment into the lines above it and its own text.
pub fn Ownership.split_new(self, written: wikitext.Comment) -> (Text, Text) {
  claim result.0 + result.1 == written.text

  // If the record says which lines are nobody's, the rest aren't left out for being strays either.
  is_late = written.known_above > 0 or @strays.is_late_signature(written.text)
  @split(written, if is_late { :late_signature } else { :new_comment }, _ => :unrecorded)
}

// The same for a known comment.
pub fn Ownership.split_known(
  self,
  state: State,
  id: Str,
  written: wikitext.Comment,
) -> (Text, Text) {
  claim result.0 + result.1 == written.text

  if as_on_record(written) is some(parts) { return parts }
  (comment, last) = (state.comment(id), state.trace(id).fingerprint)
  last_above = Set.of(lines_of(state.wording(last, id).above))
  reading: Reading = if comment.saver == @saver { :edit_by_author } else { :edit_by_another }
  var own = Set<Text>()
  if reading is :edit_by_author {
    for text in Set.of([last, comment.fingerprint]) {
      own.extend(lines_of(wikitext.words(state.wording(text, id).text)))
    }
  }

  above = @above.get(written.signature.key())
  @split(written, reading, line => {
    was_above = above is some(lines) and lines.get(line) is some(ids) and ids.has(id)
    if was_above or last_above.has(line) { return :stood_above }
    if own.has(line) { :in_comment } else { :unrecorded }
  })
}

// Unsigned lines that have only been broken in other places are still nobody's.
fn as_on_record(written: wikitext.Comment) -> (Text, Text)? {
  claim if result is some((above, own)) { above + own == written.text }

  if written.known_above == 0 { return none }
  (written.text[..written.known_above], written.text[written.known_above..])
}

// Splits a text after the last line that's left out, which is never the signed one. `look_up` says
// what the wordings on record have of a line's words.
fn Ownership.split(
  self,
  written: wikitext.Comment,
  reading: Reading,
  look_up: fn(Str) -> History,
) -> (Text, Text) {
  claim result.0 + result.1 == written.text

  text = written.text[..]
  needs_history = Whose.all.map(whose => depends_on_history(reading, whose))
  var own = text[written.known_above..], rest = own
  var position = @savers.position_of(written.end) - rest.count("\n")
  while rest.cut('\n') is (first, some(after)) {
    // There may be a million lines, so one is only read if it isn't enough to know who saved it.
    whose = @savers.whose(position)
    history: History = if needs_history[Int(whose)] {
      line = single_spaced(first)
      @history_of(line, look_up(line), @savers.copies_above(position))
    } else {
      :unrecorded
    }

    match verdict(reading, history, whose) {
      :left_out => own = after
      :undecided => {}
      :kept => break
    }

    rest = after
    position += 1
  }

  (text[..text.size - own.size], text[text.size - own.size..])
}

// A comment may quote a line that's also above it. So of a text's lines that have the same words,
// only the first are taken for old ones.
fn Ownership.history_of(self, line: Str, of_words: History, copies_above: Int) -> History {
  if of_words is :in_comment { return :in_comment }
  (displaced, stood_above) = (@strays.displaced(line), of_words is :stood_above)
  old_copies = max(displaced, if stood_above { 1 } else { 0 })
  match (stood_above, copies_above < old_copies) {
    (true, true) => :stood_above
    (true, false) => :repeat
    (false, true) => :stray
    (false, false) => :unrecorded
  }
}
