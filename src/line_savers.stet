// Keeps track of who saved each line of a page. A line is known by its words, whatever its spacing
// and indentation. Blank lines aren't counted.
import ./signatures
import ./state { Page, Person, SavedLines, State }
import ./wikitext { Outline }

// The lines of a save, and who had saved each.
pub type Savers {
  saver: Person,
  lines: List<Line>,
  origins: List<Origin>,
  members: List<Text>,
  is_saver: List<Bool>,  // for each of `members`, so that a million lines don't each compare ids
}

// `member` is a position in `members`, unless nobody knows who saved the line.
type Origin = this_save | earlier(member: u32?, was_over_own_signature: Bool)

// Whose a line is, as the saver sees it.
pub type Whose =
  | own
  | others
  | disputed  // It's someone else's doing, but was already above the saver's signature.

// `outline` is what `text` parses as.
pub fn Savers.new(
  state: State,
  earlier: Page,
  text: Str,
  outline: Outline,
  saver: Person,
) -> Savers {
  var numbers = Map<Text, u32>()
  (before, after) = (lines_in(earlier.text, edit numbers), lines_in(text, edit numbers))
  var saved = copy earlier.saved_lines else SavedLines { savers: List.filled(before.size, none) }
  if saved.savers.has(none) {
    (own, member) = (own_lines(state, earlier, saver, edit numbers), u32(saved.members.size))
    saved.members.push(saver.id)
    for at, line in before {
      if saved.savers[at] is none and own.has((line.words, line.below)) {
        saved.savers[at] = member
      }
    }
  }

  is_saver = saved.members.map(id => id == saver.id)
  var is_own_signature = Map<u32, Bool>.of_pairs([(no_line, false)])
  found = sources(before, after, numbers)
  origins = List.filled_by(after.size, now => {
    at = found[now] else return Origin.this_save
    Line { words, below, .. } = before[at]
    was_over_own = words != below and is_own_signature.get_or_insert_by(below, () => {
      signatures.split(words_of(numbers, below)) is some((_, it)) and saver.is_named(it.name)
    })

    // Part of someone else's line is neither the saver's words nor what the other person saved.
    member = saved.savers[at]
    is_kept = after[now].words == words or (member is some(it) and is_saver[it])
    :earlier(if is_kept { member } else { none }, was_over_own)
  })

  lines = with_copies_counted(after, outline, numbers)
  Savers { saver, lines, origins, members: saved.members, is_saver }
}

// A comment that's as it was first saved shows whose its lines are, whoever put it on this page.
// Returns the saver's, each with its signed line.
fn own_lines(
  state: State,
  page: Page,
  saver: Person,
  edit numbers: Map<Text, u32>,
) -> Set<(u32, u32)> {
  var own = Set<(u32, u32)>()
  for standing in page.comments {
    comment = state.comment(standing.id)
    if comment.saver != saver or comment.fingerprint != standing.fingerprint { continue }
    for line in lines_in(state.wording(standing.fingerprint, standing.id).text, edit numbers) {
      own.add((line.words, line.below))
    }
  }

  own
}

// The position of the line that ends here in the save's text.
pub fn Savers.position_of(self, end: Size) -> Size { position_in(@lines, end) }

// How many of the lines above this one, in the comment that it's parsed with, have the same words.
pub fn Savers.copies_above(self, position: Int) -> Int { @lines[position].copies_above }

pub fn Savers.whose(self, position: Int) -> Whose {
  match @origins[position] {
    :this_save => :own
    :earlier(some(member), _) if @is_saver[member] => :own
    :earlier(_, true) => :disputed
    :earlier(_, false) => :others
  }
}

// What to store with `page`, which replaces `earlier`.
pub fn Savers.record(self, state: State, earlier: Page, page: Page) -> SavedLines {
  // Whoever moves or restores a discussion hasn't written the lines that come with it.
  were_here = Set.of(earlier.comments.map(standing => standing.id))
  is_paste = page.comments.any(standing => {
    not were_here.has(standing.id) and state.comment(standing.id).saver != @saver
  })

  var numbers = Map<Text, u32>()
  savers = @origins.map(origin => {
    id: Str = match origin {
      :this_save => if is_paste { return none } else { @saver.id }
      :earlier(member, _) => @members[try member]
    }

    next = u32(numbers.size)
    some(numbers.get_or_insert(id, next))
  })

  SavedLines { members: numbers.keys(), savers }
}

// Lines that have the same words have the same number. `above` is that of the nearest heading or
// signed line, and `below` is that of the next signed line in the section.
data Line { end: Size, words: u32, above: u32, below: u32 = no_line, copies_above: u32 = 0 }

const no_line: u32 = 0

fn words_of(numbers: Map<Text, u32>, number: u32) -> Str { numbers.key_at(number - 1) }

fn lines_in(text: Str, edit numbers: Map<Text, u32>) -> List<Line> {
  var lines = List<Line>(), start = 0, above = no_line, run_start = 0
  for raw in text.split('\n') {
    (end, line) = (start + raw.trim_end().size, wikitext.unindented(raw).trim())
    start += raw.size + 1
    if line.is_empty() { continue }
    next = u32(numbers.size + 1)
    words = numbers.get_or_insert(wikitext.single_spaced(line), next)
    lines.push(Line { end, words, above })

    // This only has to find landmarks, and reading each signature again would be slow.
    is_signed = line.ends_with(" (UTC)")
    if is_signed {
      for edit earlier in lines[run_start..] { earlier.below = words }
    }

    if is_signed or wikitext.read_heading(raw) is not none {
      (above, run_start) = (words, lines.size)
    }
  }

  lines
}

fn position_in(lines: [Line], end: Size) -> Size { lines.partition_point(line => line.end < end) }

fn with_copies_counted(
  take lines: List<Line>,
  outline: Outline,
  numbers: Map<Text, u32>,
) -> List<Line> {
  var counts = List<u32>.filled(numbers.size + 1, 0)
  for comment in outline.comments {
    signed = position_in(lines, comment.end)
    edit leading = lines[signed - comment.text.count("\n")..signed]
    for edit line in leading {
      line.copies_above = counts[line.words]
      counts[line.words] += 1
    }

    for line in leading { counts[line.words] = 0 }
  }

  lines
}

// For each line of `after`, the one in `before` that it is, or that it was broken from in place.
fn sources(before: [Line], after: [Line], numbers: Map<Text, u32>) -> List<Size?> {
  var (found, is_taken) = partners(before, after)
  var next = 0, used = 0  // the next line that may have been broken, and how much of it is found
  for at, line in after {
    if found[at] is some(partner) {
      (next, used) = (partner + 1, 0)
    } else if next < before.size and not is_taken[next] {
      (whole, part) = (words_of(numbers, before[next].words), words_of(numbers, line.words))
      rest = whole[used..].strip_prefix(part) else continue
      if not (rest.is_empty() or rest.starts_with(" ")) { continue }
      found[at] = next
      (next, used) = if rest.is_empty() { (next + 1, 0) } else { (next, used + part.size + 1) }
    }
  }

  found
}

// Several people may have saved the same words, so their surroundings say which copy is which.
type Surroundings = between | over | under | anywhere

fn Surroundings.key(self, line: Line) -> (u32, u32, u32)? {
  match self {
    :between => (line.words, line.above, line.below)
    :over => if line.below == no_line { none } else { (line.words, no_line, line.below) }
    :under => (line.words, line.above, no_line)
    :anywhere => (line.words, no_line, no_line)
  }
}

// For each line of `after`, its position in `before`, and for each of those, whether it was found.
// A page may have a million lines, which is too many for pairing.stet's list for each key.
fn partners(before: [Line], after: [Line]) -> (List<Size?>, List<Bool>) {
  var found = List<Size?>.filled(after.size, none), is_taken = List.filled(before.size, false)
  var next = List<Size?>.filled(before.size, none)  // the next line that has the same key
  for around in Surroundings.all {
    // Copies are counted from the line that they're known by.
    var first = Map<(u32, u32, u32), Size?>()
    for step in 0..before.size {
      at = if around is :over { step } else { before.size - 1 - step }
      if is_taken[at] { continue }
      key = around.key(before[at]) else continue
      next[at] = replace(edit first.get_or_insert(key, none), at)
    }

    for step in 0..after.size {
      at = if around is :over { after.size - 1 - step } else { step }
      if found[at] is not none { continue }
      edit waiting = first.get(around.key(after[at]) else continue) else continue
      partner = waiting else continue
      (found[at], is_taken[partner], waiting) = (partner, true, next[partner])
    }
  }

  (found, is_taken)
}
