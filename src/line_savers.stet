// Keeps track of who saved each line of a page. A line is known by its words, whatever its spacing
// and indentation. Blank lines aren't counted.
import ./state { Page, Person, SavedLines, State }
import ./wikitext

// For each line of a save, where it ends and who had saved it.
pub type Savers { ends: List<Size>, origins: List<Origin>, members: List<Text> }

type Origin =
  | this_save
  | earlier(u32?)  // a position in `members`, unless nobody knows

pub fn Savers.new(earlier: Page, text: Str) -> Savers {
  var numbers = Map<Text, u32>()
  (before, after) = (lines_in(earlier.text, edit numbers), lines_in(text, edit numbers))
  saved = earlier.saved_lines else SavedLines { savers: List.filled(before.size, none) }
  origins = partners(before, after).map(partner => match partner {
    some(at) => Origin.earlier(saved.savers[at])
    none => :this_save
  })

  Savers { ends: after.map(line => line.end), origins, members: saved.members }
}

// For each line above the comment's signed one, whether it was there already and isn't known to be
// this member's.
pub fn Savers.are_others(self, written: wikitext.Comment, member: Str) -> List<Bool> {
  last = @ends.partition_point(end => end < written.end)
  @origins[last - written.text.count("\n")..last].map(origin => match origin {
    :this_save => false
    :earlier(some(at)) => @members[at] != member
    :earlier(none) => true
  })
}

// What to store with `page`, which replaces `earlier`.
pub fn Savers.record(self, state: State, saver: Person, earlier: Page, page: Page) -> SavedLines {
  // Whoever moves or restores a discussion hasn't written the lines that come with it.
  were_here = Set.of(earlier.comments.map(standing => standing.id))
  is_paste = page.comments.any(standing => {
    not were_here.has(standing.id) and state.comment(standing.id).saver != saver
  })

  var numbers = Map<Text, u32>()
  savers = @origins.map(origin => {
    id: Str = match origin {
      :this_save => if is_paste { return none } else { saver.id }
      :earlier(at) => @members[try at]
    }

    next = u32(numbers.size)
    some(numbers.get_or_insert(id, next))
  })

  SavedLines { members: numbers.keys(), savers }
}

// Lines that have the same words have the same number. `above` is that of the nearest heading or
// signed line, and `below` is that of the next signed line in the section.
data Line { end: Size, words: u32, above: u32, below: u32 = no_line }

const no_line: u32 = 0

fn lines_in(text: Str, edit numbers: Map<Text, u32>) -> List<Line> {
  var lines = List<Line>(), start = 0, above = no_line, run_start = 0
  for raw in text.split('\n') {
    (end, line) = (start + raw.trim_end().size, wikitext.unindented(raw).trim())
    start += raw.size + 1
    if line.is_empty() { continue }
    next = u32(numbers.size + 1)
    words = numbers.get_or_insert(wikitext.single_spaced(line), next)
    lines.push(Line { end, words, above })

    // This only has to find landmarks, and reading each signature again would be slow.
    is_signed = line.ends_with(" (UTC)")
    if is_signed {
      for edit earlier in lines[run_start..] { earlier.below = words }
    }

    if is_signed or wikitext.read_heading(raw) is not none {
      (above, run_start) = (words, lines.size)
    }
  }

  lines
}

// Several people may have saved the same words, so their surroundings say which copy is which.
type Clue = between | over | under | anywhere

fn Clue.key(self, line: Line) -> (u32, u32, u32)? {
  match self {
    :between => (line.words, line.above, line.below)
    :over => if line.below == no_line { none } else { (line.words, no_line, line.below) }
    :under => (line.words, line.above, no_line)
    :anywhere => (line.words, no_line, no_line)
  }
}

// For each line of `after`, its position in `before`. A page may have a million lines, which is too
// many for pairing.stet's list for each key.
fn partners(before: [Line], after: [Line]) -> List<Size?> {
  var found = List<Size?>.filled(after.size, none), is_taken = List.filled(before.size, false)
  var next = List<Size?>.filled(before.size, none)  // the next line that has the same key
  for clue in Clue.all {
    // Copies are counted from the line that they're known by.
    var first = Map<(u32, u32, u32), Size?>()
    for step in 0..before.size {
      at = if clue is :over { step } else { before.size - 1 - step }
      if is_taken[at] { continue }
      key = clue.key(before[at]) else continue
      next[at] = replace(edit first.get_or_insert(key, none), at)
    }

    for step in 0..after.size {
      at = if clue is :over { after.size - 1 - step } else { step }
      if found[at] is not none { continue }
      edit waiting = first.get(clue.key(after[at]) else continue) else continue
      partner = waiting else continue
      (found[at], is_taken[partner], waiting) = (partner, true, next[partner])
    }
  }

  found
}
