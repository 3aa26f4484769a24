// Limits how much one member's saves may add to the store in a day. Comments are kept for good, so
// without it one member could fill the server.
import error
import time
import ./sightings { Sightings }
import ./state { Page, Section, State, Usage }

const bytes_per_day = 100_000_000

// Roughly what a row takes with its indexes, apart from any long text.
const bytes_per_row = 500

// The same for a comment's or a section's entry on a page, and for a section's id in a trace.
const bytes_per_standing = 300
const bytes_per_id = 64
const bytes_per_line = 8

// How much larger a save makes its page, and the rows that it has seen change.
pub fn growth(state: State, earlier: Page, page: Page, seen: Sightings) -> Int {
  var bytes = max(page_bytes(page) - page_bytes(earlier), 0)
  for id, trace in seen.traces {
    bytes += (trace.sections.size - (state.traces.read(id, it => it.sections.size) else 0))
      * bytes_per_id
  }

  for id, section in seen.originals {
    bytes += max(
      section_bytes(section) - (state.sections.read(id, it => section_bytes(it)) else 0),
      0,
    )
  }

  bytes
}

fn page_bytes(page: Page) -> Int {
  headings = page.sections.sum(standing => standing.section.heading.size)
  standings = page.comments.size + page.sections.size
  pastes = page.sections.sum(standing => {
    paste = standing.paste else return 0
    paste.source.size + (1 + paste.comments.size) * bytes_per_id
  })

  lines =
    page.saved_lines.map(it => it.members.size * bytes_per_id + it.savers.size * bytes_per_line)
  texts = page.text.size + page.unsigned.size + headings
  texts + pastes + (lines else 0) + standings * bytes_per_standing
}

// Its names may be in an index as well as in its row.
fn section_bytes(section: Section) -> Int { 2 * (section.heading.size + section.page.size) }

pub fn row_count(state: State) -> Int {
  state.pages.size()
    + state.comments.size()
    + state.wordings.size()
    + state.traces.size()
    + state.sections.size()
    + state.edits.size()
    + state.mentions.size()
    + state.old_tildes.size()
}

// Counts these bytes, and the rows that a save of this page has added, and fails if that's over the
// limit.
pub fn charge_save(
  edit state: State,
  member: Str,
  now: Moment,
  title: Str,
  rows_before: Int,
  bytes: Int,
) {
  rows = row_count(state) - rows_before
  charge(edit state, member, now, rows, bytes + rows * title.size)  // Most rows name their page.
}

fn charge(edit state: State, member: Str, now: Moment, rows: Int, text_bytes: Int) {
  claim succeeds or fails error.Error { status: 429, .. }

  day = time.date(now)
  used = if state.usage.get(member) is some(usage) and usage.day == day { usage.bytes } else { 0 }
  bytes = used + rows * bytes_per_row + text_bytes
  if bytes > bytes_per_day {
    fail error.new(429, "your saves have added too much today", code: "over_quota")
  }

  state.usage.put(member, Usage { day, bytes })
}
