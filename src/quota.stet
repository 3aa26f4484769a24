// Limits how much one member's saves may add to the store in a day. Comments are kept for good, so
// without it one member could fill the server.
import error
import time
import ./state { Page, Section, State, Usage }

const bytes_per_day = 100_000_000

// Roughly what a row takes with its indexes, apart from any long text.
const bytes_per_row = 500

// The same for a comment's or a section's entry on a page, and for a section's id in a trace.
const bytes_per_standing = 300
pub const bytes_per_id = 64
const bytes_per_line = 8

pub fn page_bytes(page: Page) -> Int {
  headings = page.sections.sum(standing => standing.section.heading.size)
  standings = page.comments.size + page.sections.size
  pastes = page.sections.sum(standing => {
    paste = standing.paste else return 0
    paste.source.size + (1 + paste.comments.size) * bytes_per_id
  })

  lines =
    page.saved_lines.map(it => it.members.size * bytes_per_id + it.savers.size * bytes_per_line)
  texts = page.text.size + page.unsigned.size + headings
  texts + pastes + (lines else 0) + standings * bytes_per_standing
}

// Its names may be in an index as well as in its row.
pub fn section_bytes(section: Section) -> Int { 2 * (section.heading.size + section.page.size) }

pub fn row_count(state: State) -> Int {
  state.pages.size()
    + state.comments.size()
    + state.wordings.size()
    + state.traces.size()
    + state.sections.size()
    + state.edits.size()
    + state.mentions.size()
    + state.old_tildes.size()
}

// Counts what a save has added, and fails if that's over the limit.
pub fn charge(edit state: State, member: Str, now: Moment, rows: Int, text_bytes: Int) {
  claim succeeds or fails error.Error { status: 429, .. }

  day = time.date(now)
  used = if state.usage.get(member) is some(usage) and usage.day == day { usage.bytes } else { 0 }
  bytes = used + rows * bytes_per_row + text_bytes
  if bytes > bytes_per_day {
    fail error.new(429, "your saves have added too much today", code: "over_quota")
  }

  state.usage.put(member, Usage { day, bytes })
}
