// Compares a save with what's known, and records what it did.
import error
import server/saved_state { Tx }
import ./comment_matching
import ./edit_log
import ./quota
import ./section_matching
import ./state {
  Comment, CommentId, Page, Person, Section, SectionId, Standing, StandingSection, State, Trace,
}
import ./unsigned_lines { Strays }
import ./wikitext { Outline }

// `outline` is what `text` parses as.
pub data Draft { title: Str, base_revision: Int, text: Str, outline: read Outline }

// Returns the comments that are truly new.
pub fn save(edit state: State, edit tx: Tx, saver: Person, draft: Draft) -> List<CommentId> {
  Draft { title, outline, .. } = draft
  earlier = state.pages.get(title) else Page {}
  if draft.base_revision != earlier.revision {
    fail error.conflict("base_revision isn't the page's latest revision", code: "edit_conflict")
  }

  rows_before = quota.row_count(state)
  known = comment_matching.identify(state, earlier, outline.comments, saver, tx.now)
  known_sections = section_matching.identify(state, title, earlier, outline, known)
  var page = Page { revision: earlier.revision + 1, text: draft.text, unsigned: outline.unsigned }
  for at, section in outline.sections {
    page.sections.push(StandingSection { id: known_sections[at] else tx.new_id(), section })
  }

  var added = List<CommentId>()
  for at, written in outline.comments {
    invariant every key: Text {
      if state.comments.row(key) is some(row) and (old state).comments.row(key) is none {
        (old state).wordings.count_under(row.fingerprint) == 0
      }
    }

    wikitext.Comment { signature, fingerprint, place, section, depth, parent, .. } = written
    id = known[at] else tx.new_id()
    page.comments.push(Standing { id, fingerprint, place, section, depth, parent })
    if known[at] is not none { continue }
    sections = section_ids(outline, page, section)
    reply_to = parent.map(above => page.comments[above].id)
    comment = Comment {
      signature,
      saver,
      saved_at: tx.now,
      page: title,
      fingerprint,
      reply_to,
      sections,
    }

    state.comments.insert(id, comment)
    added.push(id)
  }

  wording_bytes = add_wordings(edit state, saver, earlier, outline, page)
  edit_log.record(edit state, edit tx, saver, title, earlier, page, Set.of(added))
  remember(edit state, title, outline, page)
  state.pages.put(title, page)

  page_growth = max(draft.text.size - earlier.text.size, 0)
  rows = quota.row_count(state) - rows_before
  quota.charge(edit state, saver.id, tx.now, rows, page_growth + wording_bytes)
  added
}

// Stores each text that its comment hasn't had before, and returns their total size.
fn add_wordings(
  edit state: State,
  saver: Person,
  earlier: Page,
  outline: Outline,
  page: Page,
) -> Int {
  strays = Strays(state, earlier, outline)
  var bytes = 0
  for at, written in outline.comments {
    id = page.comments[at].id
    if state.wordings.has((written.fingerprint, id)) { continue }
    wording = match state.traces.get(id) {
      some(last) => unsigned_lines.next_wording(written, saver, state.wording(last.fingerprint, id))
      none => unsigned_lines.first_wording(written, saver, strays)
    }

    state.wordings.insert((written.fingerprint, id), wording)
    bytes += written.text.size
  }

  bytes
}

// The ids of a section and of those that it's nested in.
fn section_ids(outline: Outline, page: Page, section: Size) -> List<SectionId> {
  wikitext.enclosing(outline.sections, section).map(at => page.sections[at].id)
}

// Only a comment that's pasted far and wide reaches this, and the sections that it began in are
// kept.
const max_sections_traced = 50

// Notes how each comment and section now looks. It writes only what has changed, since most of a
// page seldom does.
fn remember(edit state: State, title: Str, outline: Outline, page: Page) {
  var openers = Map<SectionId, CommentId>()
  for standing in page.comments {
    Standing { id, fingerprint, place, .. } = standing
    last = state.traces.get(id)
    var seen = Trace { fingerprint, place, sections: last?.sections else [] }
    for section in section_ids(outline, page, standing.section) {
      if seen.sections.size < max_sections_traced { seen.sections.push_unique(section) }
      if not openers.has(section) { openers[section] = id }
    }

    if last != seen { state.traces.put(id, seen) }
  }

  for standing in page.sections {
    wikitext.Section { heading, level, .. } = standing.section
    seen = Section { page: title, heading, level, opener: openers.get(standing.id) }
    if state.sections.get(standing.id) != seen { state.sections.put(standing.id, seen) }
  }
}
