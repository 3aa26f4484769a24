// A section that's pasted on a second page can't be told from the first half of a move, so both
// pages have it. This keeps track of which is the original, so that a copy can't take its place.
import ./cuts
import ./state { CommentId, Cut, Page, Paste, Section, SectionId, StandingSection, State }

// How a section that has these comments came to this page, if it didn't begin here.
pub fn paste_of(
  state: State,
  id: Str,
  title: Str,
  editor: Str,
  comments: Set<CommentId>,
  earlier: read StandingSection?,
) -> Paste? {
  original = state.section(id)
  if earlier is some(standing) {
    if standing.paste is not none or original.page == title { return standing.paste }

    // An earlier release didn't record its copies.
    came = comments.filter(comment => state.comment(comment).page != title)
    return Paste { editor: "", source: original.page, comments: came.keys() }
  }

  source =
    cuts.undone_cut(original, editor, title).map(at => original.cuts[at].page) else original.page
  came = comments.filter(comment => state.trace(comment).sections.has(id))
  Paste { editor, source, comments: came.keys() }
}

// Whether it's a copy that has lost every comment that it came with, while another page goes on.
// One that was moved here is only a copy if it has been put back where it came from.
pub fn is_adrift(state: State, id: Str, title: Str, paste: Paste, now: Set<CommentId>) -> Bool {
  if paste.comments.any(comment => now.has(comment)) { return false }
  if cuts.was_moved(state, id, title, paste) { return false }
  others = state.pages_with_section(id).any(other => other != title)
  others
    and (state.section(id).page != title
      or (paste.source != title and state.section_on(paste.source, id) is not none))
}

// The section's row now that it's been seen like this, or none if this page has only a copy.
pub fn as_original(
  state: State,
  id: Str,
  seen: Section,
  editor: Str,
  is_arrival: Bool,
) -> Section? {
  last = state.sections.get(id) else return seen
  if is_arrival and cuts.after_paste(last, editor, seen.page) is some(left) {
    return Section { ..seen, cuts: left }
  }

  if last.page == seen.page or state.pages_with_section(id).is_empty() {
    return Section { ..seen, cuts: last.cuts }
  }

  none
}

// Notes the sections that `page` no longer has.
pub fn note_departures(
  edit state: State,
  title: Str,
  editor: Str,
  earlier: Page,
  page: Page,
  split: Set<SectionId>,
) {
  proved require state.is_latest(title, earlier)

  staying = Set.of(page.sections.map(standing => standing.id))
  for standing in earlier.sections {
    id = standing.id
    if not staying.has(id) {
      leave(edit state, id, title, editor, is_split: split.has(id))
    }
  }
}

// If the original leaves, the copy that its editor pasted takes its place.
fn leave(edit state: State, id: Str, title: Str, editor: Str, is_split: Bool) {
  seen = state.section_on(title, id) else panic("the page's last save has the section")
  note_opener(edit state, id, seen)
  last = state.section(id)
  if last.page != title { return }

  heirs = if is_split {
    state.pages_with_section(id)
  } else {
    state.pages.all_with_key(it => it.pasted_by, (id, editor)).limit(2).keys()
  }

  original = if heirs.first_where(other => other != title) is some(heir) {
    Section { ..(state.section_on(heir, id) else seen), cuts: last.cuts }
  } else {
    Section { ..seen, cuts: cuts.after_cut(last, Cut { editor, page: title }) }
  }

  state.sections.put(id, original)
}

// The section's row won't have this opener, since it's a copy's or is leaving, so its trace says
// so.
pub fn note_opener(edit state: State, id: Str, seen: Section) {
  opener = seen.opener else return
  var trace = state.trace(opener)
  if trace.opened.has(id) or not trace.sections.has(id) { return }
  trace.opened.push(id)
  state.traces.put(opener, trace)
}
