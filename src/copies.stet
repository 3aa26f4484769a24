// A section that's pasted on a second page can't be told from the first half of a move, so both
// pages have it. This keeps track of which is the original, so that a copy can't take its place.
import ./state {
  CommentId, Cut, Emptying, Page, Paste, Section, SectionId, Standing, StandingSection, State,
  Trace,
}
import ./wikitext

// How a section that has these comments came to this page, if it didn't begin here.
pub fn paste_of(
  state: State,
  id: Str,
  title: Str,
  editor: Str,
  comments: Set<CommentId>,
  earlier: read StandingSection?,
) -> Paste? {
  original = state.section(id)
  if earlier is some(standing) {
    if standing.paste is not none or original.page == title { return standing.paste }

    // An earlier release didn't record its copies.
    came = comments.filter(comment => state.comment(comment).page != title)
    return Paste { editor: "", source: original.page, comments: came.keys() }
  }

  source = undone_cut(original, title, editor).map(at => original.cuts[at].page) else original.page
  came = comments.filter(comment => state.trace(comment).sections.has(id))
  Paste { editor, source, comments: came.keys() }
}

// Whether it's a copy that has lost every comment that it came with, while another page goes on.
// One that was moved here is only a copy if it has been put back where it came from.
pub fn is_adrift(state: State, id: Str, title: Str, paste: Paste, now: Set<CommentId>) -> Bool {
  if paste.comments.any(comment => now.has(comment)) { return false }
  if was_moved(state, id, title, paste) { return false }
  others = state.pages_with_section(id).any(other => other != title)
  others
    and (state.section(id).page != title
      or (paste.source != title and state.section_on(paste.source, id) is not none))
}

// Whether the editor who pasted a section also cut all of its comments from another page, which may
// have kept its heading. It's then no mere copy.
fn was_moved(state: State, id: Str, title: Str, paste: Paste) -> Bool {
  paste.comments.any(comment => {
    state.trace(comment).emptied.any(it => {
      it.section == id and it.cut.editor == paste.editor and it.cut.page != title
    })
  })
}

// Which cut a paste finishes as a move, or reverts.
pub fn undone_cut(original: Section, title: Str, editor: Str) -> Size? {
  original.cuts.find_where(cut => cut.is_undone_by(editor, title))
}

// Notes how a section looks in this save, and returns its row if this page has the original.
pub fn see(edit state: State, id: Str, seen: Section, editor: Str, is_arrival: Bool) -> Section? {
  last = state.sections.get(id) else return seen
  if is_arrival and undone_cut(last, seen.page, editor) is some(at) {
    return Section { ..seen, cuts: last.cuts[..at] }
  }

  if last.page == seen.page or state.pages_with_section(id).is_empty() {
    return Section { ..seen, cuts: last.cuts }
  }

  note_opener(edit state, id, seen)
  none
}

// Notes the sections that `page` no longer has, or has emptied. Call this before it's stored.
pub fn note_departures(
  edit state: State,
  title: Str,
  editor: Str,
  earlier: Page,
  page: Page,
  split: Set<SectionId>,
) {
  staying = Set.of(page.sections.map(standing => standing.id))
  note_emptied(edit state, Cut { editor, page: title }, earlier, page, staying)
  for standing in earlier.sections {
    id = standing.id
    if not staying.has(id) {
      leave(edit state, id, title, editor, is_split: split.has(id))
    }
  }
}

// Notes the sections that lose all their comments, and forgets those that get them back.
fn note_emptied(edit state: State, cut: Cut, earlier: Page, page: Page, staying: Set<SectionId>) {
  for at, first in emptied(earlier, page) {
    StandingSection { id, paste, .. } = earlier.sections[at]

    // `leave` notes an original that goes altogether, and a mere copy doesn't matter.
    if not (staying.has(id) or (paste is some(it) and was_moved(state, id, cut.page, it))) {
      continue
    }

    var trace = state.trace(first.id)
    trace.emptied.retain(it => it.section != id or it.cut.editor != cut.editor)
    trace.emptied.push(Emptying { section: id, cut, is_outer: first.section != at })
    state.traces.put(first.id, trace)
  }

  were_here = Set.of(earlier.comments.map(standing => standing.id))
  for standing in page.comments {
    if were_here.has(standing.id) { continue }
    trace = state.trace(standing.id)
    still = trace.emptied.filter(
      it => it.cut.page != cut.page and state.section(it.section).page != cut.page
    )
    if still != trace.emptied {
      state.traces.put(standing.id, Trace { ..trace, emptied: still })
    }
  }
}

// The first comment of each earlier section whose comments have all left the page.
fn emptied(earlier: Page, page: Page) -> Map<Size, Standing> {
  sections = earlier.sections.map(standing => standing.section)
  staying = Set.of(page.comments.map(standing => standing.id))
  var firsts = Map<Size, Standing>(), kept = Set<Size>()
  for standing in earlier.comments {
    for at in wikitext.enclosing(sections, standing.section) {
      if staying.has(standing.id) {
        kept.add(at)
      } else if not firsts.has(at) {
        firsts[at] = standing
      }
    }
  }

  firsts.filter((at, _) => not kept.has(at))
}

// If the original leaves, the copy that its editor pasted takes its place.
fn leave(edit state: State, id: Str, title: Str, editor: Str, is_split: Bool) {
  seen = state.section_on(title, id) else panic("the page's last save has the section")
  note_opener(edit state, id, seen)
  var Section { page, cuts, .. } = state.section(id)
  if page != title { return }

  heirs = if is_split {
    state.pages_with_section(id)
  } else {
    state.pages.all_with_key(it => it.pasted_by, (id, editor)).limit(2).keys()
  }

  heir = heirs.first_where(other => other != title).map(other => copy other)
  if heir is none and not cuts.any(cut => cut.editor == editor) {
    cuts.push(Cut { editor, page: title })
  }

  original = if heir is some(other) { state.section_on(other, id) else seen } else { seen }
  state.sections.put(id, Section { ..original, cuts })
}

fn note_opener(edit state: State, id: Str, seen: Section) {
  opener = seen.opener else return
  var trace = state.trace(opener)
  if trace.opened.has(id) or not trace.sections.has(id) { return }
  trace.opened.push(id)
  state.traces.put(opener, trace)
}
