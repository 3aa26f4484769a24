// Moving something takes two saves, a cut and a paste. This keeps the cuts that a later paste may
// finish as a move, or revert. There are three records of them, since comments and headings can be
// cut apart from each other, and each record has to last for a different time:
//
// - `Trace.removal` says that a comment left a page, and in which save. That tells which of several
//   identical comments a paste is. Only the latest is kept, and only until it's undone.
// - `Section.cuts` says that a section's original left its page, heading and all. The paste that
//   undoes it becomes the original. A section may have no comments to show this, and it has a cut
//   for each editor, so that a stranger who pastes it and cuts it again doesn't erase the first.
// - `Trace.emptied` says that a section lost all its comments, though its heading may have stayed
//   as the original. It outlasts the paste, since it's what shows that the paste is no mere copy.
import ./state {
  CommentId, Cut, Edit, Emptying, Page, Paste, Removal, Section, Standing, StandingSection, State,
  Trace,
}
import ./wikitext

// The cut that an entry in the administrators' lists reports, if it reports one.
pub fn reported_by(entry: Edit) -> Cut? {
  if entry.kind is :removed | :moved {
    Cut { editor: entry.editor.id, page: entry.page }
  } else {
    none
  }
}

// The save whose cut of this comment a paste would undo, or else "".
pub fn undone_save(state: State, id: Str, editor: Str, title: Str) -> Text {
  removal = state.trace(id).removal else return ""
  if removal.cut.is_undone_by(editor, title) { removal.save } else { "" }
}

// Which of a section's cuts a paste would undo.
pub fn undone_cut(original: Section, editor: Str, title: Str) -> Size? {
  original.cuts.find_where(cut => cut.is_undone_by(editor, title))
}

// A section's cuts once it's pasted, or none if the paste undoes none. Those that came after the
// one that it undoes are forgotten too.
pub fn after_paste(original: Section, editor: Str, title: Str) -> List<Cut>? {
  original.cuts[..try undone_cut(original, editor, title)]
}

// A section's cuts once this one is made. Each editor's first is the one that's kept.
pub fn after_cut(original: Section, cut: Cut) -> List<Cut> {
  if original.cuts.any(it => it.editor == cut.editor) {
    original.cuts
  } else {
    original.cuts + [cut]
  }
}

// Whether the editor who pasted a section also cut all of its comments from another page, which may
// have kept its heading. It's then no mere copy.
pub fn was_moved(state: State, id: Str, title: Str, paste: Paste) -> Bool {
  paste.comments.any(comment => {
    state.trace(comment).emptied.any(it => {
      it.section == id and it.cut.editor == paste.editor and it.cut.page != title
    })
  })
}

// What has become of a known section, as it bears on one editor's paste of its comments.
pub data Departure {
  was_emptied: Bool,  // This editor cut all of its comments, and the first was its own.
  is_outer: Bool,  // It lost all of its comments, but the first was a subsection's.
  was_cut: Bool,  // The paste would finish that move of its comments, or undo one of its `cuts`.
  is_stub: Bool,  // What's left is only a note, since the discussion is being moved or has been.
  goes_on: Bool,  // It's neither cut nor a stub, and still has comments on some page.
}

// `emptying` is the cut by which the pasted comments left it empty, if they did.
pub fn Departure.new(
  state: State,
  id: Str,
  original: Section,
  emptying: read Emptying?,
  editor: Str,
  title: Str,
) -> Departure {
  pages = state.pages.count_by(it => it.section, id)
  (is_editors, is_outer) = (emptying?.cut.editor == editor, emptying?.is_outer == true)
  was_emptied = is_editors and not is_outer
  was_cut = was_emptied or undone_cut(original, editor, title) is not none
  is_stub = is_editors or (emptying is not none and pages > 1)
  goes_on = original.opener is not none and pages > 0 and not was_cut and not is_stub
  Departure { was_emptied, is_outer, was_cut, is_stub, goes_on }
}

// Updates the traces of the comments that leave or join a page, as `page` replaces `earlier`.
pub fn record(edit state: State, removal: Removal, earlier: Page, page: Page) {
  before = Set.of(earlier.comments.map(standing => standing.id))
  after = Set.of(page.comments.map(standing => standing.id))
  for id in before.difference(after) { state.traces.put(id, Trace { ..state.trace(id), removal }) }
  note_emptied(edit state, removal.cut, earlier, page, after)
  for id in after.difference(before) {
    forget_undone(edit state, id, removal.cut.editor, removal.cut.page)
  }
}

fn note_emptied(edit state: State, cut: Cut, earlier: Page, page: Page, staying: Set<CommentId>) {
  headings = Set.of(page.sections.map(standing => standing.id))
  for at, first in emptied(earlier, staying) {
    StandingSection { id, paste, .. } = earlier.sections[at]

    // An original that goes altogether gets one of its own `cuts`, and a mere copy doesn't matter.
    if not (headings.has(id) or (paste is some(it) and was_moved(state, id, cut.page, it))) {
      continue
    }

    var trace = state.trace(first.id)
    trace.emptied.retain(it => it.section != id or it.cut.editor != cut.editor)
    trace.emptied.push(Emptying { section: id, cut, is_outer: first.section != at })
    state.traces.put(first.id, trace)
  }
}

// The first comment of each earlier section that has none of the `staying` ones.
fn emptied(earlier: Page, staying: Set<CommentId>) -> Map<Size, Standing> {
  sections = earlier.sections.map(standing => standing.section)
  var firsts = Map<Size, Standing>(), kept = Set<Size>()
  for standing in earlier.comments {
    for at in wikitext.enclosing(sections, standing.section) {
      if staying.has(standing.id) {
        kept.add(at)
      } else if not firsts.has(at) {
        firsts[at] = standing
      }
    }
  }

  firsts.filter((at, _) => not kept.has(at))
}

// This editor has put the comment on this page. A section stays emptied unless that's the page that
// it was cut from, or that has its original.
fn forget_undone(edit state: State, id: Str, editor: Str, title: Str) {
  trace = state.trace(id)
  is_undone = trace.removal is some(removal) and removal.cut.is_undone_by(editor, title)
  still =
    trace.emptied.filter(it => it.cut.page != title and state.section(it.section).page != title)
  if is_undone or still != trace.emptied {
    state.traces.put(id, Trace {
      ..trace,
      removal: if is_undone { none } else { trace.removal },
      emptied: still,
    })
  }
}
