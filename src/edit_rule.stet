// Says which entries a change owes the administrators. `State.rules` has this proved of every
// route. It never runs, and shares nothing with edit_log.stet's way of finding the edits.
import ./state { CommentId, Edit, Standing, State }
import ./wikitext { Fingerprint }

// Each change to the words on this page has a new entry, unless they're the editor's own.
pub spec fn is_kept(before: State, after: State, editor: Str, title: Str) -> Bool {
  (earlier, later) = (comments_on(before, title), comments_on(after, title))
  losses_are_logged = every was in earlier {
    if is_anothers(before, was.id, editor) and not has_words(after, later, was) {
      logs_loss(before, after, editor, title, was)
    }
  }

  // Words that are just as they could be found have only been moved.
  gains_are_logged = every now in later {
    if is_anothers(after, now.id, editor)
        and not has_words(after, earlier, now)
        and not is_as_found(before, after, now) {
      logs_gain(before, after, title, now)
    }
  }

  losses_are_logged and gains_are_logged
}

// It has the words that were lost. It's only put among the moves if it has moved.
pub spec fn logs_loss(before: State, after: State, editor: Str, title: Str, was: Standing) -> Bool {
  any id: Text {
    new_entry(before, after, id) is some(entry)
      and entry.page == title
      and entry.comment == was.id
      and entry.before == was.fingerprint
      and (entry.kind is :reworded | :removed
        or (entry.kind is :moved and has_moved(before, after, editor, title, was)))
  }
}

pub spec fn logs_gain(before: State, after: State, title: Str, now: Standing) -> Bool {
  any id: Text {
    new_entry(before, after, id) is some(entry)
      and entry.page == title
      and entry.comment == now.id
      and entry.after == now.fingerprint
      and entry.kind is :reworded | :forged
  }
}

pub spec fn new_entry(before: State, after: State, id: Str) -> Edit? {
  if before.edits.row(id) is none { after.edits.row(id) } else { none }
}

pub spec fn comments_on(state: State, title: Str) -> [Standing] {
  if state.pages.row(title) is some(page) { page.comments } else { [] }
}

// A forgery is nobody's own, not even its forger's.
pub spec fn is_anothers(state: State, id: Str, editor: Str) -> Bool {
  state.comments.row(id) is some(comment) and (comment.saver.id != editor or comment.is_forged())
}

pub spec fn has_words(state: State, page: [Standing], wanted: Standing) -> Bool {
  any standing in page {
    standing.id == wanted.id
      and are_same_words(state, wanted.id, standing.fingerprint, wanted.fingerprint)
  }
}

pub spec fn is_as_found(before: State, after: State, now: Standing) -> Bool {
  opaque

  any source: Fingerprint {
    is_source(before, now.id, source) and are_same_words(after, now.id, source, now.fingerprint)
  }
}

// The comment was last seen with this text, or a page has it, or it was taken off one.
pub spec fn is_source(state: State, id: Str, fingerprint: Fingerprint) -> Bool {
  opaque

  state.traces.row(id)?.fingerprint == fingerprint
    or stands_somewhere(state, id, fingerprint)
    or any entry_id: Text {
      state.edits.row(entry_id) is some(entry)
        and entry.comment == id
        and entry.before == fingerprint
        and entry.kind is :removed | :moved
    }
}

pub spec fn stands_somewhere(state: State, id: Str, fingerprint: Fingerprint) -> Bool {
  any title: Text {
    state.pages.row(title) is some(page) and any standing in page.comments {
      standing.id == id and standing.fingerprint == fingerprint
    }
  }
}

// Two wordings may differ only in their spacing, and in the unsigned lines above them.
pub spec fn are_same_words(state: State, id: Str, one: Fingerprint, other: Fingerprint) -> Bool {
  one == other
    or (state.wordings.row((one, id)) is some(wording)
      and state.wordings.row((other, id)) is some(twin)
      and twin.text.words().list() == wording.text.words().list())
}

pub spec fn has_moved(before: State, after: State, editor: Str, title: Str, was: Standing) -> Bool {
  is_elsewhere(before, title, was.id) or has_stand_in(before, after, editor, title, was)
}

// This editor has pasted an identical comment on another page, which still has that.
pub spec fn has_stand_in(
  before: State,
  after: State,
  editor: Str,
  title: Str,
  was: Standing,
) -> Bool {
  opaque

  any entry_id: Text, text: Fingerprint {
    before.edits.row(entry_id) is some(entry)
      and entry.kind is :pasted
      and entry.editor.id == editor
      and entry.page != title
      and comments_on(before, entry.page).any(standing => standing.id == entry.comment)
      and are_twins(after, (text, entry.comment), (was.fingerprint, was.id))
  }
}

// These two wordings have the same words and signature, and are shown with the same author or flag.
pub spec fn are_twins(
  state: State,
  one: (Fingerprint, CommentId),
  other: (Fingerprint, CommentId),
) -> Bool {
  state.comments.row(one.1) is some(first)
    and state.comments.row(other.1) is some(second)
    and state.wordings.row(one) is some(a)
    and state.wordings.row(other) is some(b)
    and first.saver == second.saver
    and first.is_forged() == second.is_forged()
    and a.saver == b.saver
    and a.text.words().list() == b.text.words().list()
}

spec fn is_elsewhere(state: State, title: Str, id: Str) -> Bool {
  any other: Text {
    other != title
      and state.pages.row(other) is some(page)
      and any standing in page.comments { standing.id == id }
  }
}
