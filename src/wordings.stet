// Puts the texts of a save's comments on record, each with whoever saved its words.
import ./state { CommentId, Page, Person, State }
import ./unsigned_lines { Strays }
import ./wikitext { Fingerprint, Outline }

// Stores each text that its comment hasn't had before, and returns their total size.
pub fn record(
  edit state: State,
  saver: Person,
  earlier: Page,
  outline: Outline,
  page: Page,
) -> Int {
  claim every at in 0..outline.comments.size {
    at < page.comments.size
      and state.wordings.row((outline.comments[at].fingerprint, page.comments[at].id)) is not none
  }

  claim adds_true_wordings(old state, state, saver)
  claim adds_written_wordings(old state, state, outline.comments)

  strays = Strays(state, earlier, outline)
  var bytes = 0
  for at, written in outline.comments {
    invariant every done in 0..at {
      done < page.comments.size
        and state.wordings.row((outline.comments[done].fingerprint, page.comments[done].id))
          is not none
    }

    invariant adds_true_wordings(old state, state, saver)

    id = page.comments[at].id
    if state.wordings.has((written.fingerprint, id)) { continue }
    comment = state.comment(id)
    wording = if comment.fingerprint == written.fingerprint {
      unsigned_lines.first_wording(written, saver, strays)
    } else {
      last = state.wording(state.trace(id).fingerprint, id)
      unsigned_lines.next_wording(
        id,
        written,
        saver,
        last,
        strays,
        is_author: saver == comment.saver,
      )
    }

    state.wordings.insert((written.fingerprint, id), wording)
    bytes += written.text.size
  }

  bytes
}

// No wording changes. Each new one is the saver's, or is a later wording that only repeats the
// words that its comment last had.
spec fn adds_true_wordings(before: State, after: State, saver: Person) -> Bool {
  every key: (Fingerprint, CommentId) {
    match (before.wordings.row(key), after.wordings.row(key)) {
      (none, some(added)) => added.saver == saver
        or (before.comments.row(key.1)?.fingerprint != key.0
          and before.last_said(key.1, added.text, added.saver))
      (was, now) => was == now
    }
  }
}

// Each new wording is the whole text of one of the written comments.
pub spec fn adds_written_wordings(
  before: State,
  after: State,
  written: [wikitext.Comment],
) -> Bool {
  every key: (Fingerprint, CommentId) {
    if after.wordings.row(key) is some(added) and before.wordings.row(key) is none {
      any comment in written {
        comment.fingerprint == key.0 and comment.text == added.above + added.text
      }
    }
  }
}
