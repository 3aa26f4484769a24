// Puts the texts of a save's comments on record, each with whoever saved its words.
import error
import ./allowance { Allowances }
import ./ownership { Ownership }
import ./state { CommentId, Page, Person, saver_of, Share, State, Wording }
import ./wikitext { Fingerprint, Outline }

// Stores each text that its comment hasn't had before, and returns their total size.
pub fn record(
  edit state: State,
  saver: Person,
  ownership: Ownership,
  outline: Outline,
  page: Page,
) -> Int {
  claim succeeds or fails error.Error { status: 422, .. }
  claim if succeeds {
    every at in 0..outline.comments.size {
      at < page.comments.size
        and state.wordings.row((outline.comments[at].fingerprint, page.comments[at].id)) is not none
    }
  }

  claim adds_true_wordings(old state, state, saver)
  claim adds_written_wordings(old state, state, outline.comments)

  unrecorded = List.filled_by(outline.comments.size, at => {
    (written, id) = (outline.comments[at], page.comments[at].id)
    if state.wordings.has((written.fingerprint, id)) { return none }
    some(new_wording(state, id, written, saver, ownership))
  })

  var bytes = 0, allowances = Allowances()
  for at, written in outline.comments {
    invariant every done in 0..at {
      done < page.comments.size
        and state.wordings.row((outline.comments[done].fingerprint, page.comments[done].id))
          is not none
    }

    invariant adds_true_wordings(old state, state, saver)

    key = (written.fingerprint, page.comments[at].id)
    wording = unrecorded[at] else continue
    if state.wordings.has(key) { continue }  // The page has it twice.
    share = allowances.spend(state, written.signature, saver, written.text.size)
      else beyond_allowance(state, written, wording, ownership)
    state.wordings.insert(key, Wording { ..wording, share })
    bytes += written.text.size
  }

  bytes
}

// Words that are on record can always be saved again, whichever unsigned lines they land below.
fn beyond_allowance(
  state: State,
  written: wikitext.Comment,
  wording: Wording,
  ownership: Ownership,
) -> Share {
  claim succeeds or fails error.Error { status: 422, .. }

  original = state.comment_with_words(wording.text, written.signature)
    else state.comment_with_words(ownership.trim(written).text, written.signature)
  if original is none { fail allowance.refusal() }
  :surplus
}

fn new_wording(
  state: State,
  id: Str,
  written: wikitext.Comment,
  saver: Person,
  ownership: Ownership,
) -> Wording {
  claim result.above + result.text == written.text
  claim result.saver == true_saver(state, (written.fingerprint, id), result.text, saver)

  (comment, signature) = (state.comment(id), written.signature)
  if comment.fingerprint == written.fingerprint {
    (above, text) = ownership.split_new(written)
    return Wording { above, text, signature, saver }
  }

  (above, text) = ownership.split_known(state, id, written)
  Wording { above, text, signature, saver: saver_of(state.wordings, id, text) else saver }
}

// A comment is shown as it was first spaced, which may take far more room than it does on a page.
const max_extra_spacing = 2 << 20

// Fails if the page, whose texts are on record, would be too large to show.
pub fn check_spacing(state: State, outline: Outline, page: Page) {
  claim succeeds or fails error.Error { status: 422, .. }

  var extra = 0
  for at, standing in page.comments {
    wording = state.wording(standing.fingerprint, standing.id)
    extra += max(wording.above.size + wording.text.size - outline.comments[at].text.size, 0)
    if extra > max_extra_spacing {
      fail error.new(
        422,
        "these comments were first saved with too much spacing",
        code: "too_padded",
      )
    }
  }
}

// A wording is the saver's, unless it only repeats words that its comment has had.
spec fn true_saver(
  state: State,
  key: (Fingerprint, CommentId),
  text: Str,
  saver: Person,
) -> Person {
  if state.comments.row(key.1)?.fingerprint == key.0 { return saver }
  saver_of(state.wordings, key.1, text) else saver
}

// No wording changes, and each new one has its true saver.
spec fn adds_true_wordings(before: State, after: State, saver: Person) -> Bool {
  every key: (Fingerprint, CommentId) {
    match (before.wordings.row(key), after.wordings.row(key)) {
      (none, some(added)) => added.saver == true_saver(before, key, added.text, saver)
      (was, now) => was == now
    }
  }
}

// Each new wording is the whole text of one of the written comments.
pub spec fn adds_written_wordings(
  before: State,
  after: State,
  written: [wikitext.Comment],
) -> Bool {
  every key: (Fingerprint, CommentId) {
    if after.wordings.row(key) is some(added) and before.wordings.row(key) is none {
      any comment in written {
        comment.fingerprint == key.0 and comment.text == added.above + added.text
      }
    }
  }
}
