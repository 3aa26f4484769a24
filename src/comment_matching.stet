// Works out which of a save's comments have been seen before, on this page or on any other.
// It tries the strongest evidence first: the very text, then the signs of an edit, and then the
// place of a renamed section. Last, anything that's like a forgery is made that forgery.
import error
import ./edit_matching
import ./exact_matching
import ./forgeries
import ./forgery_rule
import ./ownership { Ownership }
import ./renamings
import ./state { CommentId, Page, Person, State }
import ./wikitext { Outline }

// `outline` is what `saver` is saving over `earlier`, the page's last save.
pub data Save { title: Str, saver: Person, now: Moment, earlier: read Page, outline: read Outline }

// Both lists have an item for each written comment.
pub data Matches {
  known: List<CommentId?>,  // the known comment that it is, or none if it's truly new
  // The same, but for finding sections. A flagged comment that's signed again is new, but the
  // section that it opens isn't, so this has the comment that it replaces.
  for_sections: List<CommentId?>,
}

pub fn identify(state: State, save: Save, ownership: Ownership) -> Matches {
  claim succeeds or fails error.Error { status: 422, .. }
  claim if succeeds {
    result.known.size == save.outline.comments.size and every at in 0..save.outline.comments.size {
      if result.known[at] is none { state.may_be_new(save.outline.comments[at]) }
    }
  }

  claim if succeeds {
    every at, comment in save.outline.comments {
      if not state.may_be_new(comment) {
        result.known[at] is some(id)
          and exact_matching.has_had(state, save.earlier, id, comment.fingerprint)
      }
    }
  }

  claim if succeeds {
    every at, comment in save.outline.comments {
      if forgery_rule.is_edited_forgery(state, comment) {
        forgery_rule.is_safe_match(state, comment, result.known[at], save.saver)
      }
    }
  }

  written = save.outline.comments[..]
  trimmed = written.map(comment => ownership.trim(comment))
  var known = edit_matching.identify(state, save, exact_matching.identify(state, save), trimmed)

  var openers = renamings.signed_again(state, save, trimmed, known)
  before = copy known
  add_signed_again(edit known, state, openers)

  // A text is compared both without and with any lines above it that may not be its own.
  if trimmed != written { forgeries.recognize(edit known, state, trimmed, save.saver) }
  forgeries.recognize(edit known, state, written, save.saver)

  // A renamed section is found by its neighbors, and any match that's been made since may be one.
  if known != before {
    openers = renamings.signed_again(state, save, trimmed, known)
  }

  Matches { for_sections: List.filled_by(known.size, at => known[at] else openers[at]), known }
}

// A forgery that its supposed signer signs again is a new comment, so those are left out.
fn add_signed_again(edit known: List<CommentId?>, state: State, openers: [CommentId?]) {
  claim edit_matching.only_adds(old known, known)

  for at, opener in openers {
    if known[at] is none and opener is some(id) and not state.comment(id).is_forged() {
      known[at] = id
    }
  }
}
