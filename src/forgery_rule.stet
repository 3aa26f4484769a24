// Says what counts as editing a forgery, for the claims that it stays flagged.
import ./likeness { Profile }
import ./state { CommentId, Person, State }
import ./wikitext { Fingerprint }

// This text has never been saved, or has just been signed, but it resembles one that a forged
// comment has had.
pub spec fn is_edited_forgery(state: State, written: wikitext.Comment) -> Bool {
  state.may_be_new(written) and any key: (Fingerprint, CommentId) {
    resembles(state, written, key) and is_forged(state, key.1)
  }
}

// It has this wording's signature, and words that are alike.
pub spec fn resembles(
  state: State,
  written: wikitext.Comment,
  key: (Fingerprint, CommentId),
) -> Bool {
  state.wordings.row(key) is some(wording)
    and wording.signature_key() == written.signature.key()
    and profile_in(written.text) is some(one)
    and profile_in(wording.text) is some(other)
    and one.likeness(other) is not none
}

pub spec fn may_be_edit_of(state: State, written: wikitext.Comment, id: Str) -> Bool {
  any fingerprint: Fingerprint { resembles(state, written, (fingerprint, id)) }
}

pub spec fn is_forged(state: State, id: Str) -> Bool {
  state.comments.row(id) is some(comment) and comment.is_forged()
}

// Taken as this known comment, or else as a new one, the text will be flagged as forged. The one
// exception is a real comment that it resembles.
pub spec fn is_safe_match(
  state: State,
  written: wikitext.Comment,
  known: CommentId?,
  saver: Person,
) -> Bool {
  match known {
    some(id) => is_forged(state, id) or may_be_edit_of(state, written, id)
    none => not saver.is_named(written.signature.name)
  }
}

// It's optional so that a proof needn't show that the text can be read.
pub fn profile_in(text: Str) -> Profile? { Profile(wikitext.words(text)) }
