// Decides whose words a comment may be presented as.
import json { Json }
import ./state { Comment, Wording }

pub type Flag =
  | forged   // It was first saved by someone other than its signer.
  | altered  // Its signer saved it, but someone else saved this wording.

// Every reply that shows a comment's words shows them as one of these, and only `quote` makes one.
pub type Quote {
  pub readonly author: Text?,
  pub readonly flag: Flag?,
  pub readonly signed_as: Text,
  pub readonly signed_at: Moment,
  pub readonly saved_by: Text,
  pub readonly text: Text,
}

pub Quote is Json { writes_null = true }

pub fn quote(comment: Comment, wording: Wording) -> Quote {
  claim (result.flag is some(:forged))
    == (comment.signature.name.lower_ascii() != comment.saver.name.lower_ascii())
  claim (result.author is none) == (result.flag is not none)
  claim if result.flag is some(:altered) { wording.saver != comment.saver }

  // Nobody is named as the author of words that they didn't save themselves.
  claim if result.author is some(name) {
    name == wording.saver.name and result.text == wording.text
  }

  flag: Flag? = if comment.is_forged() {
    :forged
  } else if wording.saver != comment.saver {
    :altered
  } else {
    none
  }

  Quote {
    author: if flag is none { comment.saver.name } else { none },
    flag,
    signed_as: wording.signature.name,
    signed_at: wording.signature.at,
    saved_by: wording.saver.name,
    text: wording.text,
  }
}
