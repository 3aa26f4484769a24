// Words like a forgery's, under its signature, are that forgery. So one that's planted for a time
// to come could swallow its signer's real reply.
import error
import ./state { Person, State }
import ./wikitext

// This allows for an editor's clock that's a little ahead.
const max_lead = 5m

const max_quoted_bytes = 1_000

// Fails if the save is the first to sign for someone else at a time that's still to come.
pub fn check(state: State, written: [wikitext.Comment], saver: Person, now: Moment) {
  claim succeeds or fails error.Error { status: 422, .. }

  for comment in written {
    signature = comment.signature
    if signature.at - now <= max_lead or saver.is_named(signature.name) { continue }
    is_known = state.wordings.count_under(comment.fingerprint) > 0
      or state.wordings.count_by(it => it.signature, signature.key()) > 0
    if is_known { continue }

    quoted = comment.text[wikitext.words(comment.text).size..].trim().last_bytes(max_quoted_bytes)
    fail error.with_sentence(
      error.new(422, "someone else's signature is ahead of the clock", code: "future_signature"),
      `the signature "{signature}" isn't yours, and is over five minutes ahead of the clock`,
      [("signature", quoted)],
    )
  }
}

// If `check` made this failure, returns what to tell the editor. An error's own message is logged,
// and so can't quote the page.
pub fn message_of(failure: error.Error) -> Text? {
  some((sentence, [("signature", quoted)])) = failure.sentence() else return none
  sentence.replace("\{signature}", quoted)
}
