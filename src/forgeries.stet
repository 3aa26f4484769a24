// Keeps a forged comment flagged when it's edited. Matching weighs only how each comment was last
// seen, and pairs it once, so it can miss a forgery's copies. This has the last word.
import ./likeness { Profile }
import ./pairing
import ./state { CommentId, Person, State }
import ./wikitext

// A wording that's on record.
data Version { id: CommentId, is_forged: Bool, profile: Profile }

// `known` has the comment that each written one was matched with. Where a text that has never been
// saved is like a forgery with the same signature, this makes it that forgery, unless it's flagged
// anyway or is also like the real comment that it was matched with.
pub fn recognize(
  edit known: List<CommentId?>,
  state: State,
  written: [wikitext.Comment],
  saver: Person,
) {
  var by_signature = Map<(Text, Moment), List<Version>>(), comparisons = 0
  for at, comment in written {
    if state.wordings.count_under(comment.fingerprint) > 0 { continue }
    is_flagged = match known[at] {
      some(id) => state.comment(id).is_forged()
      none => not saver.is_named(comment.signature.name)
    }

    if is_flagged { continue }
    key = comment.signature.key()
    if not by_signature.has(key) { by_signature[key] = disputed_versions(state, key) }
    versions = by_signature[key]
    if versions.is_empty() { continue }

    comparisons += versions.size
    pairing.check_comparisons(comparisons)
    known[at] = settle(known[at], comment.text, versions)
  }
}

// The wordings that have this signature, or none of them if nobody has forged it.
fn disputed_versions(state: State, signature: (Text, Moment)) -> List<Version> {
  keys = state.wordings.all_with_key(it => it.signature, signature).keys()
  if not keys.any(key => state.comment(key.1).is_forged()) { return [] }
  keys.map(((fingerprint, id)) => Version {
    id,
    is_forged: state.comment(id).is_forged(),
    profile: Profile(wikitext.words(state.wording(fingerprint, id).text)),
  })
}

fn settle(matched: CommentId?, text: Str, versions: [Version]) -> CommentId? {
  profile = Profile(wikitext.words(text))
  var forgery: CommentId? = none
  for version in versions {
    if profile.likeness(version.profile) is none { continue }
    if matched == version.id { return matched }
    if version.is_forged and forgery is none { forgery = version.id }
  }

  forgery else matched
}
