// Keeps a forged comment flagged when it's edited. Matching weighs only how each comment was last
// seen, and pairs it once, so it can miss a forgery's copies. This has the last word.
import error
import ./forgery_rule { is_edited_forgery, is_forged, is_safe_match, profile_in, resembles }
import ./likeness { Profile }
import ./pairing
import ./state { CommentId, Person, State }
import ./wikitext { Fingerprint }

// A wording that's on record.
data Version { key: (Fingerprint, CommentId), is_forged: Bool, profile: Profile }

// `known` has the comment that each written one was matched with. Where a text that may be new
// is like a forgery with the same signature, this makes it that forgery, unless it's flagged
// anyway or is also like the real comment that it was matched with.
pub fn recognize(
  edit known: List<CommentId?>,
  state: State,
  written: [wikitext.Comment],
  saver: Person,
) {
  proved require known.size == written.size
  claim known.size == written.size
  claim succeeds or fails error.Error { status: 422, .. }
  claim every at, id in known {
    id == (old known)[at] or (id is not none and state.may_be_new(written[at]))
  }

  claim if succeeds {
    every at, comment in written {
      if is_edited_forgery(state, comment) { is_safe_match(state, comment, known[at], saver) }
    }
  }

  var by_signature = Map<(Text, Moment), List<Version>>(), comparisons = 0
  for at, comment in written {
    invariant every other, id in known {
      id == (old known)[other] or (id is not none and state.may_be_new(written[other]))
    }

    invariant every signature, versions in by_signature {
      are_disputed(state, signature, written, versions)
    }

    invariant every done in 0..at {
      if is_edited_forgery(state, written[done]) {
        is_safe_match(state, written[done], known[done], saver)
      }
    }

    if state.is_copy(comment) { continue }
    is_flagged = match known[at] {
      some(id) => state.comment(id).is_forged()
      none => not saver.is_named(comment.signature.name)
    }

    if is_flagged { continue }
    key = comment.signature.key()
    if not by_signature.has(key) { by_signature[key] = disputed_versions(state, key, written) }
    versions = by_signature[key]
    if versions.is_empty() { continue }

    comparisons += pairing.counted(versions.size)
    pairing.check_comparisons(comparisons)
    known[at] = settle(known[at], profile_of(comment.text), versions)
    prove if is_edited_forgery(state, comment) {
      any version in versions {
        version.is_forged and profile_of(comment.text).likeness(version.profile) is not none
      }
    }

    prove every version in versions {
      if profile_of(comment.text).likeness(version.profile) is not none {
        resembles(state, comment, (version.key.0, version.key.1))
      }
    }

    prove if is_edited_forgery(state, comment) { is_safe_match(state, comment, known[at], saver) }
  }
}

// Each version is on record with this signature, and no forgery that has it is left out, unless
// it's like none of the written comments.
spec fn are_disputed(
  state: State,
  signature: (Text, Moment),
  written: [wikitext.Comment],
  versions: [Version],
) -> Bool {
  are_true(state, signature, versions) and every key: (Fingerprint, CommentId) {
    if state.wordings.row(key) is some(wording)
        and wording.signature_key() == signature
        and is_forged(state, key.1)
        and any comment in written { resembles(state, comment, key) } {
      any version in versions { version.key == key }
    }
  }
}

spec fn are_true(state: State, signature: (Text, Moment), versions: [Version]) -> Bool {
  every version in versions {
    state.wordings.row(version.key) is some(wording)
      and wording.signature_key() == signature
      and version.is_forged == is_forged(state, version.key.1)
      and profile_in(wording.text) == version.profile
  }
}

// The wordings with this signature that aren't too long to matter, or none if nobody has forged it.
fn disputed_versions(
  state: State,
  signature: (Text, Moment),
  written: [wikitext.Comment],
) -> List<Version> {
  claim are_disputed(state, signature, written, result)

  keys = state.wordings.all_with_key(it => it.signature, signature).keys()
  prove every key: (Fingerprint, CommentId) {
    keys.has(key) == (state.wordings.rows_with(it => it.signature, signature).has(key))
  }

  prove every key in keys {
    state.wordings.row(key) is some(w) and w.signature_key() == signature
  }

  prove every key: (Fingerprint, CommentId) {
    if state.wordings.row(key) is some(w) and w.signature_key() == signature { keys.has(key) }
  }

  if not keys.any(key => state.comment(key.1).is_forged()) { return [] }
  var rivals = List<Str>()
  for at, comment in written {
    invariant every done in 0..at {
      if written[done].signature.at == signature.1 {
        rivals.has(wikitext.words(written[done].text))
      }
    }

    if comment.signature.at == signature.1 { rivals.push(wikitext.words(comment.text)) }
  }

  var versions = List<Version>()
  for at, key in keys {
    invariant are_true(state, signature, versions)
    invariant every done in 0..at {
      if any comment in written { resembles(state, comment, keys[done]) } {
        any version in versions { version.key == keys[done] }
      }
    }

    wording = state.wording(key.0, key.1)
    profile = likeness.profile_against(wikitext.words(wording.text), rivals) else {
      prove every comment in written { not resembles(state, comment, key) }
      continue
    }

    versions.push(Version { key, is_forged: state.comment(key.1).is_forged(), profile })
  }

  versions
}

// The first forgery that the words are like, unless they're also like the comment that was matched.
fn settle(matched: CommentId?, profile: Profile, versions: [Version]) -> CommentId? {
  claim result == matched
    or any version in versions { version.is_forged and result == version.key.1 }
  spec is_like_forgery = any version in versions {
    version.is_forged and profile.likeness(version.profile) is not none
  }

  claim if is_like_forgery {
    any version in versions {
      result == version.key.1 and profile.likeness(version.profile) is not none
    }
  }

  var forgery: CommentId? = none
  for version in versions {
    if profile.likeness(version.profile) is none { continue }
    if matched == version.key.1 { return matched }
    if version.is_forged and forgery is none { forgery = version.key.1 }
  }

  forgery else matched
}

fn profile_of(text: Str) -> Profile { Profile(wikitext.words(text)) }
