// Decides whether words that leave a page can still be read on another, so that they've only moved.
import ./likeness { Profile }
import ./state { State }
import ./wikitext { Fingerprint }

// Anyone can alter any number of copies. If the like one isn't among these, a move is listed as a
// removal, which hides nothing.
const max_wordings_weighed = 20

// Those of a comment's texts whose words are on a page other than this one, or are like some that
// are.
pub fn kept_elsewhere(state: State, title: Str, id: Str, texts: [Fingerprint]) -> Set<Fingerprint> {
  var kept = Set<Fingerprint>(), lost = List<(Fingerprint, Profile)>()
  for text in Set.of(texts) {
    pages = state.pages.all_with_key(it => it.wording, (id, text)).limit(2).keys()
    if pages.any(other => other != title) {
      kept.add(text)
    } else if state.pages_with_comment(id).any(other => other != title) {
      lost.push((text, profile_of(state, id, text)))
    }
  }

  if lost.is_empty() { return kept }
  rivals = lost.map(it => it.1.text[..])
  for other in texts_elsewhere(state, title, id) {
    wording = state.wording(other, id)
    there = likeness.profile_against(wikitext.words(wording.text), rivals) else continue
    for (text, profile) in lost {
      if profile.is_kept_in(there) { kept.add(text) }
    }
  }

  kept
}

pub fn is_kept_in(state: State, id: Str, text: Fingerprint, other: Fingerprint) -> Bool {
  text == other or profile_of(state, id, text).is_kept_in(profile_of(state, id, other))
}

fn texts_elsewhere(state: State, title: Str, id: Str) -> Set<Fingerprint> {
  var found = Set<Fingerprint>()
  for row in state.pages.all_by(it => it.wording).under(id) {
    if found.size == max_wordings_weighed { break }
    if row.key() != title { found.add(row.walk_key().1) }
  }

  found
}

fn profile_of(state: State, id: Str, text: Fingerprint) -> Profile {
  Profile(wikitext.words(state.wording(text, id).text))
}
