// Decides whether words that leave a page can still be read on another, so that they've only moved.
import ./edit_rule
import ./likeness { Profile }
import ./state { CommentId, Person, Standing, State }
import ./twins
import ./wikitext { Fingerprint }

// Anyone can alter any number of copies. If the like one isn't among these, a move is listed as a
// removal, which hides nothing.
const max_wordings_weighed = 20

// Those of a comment's texts whose words are on a page other than this one, or are like some that
// are.
pub fn kept_elsewhere(state: State, title: Str, id: Str, texts: [Fingerprint]) -> Set<Fingerprint> {
  var kept = Set<Fingerprint>(), lost = List<(Fingerprint, Profile)>()
  for text in Set.of(texts) {
    pages = state.pages.all_with_key(it => it.wording, (id, text)).limit(2).keys()
    if pages.any(other => other != title) {
      kept.add(text)
    } else if state.pages_with_comment(id).any(other => other != title) {
      lost.push((text, profile_of(state, id, text)))
    }
  }

  if lost.is_empty() { return kept }
  rivals = lost.map(it => it.1.text[..])
  for other in texts_elsewhere(state, title, id) {
    wording = state.wording(other, id)
    there = likeness.profile_against(wikitext.words(wording.text), rivals) else continue
    for (text, profile) in lost {
      if profile.is_kept_in(there) { kept.add(text) }
    }
  }

  kept
}

pub fn is_kept_in(state: State, id: Str, text: Fingerprint, other: Fingerprint) -> Bool {
  text == other or profile_of(state, id, text).is_kept_in(profile_of(state, id, other))
}

fn texts_elsewhere(state: State, title: Str, id: Str) -> Set<Fingerprint> {
  var found = Set<Fingerprint>()
  for row in state.pages.all_by(it => it.wording).under(id) {
    if found.size == max_wordings_weighed { break }
    if row.key() != title { found.add(row.walk_key().1) }
  }

  found
}

fn profile_of(state: State, id: Str, text: Fingerprint) -> Profile {
  Profile(wikitext.words(state.wording(text, id).text))
}

// A paste may have been taken for the wrong twin, which only shows when the other is cut.
// Returns those of the `lost` comments, by their positions, that such a paste stands in for.
pub fn with_stand_ins(
  state: State,
  editor: Person,
  title: Str,
  earlier: [Standing],
  lost: [Size],
) -> Set<Size> {
  claim every at in result {
    at < earlier.size and edit_rule.has_stand_in(state, state, editor.id, title, earlier[at])
  }

  var found = Set<Size>(), spares = Map<Fingerprint, List<Spare>>()
  for at in lost {
    was = earlier[at]
    words = wikitext.fingerprint_of(state.wording(was.fingerprint, was.id).text)
    edit left = spares.get_or_insert_by(words, () => spares_of(state, editor, title, words))
    spare = left.last() else continue
    if spare.stands_in_for(state, editor, title, was) {
      found.add(at)
      _ = left.pop()
    }
  }

  found
}

// The entry for a paste, and a wording that its comment has had.
data Spare { entry: Text, wording: (Fingerprint, CommentId) }

fn Spare.stands_in_for(self, state: State, editor: Person, title: Str, was: Standing) -> Bool {
  claim if result { edit_rule.has_stand_in(state, state, editor.id, title, was) }

  entry = state.edits.get(@entry) else panic("an entry is never removed")
  entry.kind is :pasted
    and entry.editor.id == editor.id
    and entry.page != title
    and entry.comment == @wording.1
    and state.pages_with_comment(entry.comment).has(entry.page)
    and twins.are_twins(state, @wording, (was.fingerprint, was.id))
}

// The editor's pastes of comments with these words that still stand on other pages. There's at most
// one for each paste that no cut has yet made into a move.
fn spares_of(state: State, editor: Person, title: Str, words: Fingerprint) -> List<Spare> {
  alike =
    Map.of(state.wordings.all_by(it => it.words).under(words).keys(), key => (copy key.1, key.0))
  if alike.size < 2 { return [] }
  var spares = List<Spare>(), unfinished = 0
  for id, text in alike {
    for (entry_id, entry) in state.edits.all_with_key(it => it.comment, id).to_list() {
      if entry.editor.id != editor.id { continue }
      if entry.kind is :moved { unfinished -= 1 }
      (:pasted, some(pasted)) = (entry.kind, entry.after) else continue
      unfinished += 1
      pages = state.pages.all_with_key(it => it.wording, (id, pasted)).from(entry.page)
      still_stands = entry.page != title and pages.limit(1).keys() == [entry.page]
      if still_stands and is_kept_in(state, id, text, pasted) {
        spares.push(Spare { entry: entry_id, wording: (text, id) })
      }
    }
  }

  spares.last_items(max(unfinished, 0))
}
