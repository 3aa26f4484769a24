// Works out which of the texts that exact matching has left are edits of known comments. This finds
// the comments that they may be edits of, and edit_clues.stet weighs each pair.
import error
import ./comment_matching { Save }
import ./cuts
import ./edit_clues { Clue, Suspect, Unknown }
import ./exact_matching { Exact }
import ./likeness { Profile }
import ./pairing { Pairing }
import ./signatures { Signature }
import ./state { Comment, CommentId, Standing, State }
import ./twins { Homes }
import ./wikitext { Fingerprint }

// For this long after a comment is saved, its author may write another with the same signature.
// That allows for a clock that's a little off, and for an edit conflict.
const same_signature_window = 10m

// For each written comment, returns the known one that it is exactly, or else is an edit of, if
// any. `trimmed` has each of them without the lines above it that may not be its own.
pub fn identify(
  state: State,
  save: Save,
  exact: Exact,
  trimmed: [wikitext.Comment],
) -> List<CommentId?> {
  claim succeeds or fails error.Error { status: 422, .. }
  claim if succeeds { only_adds(exact.known, result) }

  var known = copy exact.known
  if not known.has(none) { return known }
  places = Places(save, exact)
  var unknown = find_unknown(state, save, exact, trimmed, places)
  suspects = find_suspects(state, save, exact, rivals_of(unknown), places)

  var pairing = Pairing(unknown.size), moved_into = sections_with_arrivals(save, exact)
  for clue in Clue.all {
    clue.pair(edit pairing, unknown, suspects, moved_into)
    for at, partner in pairing.partners {
      if partner is some(suspect) and suspects[suspect].whereabouts is not :left_this_page {
        moved_into.add(unknown[at].section)
      }
    }
  }

  // A place is a parent's text, so a reply to an edited parent can only now be seen to have stayed.
  former = former_texts(exact, pairing, unknown, suspects)
  for edit comment in unknown {
    if former.get(comment.place) is some(text) { comment.place = text }
  }

  for clue in [Clue.signed_again, :signed_again_with_tildes] {
    clue.pair(edit pairing, unknown, suspects, moved_into)
  }

  // Words that are on record with other lines above them are a copy, however fresh they are.
  var matches = List.filled_by(unknown.size, at => {
    if pairing.partners[at] is some(suspect) { return some(copy suspects[suspect].id) }
    if unknown[at].has_tildes { return none }
    state.comment_with_words(trimmed[unknown[at].position].text, unknown[at].signature)
  })

  match_copies(edit matches, state, unknown, rivals_of(unknown), moved_into, save.now)
  for at, comment in unknown {
    if known[comment.position] is none { known[comment.position] = matches[at] }
  }

  known
}

// No comment that was matched is matched differently.
pub spec fn only_adds(before: [CommentId?], after: [CommentId?]) -> Bool {
  after.size == before.size and every at, id in before { id is none or after[at] == id }
}

// Everywhere that a comment could stand, in the page's last save and in this one. That's each
// heading and each text.
data Places { before: Set<Fingerprint> = Set(), after: Set<Fingerprint> = Set() }

// They're only worked out if tildes may have replaced a comment, since no other clue needs them.
fn Places.new(save: Save, exact: Exact) -> Places {
  (earlier, written) = (save.earlier, save.outline.comments[..])
  if exact.missing.is_empty() or not written.any(it => it.has_tildes) { return Places {} }
  headings_before = earlier.sections.map(it => wikitext.fingerprint_of(it.section.heading))
  headings_after = save.outline.sections.map(it => wikitext.fingerprint_of(it.heading))
  Places {
    before: Set.of(headings_before + earlier.comments.map(it => it.fingerprint)),
    after: Set.of(headings_after + written.map(it => it.fingerprint)),
  }
}

fn find_unknown(
  state: State,
  save: Save,
  exact: Exact,
  trimmed: [wikitext.Comment],
  places: Places,
) -> List<Unknown> {
  homes = Homes(state, save.outline)
  var unknown = List<Unknown>()
  for position, comment in save.outline.comments {
    if exact.known[position] is not none { continue }
    own_text = trimmed[position].text[..]
    unknown.push(Unknown {
      position,
      fingerprint: comment.fingerprint,
      signature: comment.signature,
      place: comment.place,
      section: comment.section,
      home: homes.of(comment),
      profile: Profile(wikitext.words(comment.text)),
      trimmed: if own_text == comment.text { none } else { Profile(wikitext.words(own_text)) },
      is_savers: save.saver.is_named(comment.signature.name),
      has_tildes: comment.has_tildes,
      is_reply: comment.parent is not none,
      has_new_place: not places.before.has(comment.place),
    })
  }

  unknown
}

// The words of the save's typed or pasted new texts, whole and trimmed, by signature.
type Rivals = Map<(Text, Moment), List<Str>>

fn rivals_of(unknown: [Unknown]) -> Rivals {
  var rivals = Map<(Text, Moment), List<Str>>()
  for comment in unknown {
    edit words = rivals.get_or_insert(comment.signature.key(), [])
    if comment.has_tildes { continue }
    words.push(comment.profile.text)
    if comment.trimmed is some(trimmed) { words.push(trimmed.text) }
  }

  rivals
}

// The save's sections that have an exact copy of a comment from another page.
fn sections_with_arrivals(save: Save, exact: Exact) -> Set<Size> {
  were_here = Set.of(save.earlier.comments.map(standing => standing.id))
  var sections = Set<Size>()
  for at, comment in save.outline.comments {
    if exact.known[at] is some(id) and not were_here.has(id) { sections.add(comment.section) }
  }

  sections
}

// For each text that's an edit or is put back, the one that its comment had until now.
fn former_texts(
  exact: Exact,
  pairing: Pairing,
  unknown: [Unknown],
  suspects: [Suspect],
) -> Map<Fingerprint, Fingerprint> {
  var former = copy exact.replaced
  for at, partner in pairing.partners {
    if partner is some(suspect) {
      former[unknown[at].fingerprint] = suspects[suspect].fingerprint
    }
  }

  former
}

// Pairing misses a corrected copy of a comment that this page has too, or that was last seen with
// quite other words. Saved by anyone else it's flagged, but its author's would be announced again.
fn match_copies(
  edit matches: List<CommentId?>,
  state: State,
  unknown: [Unknown],
  rivals: Rivals,
  moved_into: Set<Size>,
  now: Moment,
) {
  var originals = Map<((Text, Moment), Bool), List<Original>>(), comparisons = 0
  for at, comment in unknown {
    if matches[at] is not none or not comment.is_savers or comment.has_tildes { continue }
    (signature, has_company) = (comment.signature.key(), moved_into.has(comment.section))
    edit found = originals.get_or_insert_by((signature, has_company), () => {
      find_originals(state, signature, rivals[signature], now, has_company)
    })

    comparisons += pairing.counted(found.size)
    pairing.check_comparisons(comparisons)
    matches[at] = found.first_where(it => comment.likeness(it.profile) is not none)?.id
  }
}

data Original { id: CommentId, profile: Profile }

// Words like a fresh comment's are a second one, unless other moved comments come with them.
fn find_originals(
  state: State,
  signature: (Text, Moment),
  rivals: [Str],
  now: Moment,
  has_company: Bool,
) -> List<Original> {
  keys = state.wordings.all_with_key(it => it.signature, signature).keys()
  keys.filter_map(((fingerprint, id)) => {
    if is_fresh(state.comment(id), now) and not has_company { return none }
    wording = state.wording(fingerprint, id)
    Original { id, profile: try likeness.profile_against(wikitext.words(wording.text), rivals) }
  })
}

fn is_fresh(comment: Comment, now: Moment) -> Bool {
  now - comment.saved_at < same_signature_window
}

// The comments that have left the page, and those elsewhere that have a rival's signature.
fn find_suspects(
  state: State,
  save: Save,
  exact: Exact,
  rivals: Rivals,
  places: Places,
) -> List<Suspect> {
  var suspects = exact.missing.map(standing => {
    Standing { id, fingerprint, place, .. } = standing
    (comment, wording) = (state.comment(id), state.wording(fingerprint, id))
    (words, signature) = wikitext.split(wording.text)
    Suspect {
      id,
      fingerprint,
      signature,
      place,
      profile: Profile(words),
      whereabouts: :left_this_page,
      is_forged: comment.is_forged(),
      is_fresh: is_fresh(comment, save.now),
      home: comment.sections[0],
      is_reply: standing.parent is not none,
      has_lost_place: not places.after.has(place),
    }
  })

  var seen = Set.of(save.earlier.comments.map(it => it.id) + exact.known.filter_map(id => id))
  var self_signed = Set<(CommentId, (Text, Moment))>()
  for key, words in rivals {
    for row in state.wordings.all_with_key(it => it.signature, key) {
      id = row.key().1
      if row.read(it => it.saver.is_named(key.0)) { self_signed.add((id, key)) }
      if not words.is_empty() and seen.add(id) {
        suspects.push(suspect_elsewhere(state, row.key(), key, words, save))
      }
    }
  }

  for edit suspect in suspects {
    suspect.is_self_signed =
      not suspect.is_forged and self_signed.has((suspect.id, suspect.signature.key()))
  }

  suspects
}

// A comment that isn't on this page, and was found by a wording that has this signature.
fn suspect_elsewhere(
  state: State,
  found: (Fingerprint, CommentId),
  signature: (Text, Moment),
  rivals: [Str],
  save: Save,
) -> Suspect {
  id = found.1
  (comment, trace) = (state.comment(id), state.trace(id))

  // If it has been signed again since, this signature's allowance doesn't limit its latest text.
  latest = (trace.fingerprint, copy id)
  from_latest = state.wordings.all_with_key(it => it.signature, signature).from(latest)
  is_counted = from_latest.limit(1).keys() == [latest]
  wording = state.wording(if is_counted { trace.fingerprint } else { found.0 }, id)
  Suspect {
    id,
    fingerprint: trace.fingerprint,
    signature: Signature { name: signature.0, at: signature.1 },
    place: trace.place,
    profile: likeness.profile_against(wikitext.words(wording.text), rivals),
    whereabouts: if state.is_on_a_page(id) { :on_another_page } else { :on_no_page },
    is_forged: comment.is_forged(),
    is_fresh: is_fresh(comment, save.now),
    home: comment.sections[0],
    was_cut: not cuts.undone_save(state, id, save.saver.id, save.title).is_empty(),
  }
}
