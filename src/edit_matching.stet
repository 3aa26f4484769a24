// Works out which texts that may be new are edits of known comments. One that's signed with tildes
// can only be an edit of a comment that it replaces, on this page and in this save.
import error
import ./cuts
import ./likeness { Profile }
import ./pairing { Pairing }
import ./signatures { Signature }
import ./state { Comment, CommentId, Person, SectionId, Standing, State }
import ./twins { Homes }
import ./wikitext { Fingerprint }

// For this long after a comment is saved, its author may write another with the same signature.
// That allows for a clock that's a little off, and for an edit conflict.
const same_signature_window = 10m

// What the exact matches have left to explain.
pub data Leftovers {
  saver: Person,
  now: Moment,
  title: Text,
  homes: Homes,
  written: List<wikitext.Comment> = [],  // the texts that may be new
  trimmed: List<Text> = [],  // each of those, less the lines above it that may be nobody's
  missing: List<Standing> = [],  // what the page's last save had, and this one seems not to
  // for a text that's put back, the one it replaces
  replaced: Map<Fingerprint, Fingerprint> = Map(),
  accounted_for: Set<CommentId> = Set(),  // what either save of the page is known to have
  moved_into: Set<Size> = Set(),          // the sections that have a comment from another page
  // each heading and text in the last save and in this one, if tildes may have replaced a comment
  places_before: Set<Fingerprint> = Set(),
  places_after: Set<Fingerprint> = Set(),
}

type Whereabouts = left_this_page | on_no_page | on_another_page

// A known comment that may have been edited.
data Suspect {
  id: CommentId,
  fingerprint: Fingerprint,
  signature: Signature,
  place: Fingerprint,
  profile: Profile?,  // unless it's too long to be like any text in the save
  whereabouts: Whereabouts,
  is_forged: Bool,
  is_fresh: Bool,
  home: SectionId,               // the section that it was first saved in
  was_cut: Bool = false,         // by the saver, or from this page, in an earlier save
  is_self_signed: Bool = false,  // The person that `signature` names has saved it with that time.
  is_reply: Bool = false,        // These two are only known of one that left this page.
  has_lost_place: Bool = false,
}

data Unknown {
  signature: Signature,
  place: Fingerprint,
  section: Size,
  home: SectionId?,
  profile: Profile,
  trimmed: Profile?,  // if there are lines to leave out
  is_savers: Bool,
  has_tildes: Bool,
  is_reply: Bool,
  has_new_place: Bool,
}

// The words of the save's typed or pasted new texts, whole and trimmed, by signature.
type Rivals = Map<(Text, Moment), List<Str>>

fn Unknown.likeness(self, known: Profile) -> Int? {
  (if @trimmed is some(trimmed) { trimmed.likeness(known) } else { none })
    else @profile.likeness(known)
}

// For each of the written texts, returns the comment that it's an edit of, if any.
pub fn identify(state: State, left: Leftovers) -> List<CommentId?> {
  claim succeeds or fails error.Error { status: 422, .. }

  var unknown = List.filled_by(left.written.size, at => {
    (comment, trimmed) = (left.written[at], left.trimmed[at])
    Unknown {
      signature: comment.signature,
      place: comment.place,
      section: comment.section,
      home: left.homes.of(comment),
      profile: Profile(wikitext.words(comment.text)),
      trimmed: if trimmed == comment.text { none } else { Profile(wikitext.words(trimmed)) },
      is_savers: left.saver.is_named(comment.signature.name),
      has_tildes: comment.has_tildes,
      is_reply: comment.parent is not none,
      has_new_place: not left.places_before.has(comment.place),
    }
  })

  var rivals = Map<(Text, Moment), List<Str>>()
  for comment in unknown {
    edit words = rivals.get_or_insert(comment.signature.key(), [])
    if comment.has_tildes { continue }
    words.push(comment.profile.text)
    if comment.trimmed is some(trimmed) { words.push(trimmed.text) }
  }

  suspects = find_suspects(state, left, rivals)
  var pairing = Pairing(unknown.size), moved_into = copy left.moved_into
  for clue in Clue.all {
    clue.pair(edit pairing, unknown, suspects, moved_into)
    for at, partner in pairing.partners {
      if partner is some(suspect) and suspects[suspect].whereabouts is not :left_this_page {
        moved_into.add(unknown[at].section)
      }
    }
  }

  // A place is a parent's text, so a reply to an edited parent can only now be seen to have stayed.
  var replaced = copy left.replaced
  for at, partner in pairing.partners {
    if partner is some(suspect) {
      replaced[left.written[at].fingerprint] = suspects[suspect].fingerprint
    }
  }

  for edit comment in unknown {
    if replaced.get(comment.place) is some(former) { comment.place = former }
  }

  Clue.signed_again.pair(edit pairing, unknown, suspects, moved_into)

  // Words that are on record with other lines above them are a copy, however fresh they are.
  var matches = List.filled_by(unknown.size, at => {
    if pairing.partners[at] is some(suspect) { return some(copy suspects[suspect].id) }
    if unknown[at].has_tildes { return none }
    state.comment_with_words(left.trimmed[at], unknown[at].signature)
  })

  match_copies(edit matches, state, unknown, rivals, moved_into, left.now)
  matches
}

// Pairing misses a corrected copy of a comment that this page has too, or that was last seen with
// quite other words. Saved by anyone else it's flagged, but its author's would be announced again.
fn match_copies(
  edit matches: List<CommentId?>,
  state: State,
  unknown: [Unknown],
  rivals: Rivals,
  moved_into: Set<Size>,
  now: Moment,
) {
  var originals = Map<((Text, Moment), Bool), List<Original>>(), comparisons = 0
  for at, comment in unknown {
    if matches[at] is not none or not comment.is_savers or comment.has_tildes { continue }
    (signature, has_company) = (comment.signature.key(), moved_into.has(comment.section))
    edit found = originals.get_or_insert_by((signature, has_company), () => {
      find_originals(state, signature, rivals[signature], now, has_company)
    })

    comparisons += pairing.counted(found.size)
    pairing.check_comparisons(comparisons)
    matches[at] = found.first_where(it => comment.likeness(it.profile) is not none)?.id
  }
}

data Original { id: CommentId, profile: Profile }

// Words like a fresh comment's are a second one, unless other moved comments come with them.
fn find_originals(
  state: State,
  signature: (Text, Moment),
  rivals: [Str],
  now: Moment,
  has_company: Bool,
) -> List<Original> {
  keys = state.wordings.all_with_key(it => it.signature, signature).keys()
  keys.filter_map(((fingerprint, id)) => {
    if is_fresh(state.comment(id), now) and not has_company { return none }
    wording = state.wording(fingerprint, id)
    Original { id, profile: try likeness.profile_against(wikitext.words(wording.text), rivals) }
  })
}

fn is_fresh(comment: Comment, now: Moment) -> Bool {
  now - comment.saved_at < same_signature_window
}

// The signs of an edit, from the strongest to the weakest. All but `signed_again` need the same
// signature.
type Clue =
  | corrected               // One left this page, and the words are alike.
  | rewritten               // One left the same place on this page.
  | signed_again            // The same, with words that are alike and a new time.
  | moved_and_corrected     // One from somewhere else has words that are alike.
  | moved_with_others       // The same, where it might have been its author's second comment.
  | restored_and_rewritten  // One that's on no page was last in the same place.
  | moved_and_rewritten     // One left another place on this page.

fn Clue.pair(
  self,
  edit pairing: Pairing,
  unknown: [Unknown],
  suspects: [Suspect],
  moved_into: Set<Size>,
) {
  pairing.pair_by_score(
    unknown,
    suspects,
    comment => if comment.has_tildes {
      none
    } else {
      some(@group(comment.signature, comment.place))
    },
    suspect => some(@group(suspect.signature, suspect.place)),
    (comment, suspect) => @score(comment, suspect, moved_into),
  )

  // A comment that keeps its signature hasn't been replaced, so those go first.
  pairing.pair_by_score(
    unknown,
    suspects,
    comment => if comment.has_tildes {
      some(@group(comment.signature, comment.place))
    } else {
      none
    },
    suspect => {
      if suspect.whereabouts is not :left_this_page { return none }
      some(@group(suspect.signature, suspect.place))
    },
    (comment, suspect) => @score(comment, suspect, moved_into),
  )
}

// Only a comment and a suspect in the same group are compared.
fn Clue.group(self, signature: Signature, place: Fingerprint) -> (Text, Moment?, Fingerprint?) {
  (name, at) = signature.key()
  if self is :signed_again { (name, none, place) } else { (name, at, none) }
}

fn Clue.score(self, comment: Unknown, suspect: Suspect, moved_into: Set<Size>) -> Int? {
  left_here = suspect.whereabouts is :left_this_page
  same_place = comment.place == suspect.place

  // Otherwise anyone could silence someone, by planting comments under their future signatures.
  may_be_rewritten = suspect.is_self_signed or not comment.is_savers

  // People do write much the same thing on two pages within a minute.
  may_be_second = comment.is_savers
    and not suspect.is_forged
    and suspect.is_fresh
    and suspect.whereabouts is :on_another_page
    and not same_place

  // It stands where the other did, under a heading that's renamed or a parent that's edited.
  is_in_its_stead =
    suspect.has_lost_place and comment.has_new_place and comment.is_reply == suspect.is_reply

  (applies, needs_likeness) = match self {
    // A comment that left along with its discussion hasn't been moved to somewhere else on the
    // page.
    :corrected if comment.has_tildes => (same_place or is_in_its_stead, true)
    :moved_and_corrected if comment.has_tildes => (not suspect.has_lost_place, true)
    :moved_and_rewritten if comment.has_tildes => (is_in_its_stead and may_be_rewritten, false)
    :corrected => (left_here, true)
    :rewritten => (left_here and same_place and may_be_rewritten, false)
    :signed_again => (left_here and not suspect.is_forged, true)
    :moved_and_corrected => (not left_here and not may_be_second, true)
    :moved_with_others => (may_be_second and moved_into.has(comment.section), true)
    :restored_and_rewritten =>
      (suspect.whereabouts is :on_no_page and same_place and may_be_rewritten, false)
    :moved_and_rewritten => (left_here and may_be_rewritten, false)
  }

  if not applies { return none }
  likeness = if needs_likeness { try comment.likeness(try suspect.profile) } else { 0 }

  // The last two only choose between twins.
  var points = likeness
  for sign in [same_place, comment.home == suspect.home, suspect.was_cut] {
    points = 2 * points + if sign { 1 } else { 0 }
  }

  points
}

fn find_suspects(state: State, left: Leftovers, rivals: Rivals) -> List<Suspect> {
  if left.written.is_empty() { return [] }
  var suspects = left.missing.map(standing => {
    Standing { id, fingerprint, place, .. } = standing
    (comment, wording) = (state.comment(id), state.wording(fingerprint, id))
    (words, signature) = wikitext.split(wording.text)
    Suspect {
      id,
      fingerprint,
      signature,
      place,
      profile: Profile(words),
      whereabouts: :left_this_page,
      is_forged: comment.is_forged(),
      is_fresh: is_fresh(comment, left.now),
      home: comment.sections[0],
      is_reply: standing.parent is not none,
      has_lost_place: not left.places_after.has(place),
    }
  })

  var seen = copy left.accounted_for, self_signed = Set<(CommentId, (Text, Moment))>()
  for key, words in rivals {
    for row in state.wordings.all_with_key(it => it.signature, key) {
      id = row.key().1
      if row.read(it => it.saver.is_named(key.0)) { self_signed.add((id, key)) }
      if not words.is_empty() and seen.add(id) {
        suspects.push(suspect_elsewhere(state, row.key(), key, words, left))
      }
    }
  }

  for edit suspect in suspects {
    suspect.is_self_signed =
      not suspect.is_forged and self_signed.has((suspect.id, suspect.signature.key()))
  }

  suspects
}

// A comment that isn't on this page, and was found by a wording that has this signature.
fn suspect_elsewhere(
  state: State,
  found: (Fingerprint, CommentId),
  signature: (Text, Moment),
  rivals: [Str],
  left: Leftovers,
) -> Suspect {
  id = found.1
  (comment, trace) = (state.comment(id), state.trace(id))

  // If it has been signed again since, this signature's allowance doesn't limit its latest text.
  latest = (trace.fingerprint, copy id)
  from_latest = state.wordings.all_with_key(it => it.signature, signature).from(latest)
  is_counted = from_latest.limit(1).keys() == [latest]
  wording = state.wording(if is_counted { trace.fingerprint } else { found.0 }, id)
  Suspect {
    id,
    fingerprint: trace.fingerprint,
    signature: Signature { name: signature.0, at: signature.1 },
    place: trace.place,
    profile: likeness.profile_against(wikitext.words(wording.text), rivals),
    whereabouts: if state.is_on_a_page(id) { :on_another_page } else { :on_no_page },
    is_forged: comment.is_forged(),
    is_fresh: is_fresh(comment, left.now),
    home: comment.sections[0],
    was_cut: not cuts.undone_save(state, id, left.saver.id, left.title).is_empty(),
  }
}
