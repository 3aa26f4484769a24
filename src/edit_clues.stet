// The signs that a text which may be new is an edit of a known comment, and how each is weighed.
import ./likeness { Profile }
import ./pairing { Pairing }
import ./signatures { Signature }
import ./state { CommentId, SectionId }
import ./wikitext { Fingerprint }

// A text that may be new.
pub data Unknown {
  position: Size,  // among the save's comments
  fingerprint: Fingerprint,
  signature: Signature,
  place: Fingerprint,
  section: Size,
  home: SectionId?,
  profile: Profile,
  trimmed: Profile?,  // without the lines above it that may not be its own, if it has any
  is_savers: Bool,
  has_tildes: Bool,
  is_reply: Bool,
  has_new_place: Bool,
}

pub fn Unknown.likeness(self, known: Profile) -> Int? {
  (if @trimmed is some(trimmed) { trimmed.likeness(known) } else { none })
    else @profile.likeness(known)
}

pub type Whereabouts = left_this_page | on_no_page | on_another_page

// A known comment that may have been edited.
pub data Suspect {
  id: CommentId,
  fingerprint: Fingerprint,
  signature: Signature,
  place: Fingerprint,
  profile: Profile?,  // unless it's too long to be like any text in the save
  whereabouts: Whereabouts,
  is_forged: Bool,
  is_fresh: Bool,
  home: SectionId,               // the section that it was first saved in
  was_cut: Bool = false,         // by the saver, or from this page, in an earlier save
  is_self_signed: Bool = false,  // The person that `signature` names has saved it with that time.
  is_reply: Bool = false,        // These two are only known of one that left this page.
  has_lost_place: Bool = false,
}

// The signs of an edit, from the strongest to the weakest. Each needs the same name, and is either
// for texts that this save signed with tildes, or for those that it didn't. In each pair, the one
// without tildes goes first, since a comment that keeps its signature hasn't been replaced.
pub table Clue             | has_tildes: Bool | needs_like_words: Bool | needs_same_time: Bool {
  // One left this page. With tildes, it left this place, or one that this place stands in for.
  corrected                | false            | true                   | true
  corrected_with_tildes    | true             | true                   | true

  // One left this very place, so any words will do, and so will like words with a new time.
  rewritten                | false            | false                  | true
  rewritten_with_tildes    | true             | false                  | true
  signed_again             | false            | true                   | false
  signed_again_with_tildes | true             | true                   | false

  // One is on another page or on none, and this isn't just its author's second comment.
  moved_and_corrected      | false            | true                   | true

  // One left another place on this page, which is still there.
  moved_with_tildes        | true             | true                   | true

  // This might have been a second comment, but other moved comments have come with it.
  moved_with_others        | false            | true                   | true

  // One that's on no page was last in this place.
  restored_and_rewritten   | false            | false                  | true

  // One left another place on this page. With tildes, it's one that this place stands in for.
  moved_and_rewritten      | false            | false                  | true
  replaced_with_tildes     | true             | false                  | true
}

// `moved_into` has the save's sections that have a comment from another page.
fn Clue.applies(self, comment: Unknown, suspect: Suspect, moved_into: Set<Size>) -> Bool {
  left_here = suspect.whereabouts is :left_this_page
  same_place = comment.place == suspect.place
  match self {
    :corrected | :moved_and_rewritten => left_here
    :rewritten | :rewritten_with_tildes => left_here and same_place
    :signed_again | :signed_again_with_tildes => left_here and same_place and not suspect.is_forged
    :moved_and_corrected => not left_here and not may_be_second(comment, suspect)
    :moved_with_others => may_be_second(comment, suspect) and moved_into.has(comment.section)
    :restored_and_rewritten => suspect.whereabouts is :on_no_page and same_place
    :corrected_with_tildes => same_place or is_in_stead(comment, suspect)
    :replaced_with_tildes => is_in_stead(comment, suspect)

    // A comment that left along with its discussion hasn't been moved elsewhere on the page.
    :moved_with_tildes => not suspect.has_lost_place
  }
}

// People do write much the same thing on two pages within a minute.
fn may_be_second(comment: Unknown, suspect: Suspect) -> Bool {
  comment.is_savers
    and not suspect.is_forged
    and suspect.is_fresh
    and suspect.whereabouts is :on_another_page
    and comment.place != suspect.place
}

// It stands where the other did, under a heading that's renamed or a parent that's edited.
fn is_in_stead(comment: Unknown, suspect: Suspect) -> Bool {
  suspect.has_lost_place and comment.has_new_place and comment.is_reply == suspect.is_reply
}

// Otherwise anyone could silence someone, by planting comments under their future signatures.
fn may_be_rewritten(comment: Unknown, suspect: Suspect) -> Bool {
  suspect.is_self_signed or not comment.is_savers
}

// Pairs the free texts and suspects that show this sign. What tildes sign can only be an edit of a
// comment that it replaces, on this page and in this save.
pub fn Clue.pair(
  self,
  edit pairing: Pairing,
  unknown: [Unknown],
  suspects: [Suspect],
  moved_into: Set<Size>,
) {
  pairing.pair_by_score(
    unknown,
    suspects,
    comment => {
      if comment.has_tildes != @has_tildes { return none }
      some(@group(comment.signature, comment.place))
    },
    suspect => {
      if @has_tildes and suspect.whereabouts is not :left_this_page { return none }
      some(@group(suspect.signature, suspect.place))
    },
    (comment, suspect) => @score(comment, suspect, moved_into),
  )
}

// Only a comment and a suspect in the same group are compared.
fn Clue.group(self, signature: Signature, place: Fingerprint) -> (Text, Moment?, Fingerprint?) {
  (name, at) = signature.key()
  if @needs_same_time { (name, at, none) } else { (name, none, place) }
}

fn Clue.score(self, comment: Unknown, suspect: Suspect, moved_into: Set<Size>) -> Int? {
  if not @applies(comment, suspect, moved_into) { return none }
  if not @needs_like_words and not may_be_rewritten(comment, suspect) { return none }
  var points = if @needs_like_words { try comment.likeness(try suspect.profile) } else { 0 }

  // The last two only choose between twins.
  for sign in [comment.place == suspect.place, comment.home == suspect.home, suspect.was_cut] {
    points = 2 * points + if sign { 1 } else { 0 }
  }

  points
}
