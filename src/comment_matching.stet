// Works out which of a save's comments have been seen before, on this page or on any other.
import error
import ./edit_matching
import ./forgeries
import ./forgery_rule
import ./pairing { Pairing }
import ./renamings
import ./state { CommentId, Page, Person, SectionId, Standing, State }
import ./twins { Homes }
import ./ownership { Ownership }
import ./wikitext { Fingerprint, Outline }

// A known comment that one in the save might be.
data Candidate {
  id: CommentId,
  place: Fingerprint,
  is_reply: Bool,
  fingerprints: List<Fingerprint>,
  section: Size? = none,  // if it was on this page
}

// For each written comment, returns the known one that it is, or none if it's truly new.
pub fn identify(
  state: State,
  title: Str,
  earlier: Page,
  outline: Outline,
  ownership: Ownership,
  saver: Person,
  now: Moment,
) -> List<CommentId?> {
  claim succeeds or fails error.Error { status: 422, .. }
  claim if succeeds {
    result.size == outline.comments.size and every at in 0..outline.comments.size {
      if result[at] is none { state.may_be_new(outline.comments[at]) }
    }
  }

  claim if succeeds {
    every at, comment in outline.comments {
      if not state.may_be_new(comment) {
        result[at] is some(id) and has_had(state, earlier, id, comment.fingerprint)
      }
    }
  }

  claim if succeeds {
    every at, comment in outline.comments {
      if forgery_rule.is_edited_forgery(state, comment) {
        forgery_rule.is_safe_match(state, comment, result[at], saver)
      }
    }
  }

  written = outline.comments[..]
  var pairing = Pairing(written.size)
  var candidates = earlier.comments.map(standing => {
    Standing { id, place, parent, fingerprint, section, .. } = standing
    Candidate { id, place, is_reply: parent is not none, fingerprints: [fingerprint], section }
  })

  if has_twins(candidates) { pair_unchanged(edit pairing, earlier, written, candidates) }
  pair_exact(edit pairing, state, outline, candidates)

  pasted = pairing.free_items().filter(at => state.is_copy(written[at]))
  texts = pasted.map(at => written[at].fingerprint)
  history = history_of(state, texts)
  twins.Likeliest { ids, cut_together } = twins.likeliest(state, texts, history, saver.id, title)
  add_changed_back(edit candidates, state, history)
  for round in [ids[..cut_together], ids[cut_together..]] {
    invariant are_exact(pairing, written, candidates) and are_known(candidates, state, earlier)

    if round.is_empty() { continue }
    add_arrivals(edit candidates, state, history, round)
    pair_exact(edit pairing, state, outline, candidates)
  }

  // What tildes sign can only replace a comment that the rest of the save has left over.
  pairing.pair_by_key(
    written,
    earlier.comments,
    comment => if comment.has_tildes { some((comment.fingerprint, comment.place)) } else { none },
    standing => [(standing.fingerprint, standing.place)],
  )

  var known = List.filled_by(written.size, at => {
    pairing.partners[at].map(partner => candidates[partner].id)
      else (if written[at].has_tildes { none } else { first_with(state, written[at].fingerprint) })
  })

  prove every at, comment in written {
    comment.has_tildes
      or if known[at] is some(id) {
        has_had(state, earlier, id, comment.fingerprint)
      } else {
        state.is_unseen(comment.fingerprint)
      }
  }

  replaced = replaced_texts(pairing, written, earlier)
  var left = edit_matching.Leftovers { saver, now, title, homes: Homes(state, outline), replaced }
  var positions = List<Size>()
  for at, standing in earlier.comments {
    left.accounted_for.add(standing.id)
    if not pairing.is_taken(at) { left.missing.push(standing) }
  }

  // A text is compared both whole and without any lines above it that may be nobody's.
  trimmed = written.map(comment => ownership.trim(comment))
  was_here = copy left.accounted_for
  for at, comment in written {
    invariant every position in positions { position < known.size and known[position] is none }

    if known[at] is some(id) {
      left.accounted_for.add(id)
      if not was_here.has(id) { left.moved_into.add(comment.section) }
    } else {
      left.written.push(comment)
      left.trimmed.push(trimmed[at].text)
      positions.push(at)
    }
  }

  if not left.missing.is_empty() and left.written.any(comment => comment.has_tildes) {
    left.places_before = places(
      earlier.sections.map(standing => standing.section),
      earlier.comments.map(standing => standing.fingerprint),
    )
    left.places_after = places(outline.sections, written.map(comment => comment.fingerprint))
  }

  spec exact = known
  for at, id in edit_matching.identify(state, left) {
    if id is not none { known[positions[at]] = id }
  }

  // A forgery that its supposed signer signs again is a new comment.
  for at, was in renamings.signed_again(state, earlier, outline, ownership, known) {
    invariant known.size == exact.size
      and every other, id in exact { id is none or known[other] == id }

    if known[at] is none and was is some(id) and not state.comment(id).is_forged() {
      known[at] = id
    }
  }

  if trimmed != written { forgeries.recognize(edit known, state, trimmed, saver) }
  forgeries.recognize(edit known, state, written, saver)
  known
}

// The text is this comment's or its twin's, or the page's last save had it as this comment.
pub spec fn has_had(state: State, earlier: Page, id: Str, fingerprint: Fingerprint) -> Bool {
  is_text_of(state, id, fingerprint) or any standing in earlier.comments {
    standing.id == id and standing.fingerprint == fingerprint
  }
}

// It's on record as this comment's, or as an identical comment's.
spec fn is_text_of(state: State, id: Str, text: Fingerprint) -> Bool {
  state.wordings.row((text, id)) is not none
    or any holder: CommentId { twins.has_words_of(state, id, (text, holder)) }
}

// Everywhere that a comment could stand, on a page that has these sections and texts.
fn places(sections: [wikitext.Section], texts: [Fingerprint]) -> Set<Fingerprint> {
  Set.of(sections.map(section => wikitext.fingerprint_of(section.heading)) + texts)
}

// Each typed or pasted comment that's paired has one of its partner's texts.
spec fn are_exact(pairing: Pairing, written: [wikitext.Comment], candidates: [Candidate]) -> Bool {
  pairing.partners.size == written.size and every at, partner in pairing.partners {
    if partner is some(other) and not written[at].has_tildes {
      other < candidates.size and candidates[other].fingerprints.has(written[at].fingerprint)
    }
  }
}

// For each text that a comment on this page is changed back to, the one that it had until now.
fn replaced_texts(
  pairing: Pairing,
  written: [wikitext.Comment],
  earlier: Page,
) -> Map<Fingerprint, Fingerprint> {
  var replaced = Map<Fingerprint, Fingerprint>()
  for at, partner in pairing.partners {
    was = earlier.comments.get(partner else continue) else continue
    if was.fingerprint != written[at].fingerprint {
      replaced[written[at].fingerprint] = was.fingerprint
    }
  }

  replaced
}

// A section that's just as it was keeps its own twins. The candidates are the page's comments.
fn pair_unchanged(
  edit pairing: Pairing,
  earlier: Page,
  written: [wikitext.Comment],
  candidates: [Candidate],
) {
  claim if are_exact(old pairing, written, candidates) { are_exact(pairing, written, candidates) }

  before = twins.contents(earlier.comments.map(it => (it.section, it.fingerprint, it.place)))
  after = twins.contents(written.map(it => (it.section, it.fingerprint, it.place)))
  pair_texts(
    edit pairing,
    written,
    candidates,
    comment => after.get(comment.section).map(contents => copy contents),
    known => before[known.section else panic("it's on the page")],
  )
}

// Several comments may have the same "Done.", so what's around each breaks the tie.
fn pair_exact(edit pairing: Pairing, state: State, outline: Outline, candidates: [Candidate]) {
  claim if are_exact(old pairing, outline.comments, candidates) {
    are_exact(pairing, outline.comments, candidates)
  }

  written = outline.comments[..]
  if has_twins(candidates) {
    // The comments that open a section then show whose its replies are.
    var homes = Homes(state, outline)
    for clue in Clue.all {
      clue.pair(edit pairing, state, written, candidates, homes)
      for at, partner in pairing.partners {
        if partner is some(other) and homes.of(written[at]) is none {
          homes.add(state, outline, written[at], candidates[other].id)
        }
      }
    }
  }

  pair_texts(
    edit pairing,
    written,
    candidates,
    comment => some(comment.place),
    known => known.place,
  )
  pair_texts(edit pairing, written, candidates, _ => some(true), _ => true)
}

fn has_twins(candidates: [Candidate]) -> Bool {
  var holders = Map<Fingerprint, CommentId>()
  for candidate in candidates {
    for text in candidate.fingerprints {
      if holders.get_or_insert(text, candidate.id) != candidate.id { return true }
    }
  }

  false
}

// What says which twin a text is, from the strongest sign to the weakest. A heading may be renamed.
table Clue         | is_reply: Bool | needs_place: Bool | needs_home: Bool {
  heading_and_home | false          | true              | true
  home             | false          | false             | true
  heading          | false          | true              | false
  parent_and_home  | true           | true              | true
  parent           | true           | true              | false
  home_of_reply    | true           | false             | true
}

fn Clue.pair(
  self,
  edit pairing: Pairing,
  state: State,
  written: [wikitext.Comment],
  candidates: [Candidate],
  homes: Homes,
) {
  claim if are_exact(old pairing, written, candidates) { are_exact(pairing, written, candidates) }

  pair_texts(
    edit pairing,
    written,
    candidates,
    comment => {
      if (comment.parent is not none) != @is_reply { return none }
      some(@key(@is_reply, comment.place, homes.of(comment)))
    },
    known => @key(known.is_reply, known.place, state.comment(known.id).sections[0]),
  )
}

fn Clue.key(
  self,
  is_reply: Bool,
  place: Fingerprint,
  home: SectionId?,
) -> (Bool, Fingerprint?, SectionId?) {
  (is_reply, if @needs_place { place } else { none }, if @needs_home { home } else { none })
}

// Pairs each typed or pasted comment with the first candidate that has its text and its key.
fn pair_texts<K: Key + Copy + Owned>(
  edit pairing: Pairing,
  written: [wikitext.Comment],
  candidates: [Candidate],
  comment_key: fn(wikitext.Comment) -> K?,
  candidate_key: fn(Candidate) -> K,
) {
  claim if are_exact(old pairing, written, candidates) { are_exact(pairing, written, candidates) }

  pairing.pair_by_key(
    written,
    candidates,
    comment => if comment.has_tildes {
      none
    } else {
      some((comment.fingerprint, try comment_key(comment)))
    },
    known => known.fingerprints.map(fingerprint => (fingerprint, candidate_key(known))),
  )
}

// The comments that have ever had one of these texts, each with those that it has had.
fn history_of(state: State, fingerprints: [Fingerprint]) -> Map<CommentId, List<Fingerprint>> {
  claim is_on_record(result, state)

  var history = Map<CommentId, List<Fingerprint>>()
  for fingerprint in Set.of(fingerprints) {
    invariant is_on_record(history, state)

    holders = state.wordings.all().under(fingerprint).keys()
    for (text, id) in holders { history.get_or_insert(id, []).push(text) }
    for id in twins.with_lines_above(state, fingerprint, (holders.first() else continue).1) {
      history.get_or_insert(id, []).push_unique(fingerprint)
    }
  }

  history
}

// If one of them is a candidate already, its text is being changed back.
fn add_changed_back(
  edit candidates: List<Candidate>,
  state: State,
  history: Map<CommentId, List<Fingerprint>>,
) {
  proved require is_on_record(history, state)
  claim extends(old candidates, candidates, state)

  var added = Set<CommentId>()
  for edit candidate in candidates {
    if history.get(candidate.id) is some(texts) and added.add(candidate.id) {
      candidate.fingerprints += texts
    }
  }
}

// Adds those of these comments that aren't candidates yet.
fn add_arrivals(
  edit candidates: List<Candidate>,
  state: State,
  history: Map<CommentId, List<Fingerprint>>,
  ids: [CommentId],
) {
  proved require is_on_record(history, state)
  claim extends(old candidates, candidates, state)

  present = Set.of(candidates.map(candidate => copy candidate.id))
  for id in ids {
    if present.has(id) { continue }
    is_reply = state.comment(id).reply_to is not none
    candidates.push(Candidate {
      id,
      place: state.trace(id).place,
      is_reply,
      fingerprints: history[id],
    })
  }
}

spec fn are_known(candidates: [Candidate], state: State, earlier: Page) -> Bool {
  every candidate in candidates {
    every text in candidate.fingerprints { has_had(state, earlier, candidate.id, text) }
  }
}

spec fn is_on_record(history: Map<CommentId, List<Fingerprint>>, state: State) -> Bool {
  every id, texts in history {
    every text in texts { is_text_of(state, id, text) }
  }
}

// The candidates lose nothing, and gain only texts that are theirs.
spec fn extends(before: [Candidate], after: [Candidate], state: State) -> Bool {
  before.size <= after.size
    and every at, was in before {
      after[at].id == was.id and every text in was.fingerprints { after[at].fingerprints.has(text) }
    }
    and every at, now in after {
      every text in now.fingerprints {
        is_text_of(state, now.id, text) or (at < before.size and before[at].fingerprints.has(text))
      }
    }
}

// A known text that's left without a partner is one more copy of the comment that first had it.
fn first_with(state: State, fingerprint: Fingerprint) -> CommentId? {
  claim (result is none) == state.is_unseen(fingerprint)
  claim if result is some(id) { state.wordings.row((fingerprint, id)) is not none }

  if state.wordings.count_under(fingerprint) == 0 { return none }
  (text, id) = state.wordings.all().under(fingerprint).limit(1).keys()[0]
  if text != fingerprint { panic("a walk stays under its prefix") }
  id
}
