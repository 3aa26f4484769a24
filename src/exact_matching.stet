// Works out which of a save's comments have the very text of a known one, on this page or any
// other.
import ./candidates { are_exact, Candidate, on_page, pair_texts }
import ./comment_matching { Save }
import ./pairing { Pairing }
import ./state { CommentId, Page, Standing, State }
import ./twins
import ./wikitext { Fingerprint, Outline }

pub data Exact {
  known: List<CommentId?>,  // for each written comment, the one that it is, unless it may be new
  missing: List<Standing>,  // what the page's last save had, and this one seems not to
  replaced: Map<Fingerprint, Fingerprint>,  // for a text that's put back, the one that it replaces
}

pub fn identify(state: State, save: Save) -> Exact {
  claim result.known.size == save.outline.comments.size
  claim every at, comment in save.outline.comments {
    comment.has_tildes
      or if result.known[at] is some(id) {
        has_had(state, save.earlier, id, comment.fingerprint)
      } else {
        state.is_unseen(comment.fingerprint)
      }
  }

  (earlier, written) = (save.earlier, save.outline.comments[..])
  var pairing = Pairing(written.size), candidates = on_page(earlier)
  twins.pair_unchanged(edit pairing, earlier, written, candidates)
  pair_exact(edit pairing, state, save.outline, candidates)
  pair_pasted(edit pairing, edit candidates, state, save)

  // What tildes sign can only replace a comment that the rest of the save has left over.
  pairing.pair_by_key(
    written,
    earlier.comments,
    comment => if comment.has_tildes { some((comment.fingerprint, comment.place)) } else { none },
    standing => [(standing.fingerprint, standing.place)],
  )

  known = List.filled_by(written.size, at => {
    pairing.partners[at].map(partner => candidates[partner].id)
      else (if written[at].has_tildes { none } else { first_with(state, written[at].fingerprint) })
  })

  var missing = List<Standing>()
  for at, standing in earlier.comments {
    if not pairing.is_taken(at) { missing.push(standing) }
  }

  Exact { known, missing, replaced: replaced_texts(pairing, written, earlier) }
}

// A candidate that's in the same place goes before one that isn't.
fn pair_exact(edit pairing: Pairing, state: State, outline: Outline, candidates: [Candidate]) {
  claim if are_exact(old pairing, outline.comments, candidates) {
    are_exact(pairing, outline.comments, candidates)
  }

  written = outline.comments[..]
  twins.pair_by_surroundings(edit pairing, state, outline, candidates)
  pair_texts(
    edit pairing,
    written,
    candidates,
    comment => some(comment.place),
    known => known.place,
  )
  pair_texts(edit pairing, written, candidates, _ => some(true), _ => true)
}

// Pairs the texts that are on record, but that the page's last save didn't have. The comments that
// have had them become candidates.
fn pair_pasted(edit pairing: Pairing, edit candidates: List<Candidate>, state: State, save: Save) {
  proved require are_exact(pairing, save.outline.comments, candidates)
  proved require are_known(candidates, state, save.earlier)
  claim are_exact(pairing, save.outline.comments, candidates)
  claim are_known(candidates, state, save.earlier)

  written = save.outline.comments[..]
  pasted = pairing.free_items().filter(at => state.is_copy(written[at]))
  texts = pasted.map(at => written[at].fingerprint)
  history = history_of(state, texts)
  add_changed_back(edit candidates, state, history)
  for round in twins.likeliest(state, texts, history, save.saver.id, save.title) {
    if round.is_empty() { continue }
    add_arrivals(edit candidates, state, history, round)
    pair_exact(edit pairing, state, save.outline, candidates)
  }
}

// The comments that have ever had one of these texts, each with those that it has had.
fn history_of(state: State, fingerprints: [Fingerprint]) -> Map<CommentId, List<Fingerprint>> {
  claim is_on_record(result, state)

  var history = Map<CommentId, List<Fingerprint>>()
  for fingerprint in Set.of(fingerprints) {
    invariant is_on_record(history, state)

    holders = state.wordings.all().under(fingerprint).keys()
    for (text, id) in holders { history.get_or_insert(id, []).push(text) }
    for id in twins.with_lines_above(state, fingerprint, (holders.first() else continue).1) {
      history.get_or_insert(id, []).push_unique(fingerprint)
    }
  }

  history
}

// If one of them is a candidate already, its text is being changed back.
fn add_changed_back(
  edit candidates: List<Candidate>,
  state: State,
  history: Map<CommentId, List<Fingerprint>>,
) {
  proved require is_on_record(history, state)
  claim extends(old candidates, candidates, state)

  var added = Set<CommentId>()
  for edit candidate in candidates {
    if history.get(candidate.id) is some(texts) and added.add(candidate.id) {
      candidate.fingerprints += texts
    }
  }
}

// Adds those of these comments that aren't candidates yet.
fn add_arrivals(
  edit candidates: List<Candidate>,
  state: State,
  history: Map<CommentId, List<Fingerprint>>,
  ids: [CommentId],
) {
  proved require is_on_record(history, state)
  claim extends(old candidates, candidates, state)

  present = Set.of(candidates.map(candidate => copy candidate.id))
  for id in ids {
    if present.has(id) { continue }
    is_reply = state.comment(id).reply_to is not none
    candidates.push(Candidate {
      id,
      place: state.trace(id).place,
      is_reply,
      fingerprints: history[id],
    })
  }
}

// A known text that's left without a partner is one more copy of the comment that first had it.
fn first_with(state: State, fingerprint: Fingerprint) -> CommentId? {
  claim (result is none) == state.is_unseen(fingerprint)
  claim if result is some(id) { state.wordings.row((fingerprint, id)) is not none }

  if state.wordings.count_under(fingerprint) == 0 { return none }
  (text, id) = state.wordings.all().under(fingerprint).limit(1).keys()[0]
  if text != fingerprint { panic("a walk stays under its prefix") }
  id
}

// For each text that a comment on this page is changed back to, the one that it had until now.
fn replaced_texts(
  pairing: Pairing,
  written: [wikitext.Comment],
  earlier: Page,
) -> Map<Fingerprint, Fingerprint> {
  var replaced = Map<Fingerprint, Fingerprint>()
  for at, partner in pairing.partners {
    was = earlier.comments.get(partner else continue) else continue
    if was.fingerprint != written[at].fingerprint {
      replaced[written[at].fingerprint] = was.fingerprint
    }
  }

  replaced
}

// The text is this comment's or its twin's, or the page's last save had it as this comment.
pub spec fn has_had(state: State, earlier: Page, id: Str, fingerprint: Fingerprint) -> Bool {
  is_text_of(state, id, fingerprint) or any standing in earlier.comments {
    standing.id == id and standing.fingerprint == fingerprint
  }
}

// It's on record as this comment's, or as an identical comment's.
spec fn is_text_of(state: State, id: Str, text: Fingerprint) -> Bool {
  state.wordings.row((text, id)) is not none
    or any holder: CommentId { twins.has_words_of(state, id, (text, holder)) }
}

spec fn are_known(candidates: [Candidate], state: State, earlier: Page) -> Bool {
  every candidate in candidates {
    every text in candidate.fingerprints { has_had(state, earlier, candidate.id, text) }
  }
}

spec fn is_on_record(history: Map<CommentId, List<Fingerprint>>, state: State) -> Bool {
  every id, texts in history {
    every text in texts { is_text_of(state, id, text) }
  }
}

// The candidates lose nothing, and gain only texts that are theirs.
spec fn extends(before: [Candidate], after: [Candidate], state: State) -> Bool {
  before.size <= after.size
    and every at, was in before {
      after[at].id == was.id and every text in was.fingerprints { after[at].fingerprints.has(text) }
    }
    and every at, now in after {
      every text in now.fingerprints {
        is_text_of(state, now.id, text) or (at < before.size and before[at].fingerprints.has(text))
      }
    }
}
