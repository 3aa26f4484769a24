// Works out which of a save's comments have been seen before, on this page or on any other.
import ./edit_matching
import ./forgeries
import ./forgery_rule
import ./pairing { Pairing }
import ./state { CommentId, Page, Person, State }
import ./wikitext { Fingerprint }

// A known comment that one in the save might be.
data Candidate { id: CommentId, place: Fingerprint, fingerprints: List<Fingerprint> }

// For each written comment, returns the known one that it is, or none if it's truly new.
pub fn identify(
  state: State,
  earlier: Page,
  written: [wikitext.Comment],
  saver: Person,
  now: Moment,
) -> List<CommentId?> {
  claim if succeeds {
    result.size == written.size and every at in 0..written.size {
      if result[at] is none { state.is_unseen(written[at].fingerprint) }
    }
  }

  claim if succeeds {
    every at, comment in written {
      if forgery_rule.is_edited_forgery(state, comment) {
        forgery_rule.is_safe_match(state, comment, result[at], saver)
      }
    }
  }

  var pairing = Pairing(written.size)
  var candidates = earlier.comments.map(standing => {
    Candidate { id: standing.id, place: standing.place, fingerprints: [standing.fingerprint] }
  })

  pair_exact(edit pairing, written, candidates)

  add_history(edit candidates, state, pairing.free_items().map(at => written[at].fingerprint))
  pair_exact(edit pairing, written, candidates)

  var known = List.filled_by(written.size, at => {
    pairing.partners[at].map(partner => candidates[partner].id)
      else first_with(state, written[at].fingerprint)
  })

  var left = edit_matching.Leftovers { saver, now }, positions = List<Size>()
  for at, standing in earlier.comments {
    left.accounted_for.add(standing.id)
    if not pairing.is_taken(at) { left.missing.push(standing) }
  }

  was_here = copy left.accounted_for
  for at, comment in written {
    if known[at] is some(id) {
      left.accounted_for.add(id)
      if not was_here.has(id) { left.moved_into.add(comment.section) }
    } else {
      left.written.push(comment)
      positions.push(at)
    }
  }

  for at, id in edit_matching.identify(state, left) {
    if id is not none { known[positions[at]] = id }
  }

  forgeries.recognize(edit known, state, written, saver)
  known
}

// One save may have the same "Done." under several comments, so the place breaks ties.
fn pair_exact(edit pairing: Pairing, written: [wikitext.Comment], candidates: [Candidate]) {
  pairing.pair_by_key(
    written,
    candidates,
    comment => some((comment.fingerprint, comment.place)),
    known => known.fingerprints.map(fingerprint => (fingerprint, known.place)),
  )
  pairing.pair_by_key(
    written,
    candidates,
    comment => some(comment.fingerprint),
    known => known.fingerprints,
  )
}

// Adds the comments that have ever had one of these texts. If one is a candidate already, its text
// is being changed back.
fn add_history(edit candidates: List<Candidate>, state: State, fingerprints: [Fingerprint]) {
  var history = Map<CommentId, List<Fingerprint>>()
  for fingerprint in Set.of(fingerprints) {
    for (_, id) in state.wordings.all().under(fingerprint).keys() {
      history.get_or_insert(id, []).push(fingerprint)
    }
  }

  for edit candidate in candidates {
    if history.swap_remove(candidate.id) is some(texts) { candidate.fingerprints += texts }
  }

  for id in history.keys().sorted() {
    candidates.push(Candidate { id, place: state.trace(id).place, fingerprints: history[id] })
  }
}

// A known text that's left without a partner is one more copy of the comment that first had it.
fn first_with(state: State, fingerprint: Fingerprint) -> CommentId? {
  claim (result is none) == state.is_unseen(fingerprint)

  if state.wordings.count_under(fingerprint) == 0 { return none }
  state.wordings.all().under(fingerprint).limit(1).keys()[0].1
}
