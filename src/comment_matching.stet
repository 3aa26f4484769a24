// Works out which of a save's comments have been seen before, on this page or on any other.
import ./pairing { Pairing }
import ./state { CommentId, Page, State }
import ./wikitext { Fingerprint }

// A known comment that one in the save might be.
data Candidate { id: CommentId, place: Fingerprint, fingerprints: List<Fingerprint> }

// For each written comment, returns the known one that it is, or none if it's truly new.
pub fn identify(state: State, earlier: Page, written: [wikitext.Comment]) -> List<CommentId?> {
  var pairing = Pairing(written.size)
  var candidates = earlier.comments.map(standing => {
    Candidate { id: standing.id, place: standing.place, fingerprints: [standing.fingerprint] }
  })

  pair_exact(edit pairing, written, candidates)

  candidates += from_other_saves(state, earlier, pairing.free_items().map(at => written[at]))
  pair_exact(edit pairing, written, candidates)

  List.filled_by(written.size, at => {
    pairing.partners[at].map(partner => candidates[partner].id)
      else first_with(state, written[at].fingerprint)
  })
}

// One save may have the same "Done." under several comments, so the place breaks ties.
fn pair_exact(edit pairing: Pairing, written: [wikitext.Comment], candidates: [Candidate]) {
  pairing.pair_by_key(
    written,
    candidates,
    comment => some((comment.fingerprint, comment.place)),
    known => known.fingerprints.map(fingerprint => (fingerprint, known.place)),
  )
  pairing.pair_by_key(
    written,
    candidates,
    comment => some(comment.fingerprint),
    known => known.fingerprints,
  )
}

// The comments that have had one of these texts, and weren't in the page's last save.
fn from_other_saves(state: State, earlier: Page, unknown: [wikitext.Comment]) -> List<Candidate> {
  here = Set.of(earlier.comments.map(standing => standing.id))
  var found = Map<CommentId, Candidate>()
  for fingerprint in Set.of(unknown.map(comment => comment.fingerprint)) {
    for (_, id) in state.wordings.all().under(fingerprint).keys() {
      if here.has(id) { continue }
      edit candidate =
        found.get_or_insert(id, Candidate { id, place: state.trace(id).place, fingerprints: [] })
      candidate.fingerprints.push(fingerprint)
    }
  }

  found.values()
}

// A known text that's left without a partner is one more copy of the comment that first had it.
fn first_with(state: State, fingerprint: Fingerprint) -> CommentId? {
  state.wordings.all().under(fingerprint).limit(1).keys().first()?.1
}
