// The known comments that a save's texts may be exact copies of, and how one is paired with a text.
import ./pairing { Pairing }
import ./state { CommentId, Page, Standing }
import ./wikitext { Fingerprint }

pub data Candidate {
  id: CommentId,
  place: Fingerprint,
  is_reply: Bool,
  fingerprints: List<Fingerprint>,
  section: Size? = none,  // if it was on this page
}

// The comments of the page's last save, in order.
pub fn on_page(earlier: Page) -> List<Candidate> {
  earlier.comments.map(standing => {
    Standing { id, place, parent, fingerprint, section, .. } = standing
    Candidate { id, place, is_reply: parent is not none, fingerprints: [fingerprint], section }
  })
}

// Pairs each typed or pasted comment with the first candidate that has its text and its key.
pub fn pair_texts<K: Key + Copy + Owned>(
  edit pairing: Pairing,
  written: [wikitext.Comment],
  candidates: [Candidate],
  comment_key: fn(wikitext.Comment) -> K?,
  candidate_key: fn(Candidate) -> K,
) {
  claim if are_exact(old pairing, written, candidates) { are_exact(pairing, written, candidates) }

  pairing.pair_by_key(
    written,
    candidates,
    comment => if comment.has_tildes {
      none
    } else {
      some((comment.fingerprint, try comment_key(comment)))
    },
    known => known.fingerprints.map(fingerprint => (fingerprint, candidate_key(known))),
  )
}

// Each typed or pasted comment that's paired has one of its partner's texts.
pub spec fn are_exact(
  pairing: Pairing,
  written: [wikitext.Comment],
  candidates: [Candidate],
) -> Bool {
  pairing.partners.size == written.size and every at, partner in pairing.partners {
    if partner is some(other) and not written[at].has_tildes {
      other < candidates.size and candidates[other].fingerprints.has(written[at].fingerprint)
    }
  }
}
