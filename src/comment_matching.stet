// Works out which of a save's comments have been seen before, on this page or on any other.
import error
import ./edit_matching
import ./exact_matching { Exact }
import ./forgeries
import ./forgery_rule
import ./renamings
import ./state { CommentId, Page, Person, State }
import ./twins { Homes }
import ./ownership { Ownership }
import ./wikitext { Fingerprint, Outline }

// `outline` is what `saver` is saving over `earlier`, the page's last save.
pub data Save { title: Str, saver: Person, now: Moment, earlier: read Page, outline: read Outline }

// For each written comment, returns the known one that it is, or none if it's truly new.
pub fn identify(state: State, save: Save, ownership: Ownership) -> List<CommentId?> {
  claim succeeds or fails error.Error { status: 422, .. }
  claim if succeeds {
    result.size == save.outline.comments.size and every at in 0..save.outline.comments.size {
      if result[at] is none { state.may_be_new(save.outline.comments[at]) }
    }
  }

  claim if succeeds {
    every at, comment in save.outline.comments {
      if not state.may_be_new(comment) {
        result[at] is some(id)
          and exact_matching.has_had(state, save.earlier, id, comment.fingerprint)
      }
    }
  }

  claim if succeeds {
    every at, comment in save.outline.comments {
      if forgery_rule.is_edited_forgery(state, comment) {
        forgery_rule.is_safe_match(state, comment, result[at], save.saver)
      }
    }
  }

  Save { title, saver, now, earlier, outline } = save
  written = outline.comments[..]
  var Exact { known, missing, replaced } = exact_matching.identify(state, save)
  homes = Homes(state, outline)
  var left = edit_matching.Leftovers { saver, now, title, homes, missing, replaced }
  var positions = List<Size>()
  for standing in earlier.comments { left.accounted_for.add(standing.id) }

  // A text is compared both whole and without any lines above it that may be nobody's.
  trimmed = written.map(comment => ownership.trim(comment))
  was_here = copy left.accounted_for
  for at, comment in written {
    invariant every position in positions { position < known.size and known[position] is none }

    if known[at] is some(id) {
      left.accounted_for.add(id)
      if not was_here.has(id) { left.moved_into.add(comment.section) }
    } else {
      left.written.push(comment)
      left.trimmed.push(trimmed[at].text)
      positions.push(at)
    }
  }

  if not left.missing.is_empty() and left.written.any(comment => comment.has_tildes) {
    left.places_before = places(
      earlier.sections.map(standing => standing.section),
      earlier.comments.map(standing => standing.fingerprint),
    )
    left.places_after = places(outline.sections, written.map(comment => comment.fingerprint))
  }

  spec exact = known
  for at, id in edit_matching.identify(state, left) {
    if id is not none { known[positions[at]] = id }
  }

  // A forgery that its supposed signer signs again is a new comment.
  for at, was in renamings.signed_again(state, earlier, outline, ownership, known) {
    invariant known.size == exact.size
      and every other, id in exact { id is none or known[other] == id }

    if known[at] is none and was is some(id) and not state.comment(id).is_forged() {
      known[at] = id
    }
  }

  if trimmed != written { forgeries.recognize(edit known, state, trimmed, saver) }
  forgeries.recognize(edit known, state, written, saver)
  known
}

// Everywhere that a comment could stand, on a page that has these sections and texts.
fn places(sections: [wikitext.Section], texts: [Fingerprint]) -> Set<Fingerprint> {
  Set.of(sections.map(section => wikitext.fingerprint_of(section.heading)) + texts)
}
