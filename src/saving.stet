// Compares a save with what's known, and records what it did.
import error
import server/saved_state { Tx }
import ./comment_matching
import ./state { Comment, CommentId, Page, Person, Standing, State, Trace, Wording }
import ./wikitext { Outline }

// `outline` is what `text` parses as.
pub data Draft { title: Str, base_revision: Int, text: Str, outline: read Outline }

// Returns the comments that are truly new.
pub fn save(edit state: State, edit tx: Tx, saver: Person, draft: Draft) -> List<CommentId> {
  earlier = state.pages.get(draft.title) else Page {}
  if draft.base_revision != earlier.revision {
    fail error.conflict("base_revision isn't the page's latest revision", code: "edit_conflict")
  }

  known = comment_matching.identify(state, earlier, draft.outline.comments, saver, tx.now)
  var page = Page { revision: earlier.revision + 1, text: draft.text }, added = List<CommentId>()
  for at, written in draft.outline.comments {
    wikitext.Comment { signature, fingerprint, place, depth, parent, .. } = written
    id = known[at] else tx.new_id()
    if known[at] is none {
      reply_to = parent.map(above => page.comments[above].id)
      state.comments.insert(id, Comment {
        signature,
        saver,
        saved_at: tx.now,
        page: draft.title,
        fingerprint,
        reply_to,
      })

      added.push(id)
    }

    if not state.wordings.has((fingerprint, id)) {
      state.wordings.insert((fingerprint, id), Wording { text: written.text, signature, saver })
    }

    seen = Trace { fingerprint, place }
    if state.traces.get(id) != seen { state.traces.put(id, seen) }
    page.comments.push(Standing { id, fingerprint, place, depth, parent })
  }

  state.pages.put(draft.title, page)
  added
}
