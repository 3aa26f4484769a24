// Records what a save did to comments that aren't its saver's.
import server/saved_state { Tx }
import ./pairing { Pairing }
import ./state { CommentId, Edit, EditKind, Page, Person, Standing, State }
import ./wikitext { Fingerprint }

// `page` is the save that replaces `earlier`, and `added` is its new comments. Call this before the
// page and its traces are stored, since it reads where each comment was and what it said.
pub fn record(
  edit state: State,
  edit tx: Tx,
  editor: Person,
  title: Str,
  earlier: Page,
  page: Page,
  added: Set<CommentId>,
) {
  for change in compare(state, title, earlier.comments, page.comments, added) {
    comment = state.comment(change.comment)
    if not comment.is_forged() and comment.saver.id == editor.id { continue }
    if change.kind is :pasted { settle_removal(edit state, change.comment, editor, title) }
    state.edits.insert(tx.new_id(), Edit {
      kind: change.kind,
      comment: change.comment,
      before: change.before,
      after: change.after,
      editor,
      at: tx.now,
      page: title,
      revision: page.revision,
    })
  }
}

data Change {
  kind: EditKind,
  comment: CommentId,
  before: Fingerprint? = none,
  after: Fingerprint? = none,
}

fn compare(
  state: State,
  title: Str,
  earlier: [Standing],
  later: [Standing],
  added: Set<CommentId>,
) -> List<Change> {
  // A page may have several copies of a comment, so those that are unchanged pair off first.
  var pairing = Pairing(later.size)
  pairing.pair_by_key(
    later,
    earlier,
    now => some((copy now.id, now.fingerprint)),
    was => [(copy was.id, was.fingerprint)],
  )
  pairing.pair_by_key(later, earlier, now => some(copy now.id), was => [copy was.id])

  var changes = List<Change>()
  for at, now in later {
    Standing { id: comment, fingerprint: after, .. } = now
    if added.has(comment) {
      if state.comment(comment).is_forged() {
        changes.push(Change { kind: :forged, comment, after })
      }

      continue
    }

    partner = pairing.partners[at]
    if partner is none { changes.push(Change { kind: :pasted, comment, after }) }
    before = partner.map(was => earlier[was].fingerprint) else state.trace(comment).fingerprint
    if before != after
        and state.wording(before, comment).text != state.wording(after, comment).text {
      changes.push(Change { kind: :reworded, comment, before, after })
    }
  }

  for at, was in earlier {
    if pairing.is_taken(at) { continue }
    is_elsewhere = state.pages_with_comment(was.id).any(other => other != title)
    kind: EditKind = if is_elsewhere { :moved } else { :removed }
    changes.push(Change { kind, comment: was.id, before: was.fingerprint })
  }

  changes
}

// Archiving takes two saves. If the first took the comment away, it looked like a removal until
// now.
fn settle_removal(edit state: State, comment: Str, editor: Person, title: Str) {
  [(id, latest)] =
    state.edits.all_with_key(it => it.comment, comment).reversed().limit(1).to_list() else return
  if latest.kind is :removed
      and latest.editor.id == editor.id
      and latest.page != title
      and not state.is_on_a_page(comment) {
    state.edits.put(id, Edit { ..latest, kind: :moved })
  }
}
