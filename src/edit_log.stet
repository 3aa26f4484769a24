// Records what a save did to comments that aren't its saver's.
import server/saved_state { Tx }
import ./cuts
import ./edit_rule {
  comments_on, has_moved, has_words, is_anothers, is_as_found, logs_gain, logs_loss,
}
import ./moves
import ./pairing { Pairing }
import ./state { CommentId, Edit, EditKind, Page, Person, Standing, State }
import ./wikitext { Fingerprint }

// `page` is the save that replaces `earlier`, and `added` is its new comments.
pub fn record(
  edit state: State,
  edit tx: Tx,
  editor: Person,
  title: Str,
  earlier: Page,
  page: Page,
  added: Set<CommentId>,
) {
  proved require state.is_latest(title, earlier)
  claim is_complete(old state, state, editor.id, title, earlier.comments, page.comments, added)

  changes = compare(state, editor, title, earlier.comments, page.comments, added)
  spec var entries = SpecMap<Int, Text>()  // the id that each change was entered under
  for at, change in changes {
    invariant every id: Text {
      (old state).edits.row(id) is none or state.edits.row(id) is not none
    }

    invariant every done in 0..at {
      if is_anothers(old state, changes[done].comment, editor.id) {
        entries.get(done) is some(id)
          and edit_rule.new_entry(old state, state, id) is some(entry)
          and describes(entry, title, changes[done])
      }
    }

    comment = state.comment(change.comment)
    if not comment.is_forged() and comment.saver.id == editor.id { continue }
    if change.kind is :pasted { settle_removal(edit state, change, editor, title) }
    id = tx.new_id()
    spec entries = entries.with_entry(at, id)
    state.edits.insert(id, Edit {
      kind: change.kind,
      comment: change.comment,
      before: change.before,
      after: change.after,
      editor,
      at: tx.now,
      page: title,
      revision: page.revision,
    })
  }
}

// Each change to someone else's words has a new entry. `unlogged` has the save's words on record.
pub spec fn is_complete(
  unlogged: State,
  after: State,
  editor: Str,
  title: Str,
  earlier: [Standing],
  later: [Standing],
  added: Set<CommentId>,
) -> Bool {
  losses_are_logged = every was in earlier {
    if is_anothers(unlogged, was.id, editor)
        and not added.has(was.id)
        and not has_words(unlogged, later, was) {
      logs_loss(unlogged, after, editor, title, was)
    }
  }

  losses_are_logged and every now in later {
    if is_anothers(unlogged, now.id, editor) and is_gain(unlogged, earlier, added, now) {
      logs_gain(unlogged, after, title, now)
    }
  }
}

// A complete log is all that the rule asks of a save, which had first put its words on record.
pub proof fn keeps_rule(
  before: State,
  unlogged: State,
  after: State,
  editor: Person,
  title: Str,
  added: Set<CommentId>,
) {
  require identical(unlogged, State {
    ..before,
    comments: unlogged.comments,
    wordings: unlogged.wordings,
    mentions: unlogged.mentions,
  })

  require identical(after.comments, unlogged.comments)
    and identical(after.wordings, unlogged.wordings)
  require every id: CommentId {
    before.comments.row(id) is none or unlogged.comments.row(id) == before.comments.row(id)
  }

  require every id in added {
    before.comments.row(id) is none and unlogged.comments.row(id)?.saver == editor
  }

  require is_complete(
    unlogged,
    after,
    editor.id,
    title,
    comments_on(before, title),
    comments_on(after, title),
    added,
  )
  claim edit_rule.is_kept(before, after, editor.id, title)

  prove every now in comments_on(after, title) {
    if is_as_found(unlogged, unlogged, now) { is_as_found(before, after, now) }
  }

  prove every was in comments_on(before, title) {
    if edit_rule.has_stand_in(unlogged, after, editor.id, title, was) {
      edit_rule.has_stand_in(before, after, editor.id, title, was)
    }
  }
}

data Change {
  kind: EditKind,
  comment: CommentId,
  before: Fingerprint? = none,
  after: Fingerprint? = none,
}

spec fn describes(entry: Edit, title: Str, change: Change) -> Bool {
  entry.page == title
    and entry.kind == change.kind
    and entry.comment == change.comment
    and entry.before == change.before
    and entry.after == change.after
}

// It's a new forgery, or has words that the page didn't have, and that weren't to be found
// elsewhere.
spec fn is_gain(state: State, earlier: [Standing], added: Set<CommentId>, now: Standing) -> Bool {
  if added.has(now.id) {
    return state.comments.row(now.id) is some(comment) and comment.is_forged()
  }

  not has_words(state, earlier, now) and not is_as_found(state, state, now)
}

spec fn has_gain(changes: [Change], now: Standing) -> Bool {
  any change in changes {
    change.comment == now.id
      and change.after == now.fingerprint
      and change.kind is :reworded | :forged
  }
}

spec fn has_loss(changes: [Change], state: State, editor: Str, title: Str, was: Standing) -> Bool {
  any change in changes {
    change.comment == was.id
      and change.before == was.fingerprint
      and (change.kind is :reworded | :removed
        or (change.kind is :moved and has_moved(state, state, editor, title, was)))
  }
}

fn compare(
  state: State,
  editor: Person,
  title: Str,
  earlier: [Standing],
  later: [Standing],
  added: Set<CommentId>,
) -> List<Change> {
  claim every was in earlier {
    added.has(was.id)
      or has_words(state, later, was)
      or has_loss(result, state, editor.id, title, was)
  }

  claim every now in later {
    if is_gain(state, earlier, added, now) { has_gain(result, now) }
  }

  // A page may have several copies of a comment, so those that are unchanged pair off first.
  var pairing = Pairing(later.size)
  pairing.pair_by_key(
    later,
    earlier,
    now => some((copy now.id, now.fingerprint)),
    was => [(copy was.id, was.fingerprint)],
  )
  pairing.pair_by_key(later, earlier, now => some(copy now.id), was => [copy was.id])

  var changes = List<Change>()
  for at, now in later {
    invariant every done in 0..at {
      if is_gain(state, earlier, added, later[done]) { has_gain(changes, later[done]) }
    }

    invariant every done in 0..at {
      if pairing.partners[done] is some(was) {
        added.has(earlier[was].id)
          or has_words(state, later, earlier[was])
          or has_loss(changes, state, editor.id, title, earlier[was])
      }
    }

    Standing { id: comment, fingerprint: after, .. } = now
    if added.has(comment) {
      if state.comment(comment).is_forged() {
        changes.push(Change { kind: :forged, comment, after })
      }

      continue
    }

    partner = pairing.partners[at]
    if partner is none { changes.push(Change { kind: :pasted, comment, after }) }
    before = partner.map(was => earlier[was].fingerprint)
      else source_of(state, editor, title, comment, after)
    if before != after
        and not have_same_words(
          state.wording(before, comment).text,
          state.wording(after, comment).text,
        ) {
      changes.push(Change { kind: :reworded, comment, before, after })
    }
  }

  moved = moved_away(state, editor, title, earlier, pairing)
  for at, was in earlier {
    invariant every done, other in earlier {
      if done < at or pairing.partners.has(some(done)) {
        added.has(other.id)
          or has_words(state, later, other)
          or has_loss(changes, state, editor.id, title, other)
      }
    }

    if pairing.is_taken(at) { continue }
    kind: EditKind = if moved.has(at) { :moved } else { :removed }
    changes.push(Change { kind, comment: was.id, before: was.fingerprint })
  }

  changes
}

// The positions of the unpaired comments that have only moved.
fn moved_away(
  state: State,
  editor: Person,
  title: Str,
  earlier: [Standing],
  pairing: Pairing,
) -> Set<Size> {
  claim every at in result {
    at < earlier.size and has_moved(state, state, editor.id, title, earlier[at])
  }

  kept = kept_elsewhere(state, title, earlier, pairing)
  var moved = Set<Size>(), lost = List<Size>()
  for at, was in earlier {
    invariant every done in moved {
      done < earlier.size and has_moved(state, state, editor.id, title, earlier[done])
    }

    if pairing.is_taken(at) { continue }
    is_move = state.pages_with_comment(was.id).any(other => other != title)
      and kept.has((was.id, was.fingerprint))
    if is_move { moved.add(at) } else { lost.push(at) }
  }

  moved.union(moves.with_stand_ins(state, editor, title, earlier, lost))
}

// Those of the unpaired comments whose words another page has, or words like them.
fn kept_elsewhere(
  state: State,
  title: Str,
  earlier: [Standing],
  pairing: Pairing,
) -> Set<(CommentId, Fingerprint)> {
  var gone = Map<CommentId, List<Fingerprint>>(), kept = Set<(CommentId, Fingerprint)>()
  for at, was in earlier {
    if not pairing.is_taken(at) { gone.get_or_insert(was.id, []).push(was.fingerprint) }
  }

  for id, texts in gone {
    for text in moves.kept_elsewhere(state, title, id, texts) { kept.add((id, text)) }
  }

  kept
}

// The text that a pasted comment was taken from. Its copies may differ, so that's one with the same
// words if there is one, and otherwise the one that was cut, or else the one that was last seen.
fn source_of(
  state: State,
  editor: Person,
  title: Str,
  id: Str,
  pasted: Fingerprint,
) -> Fingerprint {
  claim edit_rule.is_source(state, id, result)

  last_seen = state.trace(id).fingerprint
  if last_seen == pasted { return last_seen }

  words = wikitext.fingerprint_of(state.wording(pasted, id).text)
  for (twin, _) in state.wordings.all_with_key(it => it.words, (words, id)).keys() {
    if twin == last_seen or state.is_wording_on_a_page(twin, id) { return twin }
  }

  for row in state.edits.all_with_key(it => it.comment, id).reversed() {
    entry = row.value()
    is_cut = cuts.reported_by(entry) is some(it) and it.is_undone_by(editor.id, title)
    if is_cut and entry.comment == id and entry.before is some(cut) { return cut }
  }

  last_seen
}

fn have_same_words(one: Str, other: Str) -> Bool { one.words().list() == other.words().list() }

// Archiving takes two saves. If the first took the comment away, it looked like a removal until
// now.
fn settle_removal(edit state: State, paste: Change, editor: Person, title: Str) {
  claim every id: Text {
    state.edits.row(id) == (old state).edits.row(id)
      or ((old state).edits.row(id) is some(was)
        and was.page != title
        and was.kind is :removed
        and was.editor.id == editor.id
        and state.edits.row(id) == Edit { ..was, kind: :moved })
  }

  [(id, latest)] = state.edits
      .all_with_key(it => it.comment, paste.comment)
      .reversed()
      .limit(1)
      .to_list()
    else return
  if latest.kind is :removed
      and latest.editor.id == editor.id
      and latest.page != title
      and finishes_move(state, latest, paste, title) {
    state.edits.put(id, Edit { ..latest, kind: :moved })
  }
}

// The paste has to bring back the words that were cut, or be listed as rewording them, and nobody
// may have brought them back first.
fn finishes_move(state: State, removal: Edit, paste: Change, title: Str) -> Bool {
  (id, some(cut), some(pasted)) = (paste.comment[..], removal.before, paste.after) else return false
  is_back = state.pages_with_comment(id).has(removal.page)
    or not moves.kept_elsewhere(state, removal.page, id, [cut]).is_empty()
  not is_back
    and (source_of(state, removal.editor, title, id, pasted) == cut
      or moves.is_kept_in(state, id, cut, pasted))
}
