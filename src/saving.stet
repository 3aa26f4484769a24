// Compares a save with what's known, and records what it did. It first finds what the draft has,
// which changes nothing, then puts its words on record, replaces the page and charges the saver.
import error
import server/saved_state { Tx }
import ./comment_matching
import ./copies
import ./cuts
import ./edit_log
import ./edit_rule
import ./exact_matching
import ./forgery_rule
import ./future_signatures
import ./mentions { Mentions }
import ./old_tildes
import ./ownership { Ownership }
import ./quota
import ./section_matching
import ./sightings { Sightings }
import ./state {
  Audience, Comment, CommentId, Cut, Page, Person, Removal, SectionId, Standing, StandingSection,
  State,
}
import ./wikitext { Outline }
import ./wordings

// `outline` is what `text` parses as, once layouts.stet has told its texts apart.
pub data Draft { title: Str, base_revision: Int, text: Str, outline: read Outline }

// `added` has the comments that are truly new.
pub data Outcome { added: List<CommentId>, mentions: mentions.Report }

pub fn save(edit state: State, edit tx: Tx, saver: Person, draft: Draft) -> Outcome {
  // A stale save is refused, and changes nothing. Any other is only refused for being over a limit,
  // such as how far ahead a signature may be.
  spec is_stale = draft.base_revision != ((old state).pages.row(draft.title)?.revision else 0)
  claim if is_stale {
    fails error.Error { status: 409, .. } and identical(state, old state)
  } else {
    succeeds or fails error.Error { status: 422 | 429, .. }
  }

  // One that succeeds is its page's next revision, and leaves every other page alone.
  claim if succeeds {
    state.pages.row(draft.title) is some(page)
      and page.revision == draft.base_revision + 1
      and page.text == draft.text
      and state.pages.differs_only_at((old state).pages, draft.title)
  }

  // Each of the draft's comments is then on the page, and its text is on record.
  claim if succeeds {
    state.pages.row(draft.title) is some(page)
      and page.comments.size == draft.outline.comments.size
      and every at, standing in page.comments {
        standing.fingerprint == draft.outline.comments[at].fingerprint
          and state.wordings.row((standing.fingerprint, standing.id)) is not none
      }
  }

  // No words go on record but the draft's.
  claim if succeeds {
    wordings.adds_written_wordings(old state, state, draft.outline.comments)
  }

  // A new comment's first wording is its saver's.
  claim if succeeds {
    every id: CommentId {
      if state.comments.row(id) is some(added) and (old state).comments.row(id) is none {
        added.saver == saver and state.wordings.row((added.fingerprint, id))?.saver == saver
      }
    }
  }

  // A text that's on record goes to a comment that has had it, or to an identical one, and so keeps
  // that comment's flag. The exception is one that this save signed.
  claim if succeeds {
    every at, standing in edit_rule.comments_on(state, draft.title) {
      (old state).may_be_new(draft.outline.comments[at])
        or exact_matching.has_had(
          old state,
          (old state).pages.row(draft.title) else Page {},
          standing.id,
          standing.fingerprint,
        )
    }
  }

  // A forgery that's edited stays flagged, whoever saves it on whichever page. The exception is a
  // text that's also like a real comment with that signature, which may be an edit of that one.
  claim if succeeds {
    every at, standing in edit_rule.comments_on(state, draft.title) {
      written = draft.outline.comments[at]
      if forgery_rule.is_edited_forgery(old state, written) {
        forgery_rule.is_forged(state, standing.id)
          or forgery_rule.may_be_edit_of(old state, written, standing.id)
      }
    }
  }

  // The administrators get an entry for each change to someone else's words.
  claim if succeeds { edit_rule.is_kept(old state, state, saver.id, draft.title) }

  earlier = state.pages.get(draft.title) else Page {}
  if draft.base_revision != earlier.revision {
    fail error.conflict("base_revision isn't the page's latest revision", code: "edit_conflict")
  }

  future_signatures.check(state, draft.outline.comments, saver, tx.now)
  found = identify(state, tx, saver, draft, earlier)

  rows_before = quota.row_count(state)
  revision = record_words(edit state, edit tx, saver, draft, earlier, found)
  seen = Sightings(state, draft.title, saver.id, earlier, revision.page)
  bytes = revision.wording_bytes + quota.growth(state, earlier, revision.page, seen)
  added = copy revision.added
  spec unlogged = state
  replace_page(edit state, edit tx, saver, draft.title, earlier, revision, seen)
  quota.charge_save(edit state, saver.id, tx.now, draft.title, rows_before, bytes)
  proof edit_log.keeps_rule(old state, unlogged, state, saver, draft.title, Set.of(added))
  Outcome { added, mentions: found.named.report }
}

// What a draft turns out to have. `known` has the known comment that each written one is, if any.
data Findings {
  ownership: Ownership,
  known: List<CommentId?>,
  sections: section_matching.Matches,
  named: Mentions,
}

fn identify(state: State, tx: Tx, saver: Person, draft: Draft, earlier: Page) -> Findings {
  Draft { title, text, outline, .. } = draft
  ownership = Ownership(state, earlier, text, outline, saver)
  compared = comment_matching.Save { title, saver, now: tx.now, earlier, outline }
  comments = comment_matching.identify(state, compared, ownership)
  sections =
    section_matching.identify(state, title, saver.id, earlier, outline, comments.for_sections)
  named = mentions.find(tx.members, saver, outline.comments, comments.known, ownership)
  Findings { ownership, known: comments.known, sections, named }
}

// A page whose words are on record, but that's yet to take the place of the last.
data Revision {
  page: Page,
  id: Text,                // It sorts before its new comments' ids, and after any earlier save's.
  added: List<CommentId>,  // those comments
  split: Set<SectionId>,   // the known sections whose copies here have become sections of their own
  wording_bytes: Int,
}

// Builds the page, and stores its new comments, their mentions and its new wordings.
fn record_words(
  edit state: State,
  edit tx: Tx,
  saver: Person,
  draft: Draft,
  earlier: Page,
  found: Findings,
) -> Revision {
  proved require found.known.size == draft.outline.comments.size

  outline = draft.outline
  var page = Page { revision: earlier.revision + 1, text: draft.text, unsigned: outline.unsigned }
  for at, section in outline.sections {
    section_matching.Match { id, paste } = found.sections.sections[at]
    page.sections.push(StandingSection { id: id else tx.new_id(), section, paste })
  }

  id = tx.new_id()
  added =
    add_comments(edit state, edit tx, edit page, saver, draft, found.known, found.named.by_comment)
  found.named.record(edit state, saver, id, added)
  wording_bytes = wordings.record(edit state, saver, found.ownership, outline, page)
  wordings.check_spacing(state, outline, page)
  page.saved_lines = found.ownership.savers.record(state, earlier, page)
  Revision { page, id, added, split: found.sections.split, wording_bytes }
}

// Stores the page, with the administrators' entries and all that later saves need to know of it.
fn replace_page(
  edit state: State,
  edit tx: Tx,
  saver: Person,
  title: Str,
  earlier: Page,
  take revision: Revision,
  take seen: Sightings,
) {
  proved require state.is_latest(title, earlier)
  claim state.pages.row(title) == (old revision).page
  claim state.pages.differs_only_at((old state).pages, title)
  claim edit_log.is_complete(
    old state,
    state,
    saver.id,
    title,
    earlier.comments,
    (old revision).page.comments,
    Set.of((old revision).added),
  )

  Revision { page, id, added, split, .. } = take revision

  // The order matters. The log reads what each comment last said, so it goes before the sightings,
  // which the cuts then add to. The log and the departures read where things stood, so the page
  // goes last.
  edit_log.record(edit state, edit tx, saver, title, earlier, page, Set.of(added))
  seen.record(edit state)
  removal = Removal { cut: Cut { editor: saver.id, page: title }, save: id }
  cuts.record(edit state, removal, earlier, page)
  copies.note_departures(edit state, title, saver.id, earlier, page, split)
  old_tildes.remember(edit state, page.text)
  state.pages.put(title, page)
}

// Puts the draft's comments on the page, and stores and returns those that aren't `known`.
fn add_comments(
  edit state: State,
  edit tx: Tx,
  edit page: Page,
  saver: Person,
  draft: Draft,
  known: [CommentId?],
  mentioned: [List<u8>],
) -> List<CommentId> {
  proved require page.comments.is_empty() and known.size == draft.outline.comments.size
  claim page.comments.size == known.size
  claim are_placed(state, page.comments, draft.outline.comments, known, saver)
  claim adds_only_unknown(old state, state, page.comments, known)
  claim every id in result {
    (old state).comments.row(id) is none and state.comments.row(id)?.saver == saver
  }

  var added = List<CommentId>()
  for at, written in draft.outline.comments {
    // The claims above already hold of the comments that have been placed.
    invariant page.comments.size == at
    invariant are_placed(state, page.comments, draft.outline.comments, known, saver)
    invariant adds_only_unknown(old state, state, page.comments, known)

    wikitext.Comment { signature, fingerprint, place, section, depth, parent, .. } = written
    id = known[at] else tx.new_id()
    page.comments.push(Standing { id, fingerprint, place, section, depth, parent })
    if known[at] is not none { continue }
    sections = wikitext.enclosing(draft.outline.sections, section).map(it => page.sections[it].id)
    reply_to = parent.map(above => page.comments[above].id)
    audience = Audience {
      answered: reply_to.map(parent_id => writer_of(state, parent_id)) else none,
      mentioned: mentioned[at],
      watchers: at == 0 or draft.outline.comments[at - 1].section != section,
    }

    comment = Comment {
      signature,
      saver,
      saved_at: tx.now,
      page: draft.title,
      fingerprint,
      reply_to,
      sections,
      audience,
      had_tildes: written.has_tildes,
    }

    if state.wordings.has((fingerprint, id)) { panic("a new id has no wordings") }
    state.comments.insert(id, comment)
    added.push(id)
  }

  added
}

// An answer to a forgery isn't a reply to anyone.
fn writer_of(state: State, id: Str) -> Text? {
  comment = state.comment(id)
  if comment.is_forged() { none } else { comment.saver.id }
}

// Each has its written text, and is the known comment or else the saver's.
spec fn are_placed(
  state: State,
  placed: [Standing],
  written: [wikitext.Comment],
  known: [CommentId?],
  saver: Person,
) -> Bool {
  placed.size <= written.size and placed.size <= known.size and every at, standing in placed {
    standing.fingerprint == written[at].fingerprint and match known[at] {
      some(id) => standing.id == id
      none => state.comments.row(standing.id) is some(comment)
        and comment.fingerprint == standing.fingerprint
        and comment.signature == written[at].signature
        and comment.had_tildes == written[at].has_tildes
        and comment.saver == saver
    }
  }
}

// No stored comment changes, and each new one is on the page where none was known, and has no
// wording yet.
spec fn adds_only_unknown(
  before: State,
  after: State,
  placed: [Standing],
  known: [CommentId?],
) -> Bool {
  placed.size <= known.size and every id: CommentId {
    before.comments.row(id) == after.comments.row(id)
      or (before.comments.row(id) is none and any at, standing in placed {
        standing.id == id
          and known[at] is none
          and before.wordings.row((standing.fingerprint, id)) is none
      })
  }
}
