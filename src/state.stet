// The stored data, and the rules that every change to it follows.
import time
import server/private_rows { Private }
import server/saved_state { Tx }
import server/store
import ./edit_rule
import ./signatures { Signature }
import ./toggle { Toggle }
import ./wikitext { Fingerprint }

// Later ids sort after earlier ones.
pub type CommentId = Text
pub type SectionId = Text

pub data Person { id: Text, name: Text }

pub fn Person.is_named(self, name: Str) -> Bool {
  signatures.name_key(@name) == signatures.name_key(name)
}

// A page's latest save, and what was found in it.
pub data Page {
  revision: Int = 0,
  text: Text = "",
  sections: List<StandingSection> = [],
  comments: List<Standing> = [],
  unsigned: Text = "",              // the lines that are in no comment
  saved_lines: SavedLines? = none,  // unless an earlier release saved it
}

// For each of a page's lines that isn't blank, who saved it, if that's known. Each is a position in
// `members`, which has their ids.
pub data SavedLines { members: List<Text> = [], savers: List<u32?> }

pub data PageIndexes {
  comment: store.Index<CommentId>,
  wording: store.Index<(CommentId, Fingerprint)>,
  section: store.Index<SectionId>,
  pasted_by: store.Index<(SectionId, Text)>,
}

pub PageIndexes is store.Indexes<Text, Page> {
  fn add_keys(edit self, _title: Text, page: Page) {
    claim every id: CommentId {
      @comment.has(id)
        == ((old self).comment.has(id) or page.comments.any(standing => standing.id == id))
    }

    claim every key: (CommentId, Fingerprint) {
      @wording.has(key)
        == ((old self).wording.has(key)
          or page.comments.any(standing => (standing.id, standing.fingerprint) == key))
    }

    for standing in page.comments { @comment.add(standing.id) }
    for standing in page.comments { @wording.add((standing.id, standing.fingerprint)) }
    for standing in page.sections {
      @section.add(standing.id)
      if standing.paste is some(paste) { @pasted_by.add((standing.id, paste.editor)) }
    }
  }
}

pub data StandingSection { id: SectionId, section: wikitext.Section, paste: Paste? = none }

// Who brought a section to a page, from which page, and the comments that it came with.
pub data Paste { editor: Text, source: Text, comments: List<CommentId> }

// A comment where it stands on a page. `section` and `parent` are positions in the page's lists.
pub data Standing {
  id: CommentId,
  fingerprint: Fingerprint,
  place: Fingerprint,
  section: Size,
  depth: Int,
  parent: Size?,
}

// A comment as it was first saved. The row is added once and never changes, wherever the comment
// goes afterward.
pub data Comment {
  signature: Signature,
  saver: Person,
  saved_at: Moment,
  page: Text,
  fingerprint: Fingerprint,
  reply_to: CommentId?,
  sections: List<SectionId>,  // from the inside out
  audience: Audience = Audience {},
  had_tildes: Bool = false,  // That save filled in its signature.
}

// Whom a comment is for, besides its sections' subscribers.
pub data Audience {
  answered: Text? = none,    // the id of whoever wrote its parent, unless that's forged
  mentioned: List<u8> = [],  // by their numbers in its save (`Mention`)
  watchers: Bool = false,    // of its page, if it had no comment above it in its own section
}

// A save mentions few members, but thousands of its comments may each mention them all. So each
// member gets one of these for the whole save, and its comments only list their `number`. The
// save's new comments are those after the id in the row's key, and up to `through`.
pub data Mention { writer: Text, through: CommentId, number: u8 }

pub fn Comment.is_forged(self) -> Bool { not @saver.is_named(@signature.name) }

pub data CommentIndexes {
  announced_in: store.Index<SectionId>,
  answers: store.Index<Text>,   // a member's id
  opens_on: store.Index<Text>,  // a page's title
  writer: store.Index<Text>,    // a member's name
}

// An inbox finds its comments only through these, so none can be announced twice.
pub CommentIndexes is store.Indexes<CommentId, Comment> {
  fn add_keys(edit self, _id: CommentId, comment: Comment) {
    claim every section: SectionId {
      @announced_in.has(section)
        == ((old self).announced_in.has(section)
          or (not comment.is_forged() and comment.sections.has(section)))
    }

    claim every member: Text {
      @answers.has(member)
        == ((old self).answers.has(member)
          or (not comment.is_forged() and comment.audience.answered == member))
    }

    claim every name: Text {
      @writer.has(name)
        == ((old self).writer.has(name) or (not comment.is_forged() and comment.saver.name == name))
    }

    claim every title: Text {
      @opens_on.has(title)
        == ((old self).opens_on.has(title)
          or (not comment.is_forged() and comment.audience.watchers and comment.page == title))
    }

    if comment.is_forged() { return }
    @writer.add(comment.saver.name)
    if comment.audience.watchers { @opens_on.add(comment.page) }
    for section in comment.sections { @announced_in.add(section) }
    if comment.audience.answered is some(member) { @answers.add(member) }
  }
}

// One of the texts that a comment has had, and who first saved it. `above` has the unsigned lines
// that were parsed with it, but aren't part of it. `signature` is as it was read then. An
// earlier release misread decorated ones, so to match a comment, read it from `text` again.
pub data Wording {
  above: Text = "",
  text: Text,
  signature: Signature,
  saver: Person,
  share: Share = :others,
}

// Whose allowance under its signature a wording counts toward (allowance.stet).
pub type Share =
  | signers
  | others
  | surplus  // It repeats words on record, and there was no room for it.

// The signature under which new texts are compared with it, if they are.
pub fn Wording.signature_key(self) -> (Text, Moment)? {
  if @share is :surplus { none } else { wikitext.split(@text).1.key() }
}

// `words` leaves out the lines above, which a wording's own key includes.
pub data WordingIndexes {
  signature: store.Index<(Text, Moment)>,
  words: store.Index<(Fingerprint, CommentId)>,
  signed_words: store.Index<(Fingerprint, Text, CommentId)>,  // with the signer
}

pub WordingIndexes is store.Indexes<(Fingerprint, CommentId), Wording> {
  fn add_keys(edit self, row_key: (Fingerprint, CommentId), wording: Wording) {
    claim every key: (Text, Moment) {
      @signature.has(key) == ((old self).signature.has(key) or wording.signature_key() == key)
    }

    (words, signature) = (wikitext.fingerprint_of(wording.text), wikitext.split(wording.text).1)
    if wording.share is not :surplus { @signature.add(signature.key()) }
    @words.add((words, row_key.1))
    @signed_words.add((words, signature.signer(), row_key.1))
  }
}

pub type Wordings = store.Table<(Fingerprint, CommentId), Wording, store.InMemory, WordingIndexes>

// Whoever saved these words as this comment's, however they were spaced and whatever stood above.
pub fn saver_of(wordings: Wordings, id: Str, text: Str) -> Person? {
  claim if result is some(saver) {
    any key: (Fingerprint, CommentId) {
      key.1 == id
        and wordings.row(key) is some(wording)
        and wording.saver == saver
        and wording.text.words().list() == text.words().list()
    }
  }

  rows = wordings.all_with_key(it => it.words, (wikitext.fingerprint_of(text), id))
  [(found_key, found)] = rows.limit(1).to_list() else return none
  if found_key.1 != id or found.text.words().list() != text.words().list() {
    panic("a wording is indexed by its words and its comment")
  }

  found.saver
}

// How a comment was last seen, so that it's recognized when it turns up somewhere else.
pub data Trace {
  fingerprint: Fingerprint,
  place: Fingerprint,
  sections: List<SectionId> = [],  // those that it has been in
  opened: List<SectionId> = [],    // those that it has opened in a copy, or as they left a page
  removal: Removal? = none,        // its latest, unless that has been undone or finished as a move
  emptied: List<Emptying> = [],    // the sections that it opened, and that lost all their comments
}

// The cut of all of a section's comments, which may be half of a move. `is_outer` says that the
// first of them was in a subsection.
pub data Emptying { section: SectionId, cut: Cut, is_outer: Bool }

// `save` is an id, so that a later one sorts after it.
pub data Removal { cut: Cut, save: Text }

// How a section's original was last seen. Its copies never change this row.
pub data Section {
  page: Text,
  heading: Text,
  level: Int,
  opener: CommentId?,  // its first comment, which may be in a subsection
  cuts: List<Cut> = [],  // those that may yet be finished as moves, or reverted, from the oldest
  size: Int = 0,  // how many comments it has, with its subsections', or 0 if that isn't known
}

// Who took something off which page. cuts.stet says why three kinds of record have one.
pub data Cut { editor: Text, page: Text }

// Whether this editor's paste on this page would finish it as a move, or revert it.
pub fn Cut.is_undone_by(self, editor: Str, title: Str) -> Bool {
  @editor == editor or @page == title
}

pub data SectionIndexes { empty: store.Index<(Text, Text)> }

pub SectionIndexes is store.Indexes<SectionId, Section> {
  fn add_keys(edit self, _id: SectionId, section: Section) {
    if section.opener is none { @empty.add((section.page, section.heading)) }
  }
}

pub table EditKind | is_move: Bool {
  forged           | false  // It's new, and signed with a name other than its saver's.
  reworded         | false
  removed          | false
  moved            | true  // It left this page for another.
  pasted           | true  // It came to this page, as a copy or from wherever it had been.
}

// Something that `editor` did to a comment that isn't theirs, with its wording before and after.
pub data Edit {
  kind: EditKind,
  comment: CommentId,
  before: Fingerprint?,
  after: Fingerprint?,
  editor: Person,
  at: Moment,
  page: Text,
  revision: Int,
}

pub data EditIndexes { comment: store.Index<CommentId>, list: store.Index<Text> }

pub EditIndexes is store.Indexes<Text, Edit> {
  fn add_keys(edit self, _id: Text, row: Edit) {
    @comment.add(row.comment)
    @list.add(if row.kind.is_move { "moves" } else { "edits" })
  }
}

// What a member's saves have added to the store on one day.
pub data Usage { day: time.Date, bytes: Int }

// Each member's toggles of one kind, by the member's id and then by what they're for.
pub type Toggles = store.Table<(Text, Text), Private<Toggle>, store.InMemory, ToggleIndexes>

pub data ToggleIndexes { active: store.Index<Text> }  // by member

pub ToggleIndexes is store.Indexes<(Text, Text), Private<Toggle>> {
  fn add_keys(edit self, key: (Text, Text), stored: Private<Toggle>) {
    if stored.read_for_index(@active).is_active() { @active.add(key.0) }
  }
}

fn are_changed_only_by(member: Str, before: Toggles, after: Toggles) -> Bool {
  after.all_changes(before, ((owner, _), _, later) => {
    owner == member and (later is none or later?.owner == member)
  })
}

pub type State {
  pub pages: store.Table<Text, Page, store.InMemory, PageIndexes> = store.Table(),  // by title
  pub comments: store.Table<CommentId, Comment, store.InMemory, CommentIndexes> = store.Table(),
  pub wordings: Wordings = store.Table(),
  pub mentions: store.Table<(Text, Text), Mention> = store.Table(),  // by member, and then by time
  pub traces: store.Table<CommentId, Trace> = store.Table(),
  pub sections: store.Table<SectionId, Section, store.InMemory, SectionIndexes> = store.Table(),
  pub edits: store.Table<Text, Edit, store.InMemory, EditIndexes> = store.Table(),
  pub usage: store.Table<Text, Usage> = store.Table(),  // by member
  pub overlooked: store.Table<Fingerprint, Bool> = store.Table(),  // a set of lines
  pub overlooked_layouts: store.Table<Fingerprint, Bool> = store.Table(),  // see upgrade.stet
  pub old_tildes: store.Table<Fingerprint, Bool> = store.Table(),  // see old_tildes.stet
  pub subscriptions: Toggles = store.Table(),  // for sections' ids
  pub watches: Toggles = store.Table(),  // for titles
  pub mutes: Toggles = store.Table(),  // for members' names, as they joined
  // by member, the last comment that they've cleared from their inbox
  pub cleared: store.Table<Text, Private<CommentId>> = store.Table(),
  pub is_upgraded: Bool = false,  // by upgrade.stet
}

pub State is store.Tables

pub const database = saved_state.Database<State>.new()

pub fn State.comment(self, id: Str) -> Comment {
  @comments.get(id) else panic("a comment is never removed")
}

pub fn State.wording(self, fingerprint: Fingerprint, id: Str) -> Wording {
  @wordings.get((fingerprint, id)) else panic("each wording that was saved is kept")
}

pub fn State.trace(self, id: Str) -> Trace {
  @traces.get(id) else panic("each comment has a trace")
}

pub fn State.section(self, id: Str) -> Section {
  @sections.get(id) else panic("a section is never removed")
}

// A comment that has had these words, read with this signature, whatever stood above them.
pub fn State.comment_with_words(self, text: Str, signature: Signature) -> CommentId? {
  words = wikitext.fingerprint_of(text)
  rows = @wordings.all_by(it => it.signed_words).under((words, signature.signer()))
  rows.limit(1).keys().first()?.1
}

pub fn State.is_on_a_page(self, id: Str) -> Bool { @pages.count_by(it => it.comment, id) > 0 }

// Anyone can paste a section or a comment onto any number of pages, so replies name only this many.
const max_pages_named = 20

pub fn State.pages_with_section(self, id: Str) -> List<Text> {
  @pages.all_with_key(it => it.section, id).limit(max_pages_named).keys()
}

// How a section looks on this page, if it's there.
pub fn State.section_on(self, title: Str, id: Str) -> Section? {
  try @pages.read(title, page => {
    at = try page.sections.find_where(standing => standing.id == id)
    wikitext.Section { heading, level, .. } = page.sections[at].section
    var opener: CommentId? = none
    if page.comments.get(page.comments.partition_point(it => it.section < at)) is some(next) {
      var inner = next.section
      while inner > at and page.sections[inner].section.parent is some(parent) { inner = parent }
      if inner == at { opener = next.id }
    }

    some(Section { page: title, heading, level, opener })
  })
}

// The original's heading, unless only copies are to be found on the pages that a reply names.
pub fn State.heading_of(self, id: Str) -> Text {
  (original, now_on) = (@section(id), @pages_with_section(id))
  if now_on.is_empty() or now_on.has(original.page) { return original.heading }
  @section_on(now_on[0], id)?.heading else panic("a page is indexed by its sections")
}

pub fn State.pages_with_comment(self, id: Str) -> List<Text> {
  claim every title in result {
    @pages.row(title) is some(page) and any standing in page.comments { standing.id == id }
  }

  @pages.all_with_key(it => it.comment, id).limit(max_pages_named).keys()
}

pub fn State.is_wording_on_a_page(self, fingerprint: Fingerprint, id: Str) -> Bool {
  claim if result { edit_rule.stands_somewhere(self, id, fingerprint) }

  not @pages.all_with_key(it => it.wording, (id, fingerprint)).limit(1).keys().is_empty()
}

// No later save of this page has been stored.
pub spec fn State.is_latest(self, title: Str, page: Page) -> Bool {
  (@pages.row(title)?.revision else 0) == page.revision
}

// No comment has ever had this text.
pub spec fn State.is_unseen(self, fingerprint: Fingerprint) -> Bool {
  claim if result {
    every id: CommentId { @wordings.row((fingerprint, id)) is none }
  }

  @wordings.count_in(:under(fingerprint)) == 0
}

// Any other text is a comment that's on record. Tildes are typed afresh, so what they sign isn't a
// copy, even if its author has saved the same words in that minute.
pub spec fn State.may_be_new(self, written: wikitext.Comment) -> Bool {
  written.has_tildes or @is_unseen(written.fingerprint)
}

pub fn State.is_copy(self, written: wikitext.Comment) -> Bool {
  claim result == not @may_be_new(written)

  not written.has_tildes and @wordings.count_under(written.fingerprint) > 0
}

pub State is saved_state.Stored {
  keeps_members = true

  fn rules(before: State, after: State, edit tx: Tx) {
    // A new table won't compile until it's listed here. Give it a rule, or write `name: _`.
    State {
      pages,
      comments,
      wordings,
      mentions,
      traces: _,
      sections: _,
      edits,
      usage: _,
      overlooked: _,
      overlooked_layouts: _,
      old_tildes: _,
      subscriptions,
      watches,
      mutes,
      cleared,
      is_upgraded: _,
    } = after

    in_order = pages.all_changes(before.pages, (_, earlier, later) => {
      later is some(page) and page.revision - 1 == (earlier?.revision else 0)
    })

    kept_in_order = tx.keeps_rule("each save of a page is its next revision", in_order)
    proved require kept_in_order

    unchanged = comments.all_old_rows(before.comments, _ => false)
      and wordings.all_old_rows(before.wordings, _ => false)
      and mentions.all_old_rows(before.mentions, _ => false)
    kept_unchanged = tx.keeps_rule("what was once saved is kept as it was", unchanged)
    proved require kept_unchanged

    user = Person { id: tx.user_id, name: tx.members.get(tx.user_id)?.name else "" }
    true_saver = comments.all_changes(before.comments, (id, earlier, later) => {
      (none, some(added)) = (earlier, later) else return true
      added.saver == user and wordings.get((added.fingerprint, id))?.saver == user
    })

    kept_true_saver = tx.keeps_rule("a comment records who really saved it", true_saver)
    proved require kept_true_saver

    // Words that a comment has had before are still their saver's, whatever lines are above them.
    true_words = wordings.all_changes(before.wordings, ((fingerprint, id), earlier, later) => {
      (none, some(added)) = (earlier, later) else return true
      if comments.get(id)?.fingerprint == fingerprint { return added.saver == user }
      added.saver == (saver_of(before.wordings, id, added.text) else user)
    })

    kept_true_words = tx.keeps_rule("a wording records who really saved its words", true_words)
    proved require kept_true_words

    on_record = pages.all_changes(before.pages, (_, _, later) => {
      page = later else return true
      page.comments.all(standing => wordings.has((standing.fingerprint, standing.id)))
    })

    kept_on_record = tx.keeps_rule("each text on a page is on record", on_record)
    proved require kept_on_record

    truly_new = comments.all_changes(before.comments, (_, earlier, later) => {
      (none, some(added)) = (earlier, later) else return true
      added.had_tildes or before.wordings.count_under(added.fingerprint) == 0
    })

    kept_truly_new =
      tx.keeps_rule("a text that was saved before is new only if tildes signed it", truly_new)
    proved require kept_truly_new

    true_log = edits.all_changes(before.edits, (_, earlier, later) => match (earlier, later) {
      (none, some(added)) => added.editor == user
      (some(was), some(now)) => was.kind is :removed
        and was.editor.id == tx.user_id
        and now == Edit { ..was, kind: :moved }
      (_, none) => false
    })

    kept_true_log =
      tx.keeps_rule("a logged edit is kept, though its editor may complete a move", true_log)
    proved require kept_true_log

    // Checking this at each save would mean comparing the page again, so it's only proved.
    if not tx.skips_proof {
      proved require every title: Text { edit_rule.is_kept(before, after, tx.user_id, title) }
    }

    only_own = are_changed_only_by(tx.user_id, before.subscriptions, subscriptions)
    kept_only_own = tx.keeps_rule("a member can change only their own subscriptions", only_own)
    proved require kept_only_own

    own_watches = are_changed_only_by(tx.user_id, before.watches, watches)
    kept_own_watches = tx.keeps_rule("a member can change only their own watches", own_watches)
    proved require kept_own_watches

    own_mutes = are_changed_only_by(tx.user_id, before.mutes, mutes)
    kept_own_mutes = tx.keeps_rule("a member can change only their own mutes", own_mutes)
    proved require kept_own_mutes

    own_inbox = cleared.all_changes(before.cleared, (member, _, later) => {
      member == tx.user_id and later?.owner == tx.user_id
    })

    kept_own_inbox = tx.keeps_rule("a member can clear only their own inbox", own_inbox)
    proved require kept_own_inbox

    tx.guard_rule(
      "a member has at most 5,000 subscriptions",
      subscriptions.count_under(tx.user_id) <= 5_000,
      message: "You have too many subscriptions. End some, and then clear your inbox.",
    )

    tx.guard_rule(
      "a member has at most 5,000 watches at once",
      watches.count_by(it => it.active, tx.user_id) <= 5_000,
      message: "You watch too many pages.",
    )

    tx.guard_rule(
      "a member has at most 5,000 mutes at once",
      mutes.count_by(it => it.active, tx.user_id) <= 5_000,
      message: "You have muted too many members.",
    )
  }
}
