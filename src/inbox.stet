// A member's inbox, which has the comments that were addressed to them, and those that were saved
// while they watched the page or subscribed to the section.
import error
import format { Flat }
import json { Json }
import server/http { Request, Response, SignedIn }
import server/private_rows { Private }
import server/verbs { Verbs }
import ./access { Viewer }
import ./attribution { Quote }
import ./paging { Listed, Wanted }
import ./reasons { Reason }
import ./state { CommentId, database, Mention, SectionId, State, Toggles }
import ./subscribing
import ./toggle { Span }

// One part of the list ends early once it has this much text.
const max_text_bytes = 4 << 20

pub fn add_routes(edit router: http.Router<Text>) {
  router.read("GET /inbox", list)
  router.write("POST /inbox/clear", clear)
}

// A comment as its author first saved it, whatever has been done to it since.
type Notice {
  id: CommentId,
  quote: Flat<Quote>,
  saved_at: Moment,
  reply_to: CommentId?,
  is_reply_to_you: Bool,
  why: List<Reason>,
  first_page: Text,
  section: SectionId,
  heading: Text,
  now_on: List<Text>,
}
  // No forgery reaches an inbox.
  claim @quote.value.flag is not some(:forged)

Notice is Json { writes_null = true }

fn list(caller: SignedIn<Text>, request: Request, wanted: Wanted) -> Listed<Notice> {
  database.read(request, state => notices(state, access.viewer_for(caller), wanted))
}

fn notices(state: State, viewer: Viewer, wanted: Wanted) -> Listed<Notice> {
  claim every item in result.items { may_receive(state, viewer, item.id) }
  claim is_newest_first(result.items.map(item => item.id))

  before: Str? = if wanted.from.is_empty() { none } else { wanted.from }
  var items = List<Notice>(), text_bytes = 0
  for id in newest(state, viewer, before, wanted.limit + 1) {
    if items.size == wanted.limit or text_bytes >= max_text_bytes {
      next = items[items.size - 1].id
      return Listed { items, next }
    }

    found = notice(state, viewer, id)
    text_bytes += found.quote.value.text.size
    items.push(found)
  }

  Listed { items, next: none }
}

// Someone else saved this comment, under their own name. If the viewer had them muted at the time,
// the viewer also subscribed to a section that it was saved in.
spec fn may_receive(state: State, viewer: Viewer, id: Str) -> Bool {
  state.comments.row(id) is some(comment)
    and not comment.is_forged()
    and comment.saver.id != viewer.id()
    and if viewer.had_on(state.mutes, comment.saver.name, id) {
      any section in comment.sections { viewer.had_on(state.subscriptions, section, id) }
    }
}

// If the source is a section, the viewer subscribed to it for all of the span.
spec fn is_within(state: State, viewer: Viewer, source: Source, span: Span) -> Bool {
  if source is :section(section) {
    every id: CommentId {
      if span.covers(id) { viewer.had_on(state.subscriptions, section, id) }
    }
  }
}

// This also means that no comment is there twice.
spec fn is_newest_first(ids: [CommentId]) -> Bool {
  every at in 1..ids.size { ids[at - 1] > ids[at] }
}

// The newest `count` comments in the viewer's inbox that came before this one, newest first.
fn newest(state: State, viewer: Viewer, before: Str?, count: Size) -> List<CommentId> {
  claim every id in result { may_receive(state, viewer, id) }
  claim is_newest_first(result)

  wanted = Stretch { after: cleared_through(state, viewer), before, count }
  var found = List<CommentId>()
  add_newest(edit found, state, viewer, :replies, [Span { after: "" }], wanted)

  var saves = state.mentions.all().under(viewer.id())
  if before is some(id) { saves = saves.before((viewer.id(), id)) }
  for row in saves.reversed() {
    mention = row.value()
    if mention.through <= wanted.floor(found) { break }
    span = Span { after: row.key().1, through: mention.through }
    add_newest(edit found, state, viewer, :mentions(mention), [span], wanted)
  }

  for row in state.subscriptions.all().under(viewer.id()).reversed() {
    invariant every id in found { may_receive(state, viewer, id) }

    spans = viewer.open(row.value()).spans
    add_newest(edit found, state, viewer, :section(row.key().1), spans, wanted)
  }

  for row in state.watches.all().under(viewer.id()) {
    spans = viewer.open(row.value()).spans
    add_newest(edit found, state, viewer, :page(row.key().1), spans, wanted)
  }

  found
}

fn cleared_through(state: State, viewer: Viewer) -> CommentId {
  state.cleared.get(viewer.id()).map(stored => viewer.open(stored)) else ""
}

// The newest `count` comments between two ids.
data Stretch { after: Text, before: Str?, count: Size }

// Once enough have been found, only a comment that's newer than the last of them can matter.
fn Stretch.floor(self, found: [CommentId]) -> Text {
  if found.size == @count { found[@count - 1] } else { @after }
}

// One of the ways into an inbox. A comment may come by several.
type Source = replies | mentions(Mention) | section(Str) | page(Str)

// Merges in what came from the source during these spans, and keeps only as many as are wanted.
fn add_newest(
  edit found: List<CommentId>,
  state: State,
  viewer: Viewer,
  source: Source,
  spans: [Span],
  wanted: Stretch,
) {
  proved require every span in spans { is_within(state, viewer, source, span) }
  proved require is_newest_first(found) and every id in found { may_receive(state, viewer, id) }
  claim is_newest_first(found) and every id in found { may_receive(state, viewer, id) }

  for span in reverse spans {
    invariant is_newest_first(found) and every id in found { may_receive(state, viewer, id) }

    after = max(span.after, wanted.floor(found))
    more = newest_in(state, viewer, source, Span { ..span, after }, wanted.before, wanted.count)
    if not more.is_empty() { merge(edit found, more, wanted.count) }
  }
}

fn merge(edit found: List<CommentId>, more: [CommentId], count: Size) {
  claim is_newest_first(found)
  claim every id in found { (old found).has(id) or more.has(id) }

  found.extend(more)
  found.sort()
  found.dedup()
  found.reverse()
  found.truncate(count)
}

fn newest_in(
  state: State,
  viewer: Viewer,
  source: Source,
  span: Span,
  before: Str?,
  count: Size,
) -> List<CommentId> {
  proved require is_within(state, viewer, source, span)
  claim every id in result { may_receive(state, viewer, id) }

  var rows = match source {
    :replies => state.comments.all_with_key(it => it.answers, viewer.id())
    :mentions(mention) => state.comments.all_with_key(it => it.writer, mention.writer)
    :section(id) => state.comments.all_with_key(it => it.announced_in, id)
    :page(title) => state.comments.all_with_key(it => it.opens_on, title)
  }

  rows = rows.after(span.after)
  if span.through is some(last) { rows = rows.through(last) }
  if before is some(id) { rows = rows.before(id) }

  var found = List<CommentId>()
  for row in rows.reversed() {
    if found.size == count { break }
    is_left_out = row.read(comment => {
      comment.saver.id == viewer.id()
        or (source is :mentions(mention) and not comment.audience.mentioned.has(mention.number))
        or (source is not :section(_) and reasons.is_muted(state, viewer, row.key(), comment))
    })

    if not is_left_out { found.push(row.key()) }
  }

  found
}

fn notice(state: State, viewer: Viewer, id: Str) -> Notice {
  proved require may_receive(state, viewer, id)
  claim result.id == id

  // A muted member's comment is put down to a subscription, and to nothing else.
  claim if viewer.had_on(state.mutes, state.comment(id).saver.name, id) {
    result.why == [:subscription]
  }

  // An answer to a forgery isn't a reply to the person whom it names.
  claim if result.is_reply_to_you {
    result.reply_to is some(parent_id)
      and state.comments.row(parent_id) is some(answered)
      and not answered.is_forged()
      and answered.saver.id == viewer.id()
  }

  comment = state.comment(id)
  parent = comment.reply_to.map(parent_id => state.comment(parent_id))
  Notice {
    id,
    quote: Flat(attribution.quote(comment, state.wording(comment.fingerprint, id))),
    saved_at: comment.saved_at,
    reply_to: comment.reply_to,
    is_reply_to_you: parent is some(answered)
      and not answered.is_forged()
      and answered.saver.id == viewer.id(),
    why: reasons.why(state, viewer, id, comment),
    first_page: comment.page,
    section: comment.sections[0],
    heading: state.heading_of(comment.sections[0]),
    now_on: state.pages_with_comment(id),
  }
}

// It names a comment, so that one which arrives meanwhile isn't cleared unseen.
data Clear is Json { through: CommentId }

fn clear(caller: SignedIn<Text>, request: Request, form: Clear) -> Response {
  database.write(request, caller, (state, tx) => {
    if not state.comments.has(form.through) { fail error.not_found("there's no such comment") }
    viewer = access.writer_for(tx)
    through = max(form.through, cleared_through(state, viewer))
    state.cleared.put(viewer.id(), Private(viewer.id(), through))
    for (_, section) in state.subscriptions.all().under(viewer.id()).keys() {
      subscribing.change(
        edit state,
        viewer,
        section,
        subscription => subscription.clear(form.through),
      )
    }

    forget_ended(edit state.watches, viewer, through)
    forget_ended(edit state.mutes, viewer, through)
    http.empty(204)
  })
}

// Drops the spans that no longer bear on the inbox. The rest are left unwritten, since `cleared`
// hides what came in them.
fn forget_ended(edit toggles: Toggles, viewer: Viewer, through: Str) {
  for ((_, target), stored) in toggles.all().under(viewer.id()).to_list() {
    if viewer.open(stored).spans.any(span => span.through is some(last) and last <= through) {
      viewer.change(edit toggles, target, toggle => toggle.clear(through))
    }
  }
}
