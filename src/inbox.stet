// A member's inbox, which has the comments that were added to sections while they subscribed.
import error
import format { Flat }
import json { Json }
import server/http { Request, Response, SignedIn }
import server/verbs { Verbs }
import ./access { Viewer }
import ./attribution { Quote }
import ./paging { Listed, Wanted }
import ./state { CommentId, database, SectionId, State }
import ./subscribing
import ./toggle { Span }

// One part of the list ends early once it has this much text.
const max_text_bytes = 4 << 20

pub fn add_routes(edit router: http.Router<Text>) {
  router.read("GET /inbox", list)
  router.write("POST /inbox/clear", clear)
}

// A comment as its author first saved it, whatever has been done to it since.
type Notice {
  id: CommentId,
  quote: Flat<Quote>,
  saved_at: Moment,
  reply_to: CommentId?,
  is_reply_to_you: Bool,
  first_page: Text,
  section: SectionId,
  heading: Text,
  now_on: List<Text>,
}
  // No forgery reaches an inbox.
  claim @quote.value.flag is not some(:forged)

Notice is Json { writes_null = true }

fn list(caller: SignedIn<Text>, request: Request, wanted: Wanted) -> Listed<Notice> {
  database.read(request, state => notices(state, access.viewer_for(caller), wanted))
}

fn notices(state: State, viewer: Viewer, wanted: Wanted) -> Listed<Notice> {
  claim every item in result.items { may_receive(state, viewer, item.id) }
  claim is_newest_first(result.items.map(item => item.id))

  before: Str? = if wanted.from.is_empty() { none } else { wanted.from }
  var items = List<Notice>(), text_bytes = 0
  for id in newest(state, viewer, before, wanted.limit + 1) {
    if items.size == wanted.limit or text_bytes >= max_text_bytes {
      next = items[items.size - 1].id
      return Listed { items, next }
    }

    found = notice(state, viewer, id)
    text_bytes += found.quote.value.text.size
    items.push(found)
  }

  Listed { items, next: none }
}

// Someone else saved this comment, under their own name.
spec fn may_receive(state: State, viewer: Viewer, id: Str) -> Bool {
  state.comments.row(id) is some(comment)
    and not comment.is_forged()
    and comment.saver.id != viewer.id()
}

// This also means that no comment is there twice.
spec fn is_newest_first(ids: [CommentId]) -> Bool {
  every at in 1..ids.size { ids[at - 1] > ids[at] }
}

// The newest `count` comments in the viewer's inbox that came before this one, newest first.
fn newest(state: State, viewer: Viewer, before: Str?, count: Size) -> List<CommentId> {
  claim every id in result { may_receive(state, viewer, id) }
  claim is_newest_first(result)

  var found = List<CommentId>()
  for row in state.subscriptions.all().under(viewer.id()).reversed() {
    invariant every id in found { may_receive(state, viewer, id) }
    invariant is_newest_first(found)

    for span in reverse viewer.open(row.value()).spans {
      invariant every id in found { may_receive(state, viewer, id) }
      invariant is_newest_first(found)

      // Once there are enough, only a newer comment can matter.
      after = if found.size == count { max(span.after, found[count - 1]) } else { span.after }
      more = newest_in(state, viewer, row.key().1, Span { ..span, after }, before, count)
      if more.is_empty() { continue }
      found += more
      found.sort()
      found.dedup()  // A comment in a subsection is also in the section around it.
      found.reverse()
      found.truncate(count)
    }
  }

  found
}

fn newest_in(
  state: State,
  viewer: Viewer,
  section: Str,
  span: Span,
  before: Str?,
  count: Size,
) -> List<CommentId> {
  claim every id in result { may_receive(state, viewer, id) }

  var rows = state.comments.all_with_key(it => it.announced_in, section).after(span.after)
  if span.through is some(last) { rows = rows.through(last) }
  if before is some(id) { rows = rows.before(id) }

  var found = List<CommentId>()
  for row in rows.reversed() {
    if found.size == count { break }
    if row.value().saver.id != viewer.id() { found.push(row.key()) }
  }

  found
}

fn notice(state: State, viewer: Viewer, id: Str) -> Notice {
  proved require may_receive(state, viewer, id)
  claim result.id == id

  // An answer to a forgery isn't a reply to the person whom it names.
  claim if result.is_reply_to_you {
    result.reply_to is some(parent_id)
      and state.comments.row(parent_id) is some(answered)
      and not answered.is_forged()
      and answered.saver.id == viewer.id()
  }

  comment = state.comment(id)
  parent = comment.reply_to.map(parent_id => state.comment(parent_id))
  Notice {
    id,
    quote: Flat(attribution.quote(comment, state.wording(comment.fingerprint, id))),
    saved_at: comment.saved_at,
    reply_to: comment.reply_to,
    is_reply_to_you: parent is some(answered)
      and not answered.is_forged()
      and answered.saver.id == viewer.id(),
    first_page: comment.page,
    section: comment.sections[0],
    heading: state.heading_of(comment.sections[0]),
    now_on: state.pages_with_comment(id),
  }
}

// It names a comment, so that one which arrives meanwhile isn't cleared unseen.
data Clear is Json { through: CommentId }

fn clear(caller: SignedIn<Text>, request: Request, form: Clear) -> Response {
  database.write(request, caller, (state, tx) => {
    if not state.comments.has(form.through) { fail error.not_found("there's no such comment") }
    viewer = access.writer_for(tx)
    for (_, section) in state.subscriptions.all().under(viewer.id()).keys() {
      subscribing.change(
        edit state,
        viewer,
        section,
        subscription => subscription.clear(form.through),
      )
    }

    http.empty(204)
  })
}
