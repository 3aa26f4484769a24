// The administrators' two lists of what editors have done to other people's comments. Moves have
// their own, so that routine archiving doesn't bury the edits.
import json { Json }
import server/http { Request, Staff }
import server/verbs { Verbs }
import ./attribution { Quote }
import ./paging { Listed, Wanted }
import ./state { CommentId, database, Edit, EditKind, State }

pub fn add_routes(edit router: http.Router<Text>) {
  claim before http.Router.adds(_, route, _) { route.entry is :staff }

  router.read("GET /admin/edits", list_edits)
  router.read("GET /admin/moves", list_moves)
}

data EditView {
  id: Text,
  kind: EditKind,
  editor: Text,
  at: Moment,
  page: Text,
  revision: Int,
  comment: CommentId,
  before: Quote?,
  after: Quote?,
  now_on: List<Text>,
}

EditView is Json { writes_null = true }

fn list_edits(_: Staff<Text>, request: Request, wanted: Wanted) -> Listed<EditView> {
  database.read(request, state => newest(state, "edits", wanted))
}

fn list_moves(_: Staff<Text>, request: Request, wanted: Wanted) -> Listed<EditView> {
  database.read(request, state => newest(state, "moves", wanted))
}

fn newest(state: State, list: Str, wanted: Wanted) -> Listed<EditView> {
  rows = state.edits.all_with_key(it => it.list, list).reversed()
  page = rows.page(wanted.from, wanted.limit, (id, row) => some(view_of(state, id, row)))
  Listed { items: page.items, next: page.next }
}

fn view_of(state: State, id: Str, row: Edit) -> EditView {
  comment = state.comment(row.comment)
  EditView {
    id,
    kind: row.kind,
    editor: row.editor.name,
    at: row.at,
    page: row.page,
    revision: row.revision,
    comment: row.comment,
    before: row.before.map(text => attribution.quote(comment, state.wording(text, row.comment))),
    after: row.after.map(text => attribution.quote(comment, state.wording(text, row.comment))),
    now_on: state.pages_with_comment(row.comment),
  }
}
