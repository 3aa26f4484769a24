// The routes that start, stop and list a member's watches.
import json { Json }
import server/http { Request, Response, SignedIn, WithSlashes }
import server/verbs { Verbs }
import ./access
import ./pages
import ./paging { Listed, Wanted }
import ./state { database }

pub fn add_routes(edit router: http.Router<Text>) {
  router.read("GET /watches", list)
  router.write("PUT /watches/:title*", watch)
  router.write("DELETE /watches/:title*", unwatch)
}

data WatchView is Json { title: Text }

fn list(caller: SignedIn<Text>, request: Request, wanted: Wanted) -> Listed<WatchView> {
  database.read(request, state => {
    rows = state.watches.all_with_key(it => it.active, caller.id)
    page = rows.page(wanted.from, wanted.limit, ((_, title), _) => some(WatchView { title }))
    Listed { items: page.items, next: page.next }
  })
}

fn watch(caller: SignedIn<Text>, request: Request, title: WithSlashes) -> Response {
  pages.check_title(title.text)
  database.write(request, caller, (state, tx) => {
    now = tx.new_id()
    access.writer_for(tx).change(edit state.watches, title.text, toggle => toggle.start(now))
    http.empty(204)
  })
}

fn unwatch(caller: SignedIn<Text>, request: Request, title: WithSlashes) -> Response {
  pages.check_title(title.text)
  database.write(request, caller, (state, tx) => {
    latest = state.comments.all_with_key(it => it.opens_on, title.text).reversed().limit(1).keys()
    viewer = access.writer_for(tx)
    viewer.change(edit state.watches, title.text, toggle => toggle.stop(latest.first()))
    http.empty(204)
  })
}
