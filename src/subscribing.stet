// The routes that start, stop and list a member's subscriptions.
import error
import json { Json }
import server/http { Request, Response, SignedIn }
import server/verbs { Verbs }
import ./access { Viewer }
import ./paging { Listed, Wanted }
import ./state { database, SectionId, State }
import ./toggle { Toggle }

pub fn add_routes(edit router: http.Router<Text>) {
  router.read("GET /subscriptions", list)
  router.write("PUT /subscriptions/:section", subscribe)
  router.write("DELETE /subscriptions/:section", unsubscribe)
}

data SubscriptionView is Json { section: SectionId, heading: Text, now_on: List<Text> }

fn list(caller: SignedIn<Text>, request: Request, wanted: Wanted) -> Listed<SubscriptionView> {
  database.read(request, state => {
    viewer = access.viewer_for(caller)
    rows = state.subscriptions.all().under(viewer.id())
    page = rows.page(wanted.from, wanted.limit, ((_, section), stored) => {
      if not viewer.open(stored).is_active() { return none }
      heading = state.heading_of(section)
      SubscriptionView { section, heading, now_on: state.pages_with_section(section) }
    })

    Listed { items: page.items, next: page.next }
  })
}

fn subscribe(caller: SignedIn<Text>, request: Request, section: Str) -> Response {
  database.write(request, caller, (state, tx) => {
    now = tx.new_id()
    change(edit state, access.writer_for(tx), section, subscription => subscription.start(now))
    http.empty(204)
  })
}

fn unsubscribe(caller: SignedIn<Text>, request: Request, section: Str) -> Response {
  database.write(request, caller, (state, tx) => {
    latest = state.comments.all_with_key(it => it.announced_in, section).reversed().limit(1).keys()
    change(
      edit state,
      access.writer_for(tx),
      section,
      subscription => subscription.stop(latest.first()),
    )
    http.empty(204)
  })
}

// Edits the viewer's subscription to a section.
pub fn change(edit state: State, viewer: Viewer, section: Str, make_edit: fn(edit Toggle)) {
  if not state.sections.has(section) { fail error.not_found("there's no such section") }
  viewer.change(edit state.subscriptions, section, make_edit)
}
