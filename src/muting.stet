// The routes that start, stop and list a member's mutes.
import error
import json { Json }
import server/http { Request, Response, SignedIn }
import server/saved_state { Tx }
import server/verbs { Verbs }
import ./access
import ./mentions
import ./paging { Listed, Wanted }
import ./state { database, Person }

pub fn add_routes(edit router: http.Router<Text>) {
  router.read("GET /mutes", list)
  router.write("PUT /mutes/:name", mute)
  router.write("DELETE /mutes/:name", unmute)
}

data MuteView is Json { name: Text }

fn list(caller: SignedIn<Text>, request: Request, wanted: Wanted) -> Listed<MuteView> {
  database.read(request, state => {
    rows = state.mutes.all_with_key(it => it.active, caller.id)
    page = rows.page(wanted.from, wanted.limit, ((_, name), _) => some(MuteView { name }))
    Listed { items: page.items, next: page.next }
  })
}

fn mute(caller: SignedIn<Text>, request: Request, name: Str) -> Response {
  database.write(request, caller, (state, tx) => {
    (other, now) = (other_member(tx, name), tx.new_id())
    access.writer_for(tx).change(edit state.mutes, other.name, toggle => toggle.start(now))
    http.empty(204)
  })
}

fn unmute(caller: SignedIn<Text>, request: Request, name: Str) -> Response {
  database.write(request, caller, (state, tx) => {
    other = other_member(tx, name)
    latest = state.comments.all_with_key(it => it.writer, other.name).reversed().limit(1).keys()
    access.writer_for(tx)
      .change(edit state.mutes, other.name, toggle => toggle.stop(latest.first()))
    http.empty(204)
  })
}

fn other_member(tx: Tx, name: Str) -> Person {
  member =
    mentions.member_named(tx.members, name) else fail error.not_found("there's no such member")
  error.check(member.id != tx.user_id, "you can't mute yourself", code: "own_name")
  member
}
