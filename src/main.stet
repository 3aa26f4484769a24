// A service that works out who replied to whom from successive saves of discussion pages.
//
// A save is parsed by wikitext.stet, and saving.stet then compares it with what's known. Each rule
// in NOTES.md is enforced here:
// 1. Only a new comment tells anyone: comment_matching.stet, overlooked.stet and `State.rules`. A
//    comment's `Audience` is fixed as it's first saved.
// 2. A subscription stays with its discussion: it names a section's id, which
//    section_matching.stet keeps, with arrivals.stet, copies.stet, cuts.stet and renamings.stet.
// 3. No words are put in anyone's mouth: signatures.stet, attribution.stet, forgeries.stet,
//    layouts.stet, old_tildes.stet, wordings.stet, `State.rules` and `CommentIndexes`.
// 4. Each new comment arrives once: inbox.stet merges the ways in, from rows that never change.
//    `State.may_be_new` lets what tildes sign be new, twins.stet tells identical comments apart,
//    and future_signatures.stet stops a forgery from lying in wait for one.
// 5. Edits to others' words are listed: edit_log.stet, edit_rule.stet, moves.stet and
//    `State.rules`.
// 6. No save is lost: `saving.save` checks its base revision in the change that stores it.
// 7. What decides an inbox is private: access.stet, the claim below and `State.rules`. A save never
//    looks at it.
// 8. Others' lines stay out of a new comment: `verdict` in ownership.stet, and line_savers.stet.
// 9. Others can't get a reply refused: allowance.stet, `pairing.counted` and
//    `likeness.profile_against`.
// 10. A mute holds: reasons.stet, and `may_receive` in inbox.stet.
// 11. Nothing else in a page changes: tildes.stet, and the claims in pages.stet.

import cores
import error
import json
import settings
import system
import server/auth
import server/config
import server/http
import server/members
import server/private_rows
import server/saved_state
import ./access
import ./accounts
import ./admin
import ./future_signatures
import ./inbox
import ./muting
import ./pages
import ./saving
import ./state { database }
import ./subscribing
import ./upgrade
import ./watching

// With the claims in access.stet, this means that a subscription, a watch or a mute can only be
// opened for its member.
claim never uses private_rows.read_as except [access.viewer_for, access.writer_for]

// Saving has one route, so that route's claims cover every save.
claim never uses saving.save except [pages.save]

fn add_routes(edit router: http.Router<Text>) {
  accounts.add_routes(edit router)
  pages.add_routes(edit router)
  subscribing.add_routes(edit router)
  watching.add_routes(edit router)
  muting.add_routes(edit router)
  inbox.add_routes(edit router)
  admin.add_routes(edit router)
  router.health("/healthz", () => true)
}

fn sign_in(request: http.SignInRequest) -> auth.SignIn<Text> {
  members.identify_caller(request, database.members())
}

fn errors(request: http.Request, failure: error.Error) -> http.Response {
  message = future_signatures.message_of(failure) else return http.coded_errors(request, failure)
  body = json.object().put("error", failure.client_code()).put("message", message).finish()
  http.json(failure.status, body)
}

fn main() {
  system.private_file_modes()  // so that this machine's other users can't read what it saves
  host = settings.host("HOST") else "127.0.0.1"
  port = settings.port("PORT") else 8080
  http_config = http.Config { max_body: 65_536, staff_role: 1 }

  // Check the settings first, since opening the data may upgrade it, and that can't be undone.
  http_config.validate(host)
  with saved_state.Store = database.open() {
    members.add_admin_from_env("ADMIN_NAME", "ADMIN_PASSWORD", database)
    upgrade.run()
    cores.each(config.core_count(port), _ => {
      http.serve(host, port, http_config, sign_in, errors, add_routes, store: database.upkeep())
    })
  }
}
