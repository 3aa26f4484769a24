// These tests run the real server on a simulated network, disk and clock.
import json
import tasks
import server/access_test { Customer }
import server/request_search
import server/rules
import server/scenarios { Reply, TestClient, anonymous, as_user, kill, start }
import server/two_worlds
import ./samples { answer, question, signed, tea, today }
import ./saving
import ./signatures
import ./state { Page, Person }
import ./wikitext

fn with_server(scenario: fn()) {
  scenarios.run(main, settings: ["ADMIN_NAME=Root", "ADMIN_PASSWORD=a long password"], scenario)
}

fn credentials(name: Str) -> Text {
  json.object().put("name", name).put("password", "a long password").finish()
}

fn sign_up(name: Str) -> TestClient {
  as_user(name).with_login(anonymous().post("/join", credentials(name)))
}

fn log_in(name: Str) -> TestClient {
  as_user(name).with_login(anonymous().post("/login", credentials(name)))
}

fn save(editor: TestClient, title: Str, base_revision: Int, text: Str) -> Reply {
  body = json.object().put("base_revision", base_revision).put("text", text).finish()
  editor.put("/pages/{title}", body)
}

// Saves these lines over the page's latest revision.
fn edit_page(editor: TestClient, title: Str, lines: [Text]) -> Reply {
  page = editor.get("/pages/{title}")
  base_revision = if page.status() == 404 { 0 } else { page.int_at("revision") }
  saved = save(editor, title, base_revision, lines.join("\n"))
  expect saved.status() == 200
  saved
}

// What a member's tildes become, this many minutes after the server starts.
fn filled(name: Str, minute: Int = 0) -> Text {
  signed("[[User:{name}|{name}]] ([[User talk:{name}|talk]])", today + minute)
}

data Cast { ann: TestClient, bo: TestClient, cy: TestClient, di: TestClient, mal: TestClient }

// Five members have joined, and Ann has asked about milk on the page "P". Nobody subscribes,
// watches or mutes.
fn ann_has_asked() -> Cast {
  (ann, bo, cy) = (sign_up("Ann"), sign_up("Bo"), sign_up("Cy"))
  _ = edit_page(ann, "P", ["== Milk ==", "First or last? ~~~~"])
  Cast { ann, bo, cy, di: sign_up("Di"), mal: sign_up("Mal") }
}

// That page's lines, as they're stored.
const opening: List<Text> = ["== Milk ==", "First or last? {filled("Ann")}"]
const bos_reply = ":Last. {signed("Bo", 5)}"

// For each item of a list in the reply, these fields with spaces between them.
fn fields(reply: Reply, list: Str, names: [Str]) -> List<Text> {
  List.filled_by(reply.int_at("{list}.size"), at => {
    names.map(name => reply.json_at("{list}.{at}.{name}").replace("\"", "")).join(" ")
  })
}

test "a member saves a page, anyone reads it, and it survives a crash" with scenarios {
  with_server(() => {
    title = "Talk:Tea%2FArchive%201"
    expect anonymous().get("/pages/{title}").status() == 404
    expect save(anonymous(), title, 0, "Hello").status() == 401
    expect save(sign_up("Ann"), title, 0, "Hello").int_at("revision") == 1

    kill()
    start([])
    page = anonymous().get("/pages/{title}")
    expect page.text_at("title") == "Talk:Tea/Archive 1" and page.text_at("text") == "Hello"
  })
}

test "nobody joins under a name that can't sign, or that signs as someone else" with scenarios {
  with_server(() => {
    _ = sign_up("Ann")
    expect anonymous().post("/join", credentials("ANN")).status() == 409
    expect anonymous().post("/join", credentials("Not Ann")).status() == 400
  })
}

test "a word could be a member's name just when someone can join under it" with scenarios {
  with_server(() => {
    words =
      "a#b &a;b </b> &nbsp; · ''' ) . .. ... a/b a\\b a]] -a key:a a\u{200b} a\u{a0}b ❤\u{fe0f} राम"
    for word in words.words().map(word => copy word) + ["", "é".repeat(32), "a".repeat(65)] {
      has_joined = anonymous().post("/join", credentials(word)).status() == 200
      expect signatures.could_be_member(word) == has_joined
    }
  })
}

test "a bad title or base revision is refused" with scenarios {
  with_server(() => {
    ann = sign_up("Ann")
    for title in ["%20Tea", "t".repeat(256), "a%E2%80%AEb"] {
      expect save(ann, title, 0, "").status() == 400
    }

    expect save(ann, "Tea", -1, "").status() == 400
    expect save(ann, "Tea", 1, "").status() == 409
  })
}

test "of two saves from the same revision, one wins and the other is told" with scenarios {
  with_server(() => {
    editors = [sign_up("Ann"), sign_up("Bo")]
    statuses = simulate(only: [], () => {
      tasks.map_index(2, i => save(editors[i], "Tea", 0, editors[i].name).status())
    })

    expect statuses.sorted() == [200, 409]
    winner = editors[if statuses[0] == 200 { 0 } else { 1 }]
    expect anonymous().get("/pages/Tea").text_at("text") == winner.name
  })
}

test "a page shows who replied to whom, and flags words that aren't their signer's" with scenarios {
  with_server(() => {
    Cast { bo, mal, .. } = ann_has_asked()
    asked = anonymous().get("/pages/P").json_at("sections.0.comments.0.id")
    _ = edit_page(bo, "P", opening + [bos_reply])
    forgery = "::I resign. {signed("Ann", 2)}"
    saved =
      edit_page(mal, "P", [opening[0], opening[1].replace("last", "never"), bos_reply, forgery])
    expect saved.int_at("new_comments.size") == 0 and saved.int_at("forged_comments.size") == 1

    page = anonymous().get("/pages/P")
    expect fields(page, "sections.0.comments", ["author", "flag", "signed_as", "saved_by"])
      == ["null altered Ann Mal", "Bo null Bo Bo", "null forged Ann Mal"]
    expect page.json_at("sections.0.comments.1.reply_to") == asked

    // Ann's own words are hers again, whoever puts them back. Moving Bo's doesn't change what he
    // was answering.
    _ = edit_page(mal, "P", opening + [forgery[2..], bos_reply])
    moved = anonymous().get("/pages/P")
    expect moved.text_at("sections.0.comments.0.author") == "Ann"
    expect moved.json_at("sections.0.comments.2.reply_to") == asked
    expect moved.json_at("sections.0.comments.2.parent") == saved.json_at("forged_comments.0")
  })
}

// The id of the page's first section.
fn section_of(title: Str) -> Text { anonymous().get("/pages/{title}").text_at("sections.0.id") }

fn subscribe(member: TestClient, section: Str) {
  expect member.put("/subscriptions/{section}", "").status() == 204
}

test "a subscription follows its section's heading and page, until it's ended" with scenarios {
  with_server(() => {
    Cast { ann, bo, .. } = ann_has_asked()
    expect ann.put("/subscriptions/nothing", "").status() == 404
    section = section_of("P")
    for _ in 0..2 { subscribe(ann, section) }

    _ = edit_page(bo, "P", [])
    _ = edit_page(bo, "Archive", ["== Pouring ==", opening[1]])
    expect fields(ann.get("/subscriptions"), "items", ["heading", "now_on"])
      == ["Pouring [Archive]"]
    expect bo.get("/subscriptions").int_at("items.size") == 0

    for _ in 0..2 {
      expect ann.delete("/subscriptions/{section}").status() == 204
    }

    expect ann.get("/subscriptions").int_at("items.size") == 0
  })
}

// The first word of each comment in the member's inbox.
fn inbox_of(member: TestClient, query: Str = "") -> List<Text> {
  fields(member.get("/inbox{query}"), "items", ["text"]).map(text => copy text.cut(' ').0)
}

test "a subscriber gets each real reply once, through renaming, archiving and restoring"
    with scenarios {
  with_server(() => {
    Cast { ann, bo, mal, .. } = ann_has_asked()
    subscribe(ann, section_of("P"))
    var lines: List<Text> = ["== Pouring ==", opening[1], answer]
    _ = edit_page(bo, "P", lines)
    _ = edit_page(mal, "P", lines + [":Forged {signed("Bo", 2)}"])
    _ = edit_page(bo, "Archive", lines)
    _ = edit_page(bo, "P", [])
    _ = edit_page(bo, "Archive", [])
    lines[2] = answer.replace("Only", "Never")
    _ = edit_page(mal, "P", lines + ["::Quite {signed("Mal", 3)}"])
    _ = edit_page(ann, "P", lines + ["::Thanks {signed("Ann", 4)}"])

    expect inbox_of(ann) == ["Quite", "Only"] and inbox_of(bo) == ["Thanks", "Quite"]
    expect fields(ann.get("/inbox"), "items", ["author", "is_reply_to_you", "heading", "now_on"])
      == ["Mal false Pouring []", "Bo true Pouring [P]"]
  })
}

test "an answer to a forgery isn't a reply to the person it names" with scenarios {
  with_server(() => {
    Cast { ann, bo, .. } = ann_has_asked()
    subscribe(ann, section_of("P"))
    _ = append(bo, "P", ["I resign. {signed("Ann", 1)}", bos_reply])
    expect fields(ann.get("/inbox"), "items", ["author", "is_reply_to_you"]) == ["Bo false"]
  })
}

test "an inbox has what came while its owner subscribed, until it's cleared" with scenarios {
  with_server(() => {
    Cast { ann, bo, .. } = ann_has_asked()
    section = section_of("P")
    subscribe(ann, section)
    var lines = opening + ["=== Part ==="]
    for minute, word in ["a", "b", "missed", "c", "d"] {
      lines.push("{word} {signed("Bo", minute)}")
      saved = edit_page(bo, "P", lines)
      if word == "b" { _ = ann.delete("/subscriptions/{section}") }
      if word == "missed" { subscribe(ann, section) }
      if word == "c" { subscribe(ann, ann.get("/pages/P").text_at("sections.1.id")) }

      expect saved.int_at("new_comments.size") == 1
    }

    expect inbox_of(ann) == ["d", "c", "b", "a"] and inbox_of(ann, "?limit=3") == ["d", "c", "b"]
    next = ann.get("/inbox?limit=3").text_at("next")
    expect inbox_of(ann, "?from={next}") == ["a"]
    expect inbox_of(ann, "?from={ann.get("/inbox?limit=2").text_at("next")}") == ["b", "a"]
    expect ann.get("/inbox?limit=4").json_at("next") == "null"

    expect ann.post("/inbox/clear", `{"through":"z"}`).status() == 404
    expect ann.post("/inbox/clear", json.object().put("through", next).finish()).status() == 204
    expect inbox_of(ann) == ["d", "c"]
  })
}

test "whatever fails, an acknowledged reply is announced, and a retry isn't announced again"
    with scenarios {
  with_server(() => {
    Cast { ann, bo, cy, .. } = ann_has_asked()
    subscribe(ann, section_of("P"))
    editors = [bo, cy]
    replies = editors[..].map(editor => "\n:{editor.name} agrees. {signed(editor.name, 1)}")
    saves = simulate(() => {
      tasks.map_index(2, i => save(editors[i], "P", 1, asked_and([]) + replies[i]))
    })

    for i, editor in editors {
      if saves[i].end is :status(200) { expect inbox_of(ann).has(editor.name) }
    }

    for i, editor in editors {
      text = editor.get("/pages/P").text_at("text")
      _ = edit_page(editor, "P", [text.replace(replies[i], "") + replies[i]])
    }

    expect inbox_of(ann).sorted() == ["Bo", "Cy"]
  })
}

test "only administrators see the edits to other people's words" with scenarios {
  with_server(() => {
    (Cast { ann, mal, .. }, root) = (ann_has_asked(), log_in("Root"))
    subscribe(ann, section_of("P"))
    altered = opening[1].replace("last", "never")
    _ = edit_page(mal, "P", [opening[0], altered, bos_reply])
    _ = edit_page(mal, "P", [])
    _ = edit_page(mal, "Archive", [opening[0], altered])

    edits = root.get("/admin/edits")
    expect fields(edits, "items", ["editor", "kind", "page", "revision", "now_on"])
      == ["Mal removed P 3 []", "Mal forged P 2 []", "Mal reworded P 2 [Archive]"]
    expect edits.text_at("items.2.before.text") == opening[1]
    expect edits.text_at("items.2.after.text") == altered
    next = root.get("/admin/edits?limit=2").text_at("next")
    expect fields(root.get("/admin/edits?from={next}"), "items", ["kind"]) == ["reworded"]
    expect fields(root.get("/admin/moves"), "items", ["kind"]) == ["pasted", "moved"]

    for path in ["/admin/edits", "/admin/moves"] {
      expect ann.get(path).status() == 403 and anonymous().get(path).status() == 401
    }
  })
}

// How many of a save's comments are new, and how many are forged.
fn counts(saved: Reply) -> (Int, Int) {
  (saved.int_at("new_comments.size"), saved.int_at("forged_comments.size"))
}

fn logged_edits() -> List<Text> {
  fields(log_in("Root").get("/admin/edits"), "items", ["kind", "editor"])
}

test "a reply with a decorated signature reaches the subscriber as its signer's" with scenarios {
  line = each(
    ":Last. [[User:Bo|Bo]] ([[User talk:Bo|talk]] · [[Special:Contributions/Bo|contribs]])",
    ":Last. <b>[[User:Bo|Bo]]</b>&nbsp;<sup>[[User talk:Bo|talk]]</sup>",
    ":Last. '''[[User:Bo|Bo]]'''",
    `:Last. <span style="color: red">[[user:Bo|B]]</span> [[User_talk:Bo|talk]]`,
    ":As [[User:Ann|Ann]] says. [[User talk:Bo|Bo]]",
    ":Thanks, <b>[[User:Ann|Ann]]</b> Bo",
  )
  with_server(() => {
    Cast { ann, bo, .. } = ann_has_asked()
    subscribe(ann, section_of("P"))
    saved = append(bo, "P", [signed(line, 5)])
    expect counts(saved) == (1, 0) and logged_edits() == []
    expect fields(ann.get("/inbox"), "items", ["author", "signed_as", "flag", "is_reply_to_you"])
      == ["Bo Bo null true"]
  })
}

test "a signature whose links don't name its saver is forged" with scenarios {
  (editor, line, signed_as) = each(
    ("Mal", ":Last. <b>[[User:Bo|Bo]]</b> <sup>[[User talk:Mal|talk]]</sup>", "Bo"),
    ("Bo", ":Last. [[Milk|see here]]", "here]]"),
  )
  with_server(() => {
    Cast { ann, .. } = ann_has_asked()
    subscribe(ann, section_of("P"))
    saved = append(log_in(editor), "P", [signed(line, 5)])
    expect counts(saved) == (0, 1) and inbox_of(ann) == []
    page = ann.get("/pages/P")
    expect fields(page, "sections.0.comments", ["author", "flag", "signed_as", "saved_by"])[1]
      == "null forged {signed_as} {editor}"
    expect logged_edits() == ["forged {editor}"]
  })
}

test "a reply with a decorated signature isn't new when it's corrected or archived" with scenarios {
  with_server(() => {
    line = ":Last, so that it doesn't scald. '''[[User:Bo|Bo]]'''"
    Cast { ann, bo, cy, .. } = ann_has_asked()
    subscribe(ann, section_of("P"))
    _ = append(bo, "P", [signed(line, 5)])
    corrected = opening + [signed(line.replace("scald", "burn"), 5)]
    expect counts(edit_page(cy, "P", corrected)) == (0, 0)
    for title in each(["P", "Archive"], ["Archive", "P"]) {
      expect counts(edit_page(cy, title, if title == "P" { [] } else { corrected })) == (0, 0)
    }

    expect inbox_of(ann) == ["Last,"] and logged_edits() == ["reworded Cy"]
  })
}

const dashed = ":I resign. {signed("[[User:Bo|Bo]] --", 5)}"

// Starts the server on a page from the release that didn't see that line's signature.
fn main_on_old_data() -> u8 {
  save_old_page() catch e { panic("the old page wasn't saved: {e}") }
  main()
}

fn save_old_page() {
  with saved_state.Store = database.open() {
    database.change(rules.no_caller(), (state, tx) => {
      if state.pages.has("Talk") { return }
      (text, saver) = ("{tea}\n{dashed}", Person { id: tx.user_id, name: "Mal" })
      outline = wikitext.parse_except(text, _ => true)
      draft = saving.Draft { title: "Talk", base_revision: 0, text, outline }
      _ = saving.save(edit state, edit tx, saver, draft)
    })
  }
}

test "a line that was saved as unsigned doesn't become the next editor's" with scenarios {
  scenarios.run(main_on_old_data, () => {
    editor = sign_up(each("Bo", "Cy"))
    expect counts(edit_page(editor, "Talk", [tea, dashed])) == (0, 0)
    _ = edit_page(editor, "Talk", [])
    kill()
    start([])
    expect counts(edit_page(editor, "Archive", [tea, dashed])) == (0, 0)
  })
}

test "nobody else can tell that Ann subscribes" with scenarios {
  two_worlds.run(with_server, worlds => {
    (ann, bo) = (set_up_customer("ann").people[0], set_up_customer("bo").people[0])
    section = section_of("Talk:bo")
    _ = worlds.secretly(
      owner: ann,
      outsiders: [bo, anonymous()],
      () => ann.put("/subscriptions/{section}", ""),
    )
  })
}

test "nor can an administrator, or anyone tell that she stops or clears her inbox" with scenarios {
  set_time_limit(120s)
  secret = each("start", "stop", "clear")
  two_worlds.run(with_server, worlds => {
    (ann, bo) = (set_up_customer("ann").people[0], set_up_customer("bo").people[0])
    (anns, bos) = (section_of("Talk:ann"), section_of("Talk:bo"))
    clear = json.object().put("through", ann.get("/inbox").text_at("items.0.id")).finish()
    _ = worlds.secretly(owner: ann, outsiders: [bo, log_in("Root")], () => match secret {
      "start" => ann.put("/subscriptions/{bos}", "")
      "stop" => ann.delete("/subscriptions/{anns}")
      else => ann.post("/inbox/clear", clear)
    })
  })
}

fn set_up_customer(name: Str) -> Customer {
  (owner, spare) = (sign_up(name), log_in(name))
  (title, friend) = ("Talk:{name}", "friend.of.{name}")
  asked: List<Text> = [tea, "Is it ready? {signed(name)}"]
  _ = edit_page(owner, title, asked)
  subscribe(owner, section_of(title))
  turn_on(owner, "/watches/{title}")
  _ = edit_page(sign_up(friend), title, asked + [":Yes, {name}. {signed(friend)}"])
  turn_on(owner, "/mutes/{friend}")
  Customer {
    people: [owner],
    staff: [log_in("Root")],
    staff_only: ["/admin/*"],
    leavers: [(spare, spare.new_request("POST", "/logout", ""))],
  }
}

test "each route keeps members apart, except that pages, sections and names are everyone's"
    with scenarios {
  set_time_limit(5m)
  access_test.run(with_server, set_up_customer, [
    :shared("/pages/*"),
    :shared_input("PUT /subscriptions/:section", "section"),
    :shared_input("DELETE /subscriptions/:section", "section"),
    :shared_input("POST /inbox/clear", "through"),
    :shared_input("PUT /mutes/:name", "name"),
    :shared_input("DELETE /mutes/:name", "name"),
  ])
}

test "no sequence of requests breaks a rule" (seed: request_search.Seed) with scenarios {
  request_search.run(with_server, seed, set_up_customer)
}

test "copies of a comment that was saved with much spacing can't make a page unreadable"
    with scenarios {
  with_server(() => {
    Cast { ann, mal, .. } = ann_has_asked()
    _ = edit_page(mal, "Sandbox", ["a{" ".repeat(2_000_000)}b {signed("Mal")}"])
    copies = "\na b {signed("Mal")}".repeat(200)
    expect save(mal, "P", 1, asked_and([]) + copies).status() == 422
    expect ann.get("/pages/P").status() == 200
  })
}

fn followed_by(member: TestClient) -> List<Text> {
  fields(member.get("/subscriptions"), "items", ["heading", "now_on"])
}

test "a copy that loses the comments it came with doesn't take their subscribers" with scenarios {
  with_server(() => {
    Cast { ann, bo, cy, mal, .. } = ann_has_asked()
    subscribe(cy, section_of("P"))
    note = ":Remember this. {signed("Mal", 3)}"
    _ = edit_page(mal, "Sandbox", opening + [note])
    _ = edit_page(mal, "Sandbox", ["== Notes ==", note])
    expect section_of("Sandbox") != section_of("P") and followed_by(cy) == ["Milk [P]"]
    _ = edit_page(mal, "Sandbox", ["== Notes ==", note, ":Buy eggs. {signed("Mal", 4)}"])

    for title in each(["P", "Archive"], ["Archive", "P"]) {
      _ = edit_page(ann, title, if title == "P" { [] } else { opening })
    }

    _ = edit_page(bo, "Archive", opening + [bos_reply])
    expect inbox_of(cy) == ["Last.", "Remember"] and followed_by(cy) == ["Milk [Archive]"]
  })
}

test "a subscription doesn't keep the heading of a copy that has gone" with scenarios {
  with_server(() => {
    Cast { cy, mal, .. } = ann_has_asked()
    subscribe(cy, section_of("P"))
    _ = edit_page(mal, "Sandbox", ["== Notes ==", opening[1]])
    _ = edit_page(mal, "Sandbox", [])
    expect followed_by(cy) == ["Milk [P]"]
  })
}

test "what's planted under a signature doesn't get its signer's replies refused" with scenarios {
  set_time_limit(120s)
  with_server(() => {
    Cast { bo, cy, mal, .. } = ann_has_asked()
    subscribe(cy, section_of("P"))
    _ = edit_page(mal, "Sandbox", List.filled_by(4_000, at => "No.{at} {signed("Bo", 5)}"))
    replies = List.filled_by(70, at => ":Done, {at}. {signed("Bo", 5)}")
    expect counts(edit_page(bo, "P", opening + replies)) == (70, 0)
    expect inbox_of(cy, "?limit=200").size == 70
  })
}

test "another's signature can't be given a time that's still to come" with scenarios {
  with_server(() => {
    Cast { ann, bo, cy, mal, .. } = ann_has_asked()
    subscribe(cy, section_of("P"))
    refused = save(mal, "Sandbox", 0, "Support. {signed("Bo", today + 60)}")
    expect refused.status() == 422 and mal.get("/pages/Sandbox").status() == 404
    expect refused.text_at("message").contains(signed("Bo", today + 60))
    expect refused.text_at("error") == "future_signature"
    expect save(mal, "P", 1, "== Milk ==\nFirst or last? {signed("Ann", today + 60)}").status()
      == 422
    expect counts(edit_page(mal, "Sandbox", ["Support. {signed("Bo", today + 2)}"])) == (0, 1)

    lines = opening + [":Support. {signed("Bo", today + 60)}"]
    expect counts(edit_page(bo, "P", lines)) == (1, 0)
    _ = edit_page(ann, "P", [])
    expect counts(edit_page(ann, "Archive", lines)) == (0, 0) and inbox_of(cy) == ["Support."]
  })
}

test "a section that's renamed as its only comment is signed again keeps its subscribers"
    with scenarios {
  with_server(() => {
    Cast { ann, bo, cy, .. } = ann_has_asked()
    subscribe(cy, section_of("P"))
    renamed: List<Text> = ["== Pouring ==", "First or last? {signed("Ann", 2)}"]
    expect counts(edit_page(ann, "P", renamed)) == (0, 0) and followed_by(cy) == ["Pouring [P]"]
    _ = edit_page(bo, "P", renamed + [bos_reply])
    expect inbox_of(cy) == ["Last."]
  })
}

test "but unlike words under the new heading are a new section" with scenarios {
  with_server(() => {
    Cast { ann, cy, .. } = ann_has_asked()
    subscribe(cy, section_of("P"))
    saved = edit_page(ann, "P", ["== Sugar ==", "One lump or two? {signed("Ann", 2)}"])
    expect counts(saved) == (1, 0) and followed_by(cy) == ["Milk []"]
  })
}

// How the page shows its last comment.
fn last_shown(names: [Str]) -> Text {
  fields(anonymous().get("/pages/P"), "sections.0.comments", names).last() else "none"
}

test "joining an unsigned line onto a signed one alters it, until it's put back" with scenarios {
  with_server(() => {
    Cast { bo, cy, mal, .. } = ann_has_asked()
    subscribe(cy, section_of("P"))
    _ = edit_page(mal, "P", opening + [":I am a fool."])
    _ = edit_page(bo, "P", opening + [":I am a fool.", bos_reply])
    _ = edit_page(mal, "P", opening + [":I am a fool. {bos_reply[1..]}"])
    expect last_shown(["flag", "author", "saved_by"]) == "altered null Mal"
    expect fields(log_in("Root").get("/admin/edits"), "items", ["kind", "editor", "before.text"])
      == ["reworded Mal {bos_reply[1..]}"]

    _ = edit_page(mal, "P", opening + [":I am a fool.", bos_reply])
    expect last_shown(["flag", "author"]) == "null Bo" and inbox_of(cy) == ["Last."]
  })
}

test "breaking one's own line so that it ends in another's link forges it" with scenarios {
  with_server(() => {
    Cast { cy, mal, .. } = ann_has_asked()
    subscribe(cy, section_of("P"))
    (own, link) = (":I am a fool. [[User:Mal]]", signed("[[User talk:Bo|Bo]]", 5))
    expect counts(edit_page(mal, "P", opening + ["{own} {link}"])) == (1, 0)
    _ = edit_page(mal, "P", opening + [own, ":{link}"])
    expect last_shown(["signed_as", "flag", "author"]) == "Bo forged null"
    expect logged_edits() == ["forged Mal"] and inbox_of(cy) == ["I"]
  })
}

test "a removal isn't a move because another page has the comment in unlike words" with scenarios {
  with_server(() => {
    Cast { bo, mal, .. } = ann_has_asked()
    rewritten = "First, as the source that Mal gave is false. {signed("Bo", 5)}"
    _ = edit_page(bo, "P", opening + [bos_reply])
    _ = edit_page(mal, "Sandbox", [bos_reply])
    _ = edit_page(bo, "P", opening + [":{rewritten}"])
    _ = edit_page(mal, "P", opening)
    expect fields(log_in("Root").get("/admin/edits"), "items", ["kind", "editor", "before.text"])
      == ["removed Mal {rewritten}"]
  })
}

test "a signature that ends in an ornament or links to an anchor is its signer's" with scenarios {
  signature = each(
    "[[User:Bo]] ★",
    "( [[User:Bo|Bo]] )",
    "[[User:Bo|Bo]] &nbsp;",
    "[[User talk:Bo#top|talk]]",
  )
  by_bo = each(true, false)
  with_server(() => {
    Cast { bo, cy, mal, .. } = ann_has_asked()
    subscribe(cy, section_of("P"))
    _ = edit_page(if by_bo { bo } else { mal }, "P", opening + [":Last. {signed(signature, 5)}"])
    expect last_shown(["signed_as", "flag"]) == if by_bo { "Bo null" } else { "Bo forged" }
    expect inbox_of(cy).size == if by_bo { 1 } else { 0 }
  })
}

test "a name needs a letter or a digit outside any entity, and has no #" with scenarios {
  with_server(() => {
    for name in ["★", "&nbsp;", "Bo#top"] {
      refused = anonymous().post("/join", credentials(name))
      expect refused.status() == 400 and refused.text_at("error") == "bad_name"
    }

    for name in ["José", "田中", "Bo★", "7"] {
      expect anonymous().post("/join", credentials(name)).status() == 200
    }
  })
}

// An administrator's name doesn't go through sign-up, so it stands in for an earlier member's.
test "a member whose name is now refused can still log in, and sign with it" with scenarios {
  name = each("★", "Bo#top")
  scenarios.run(main, settings: ["ADMIN_NAME={name}", "ADMIN_PASSWORD=a long password"], () => {
    expect counts(edit_page(log_in(name), "P", ["Hello. {signed(name, 0)}"])) == (1, 0)
  })
}

// Adds these lines at the end of the page.
fn append(editor: TestClient, title: Str, lines: [Text]) -> Reply {
  edit_page(editor, title, [editor.get("/pages/{title}").text_at("text")] + lines)
}

// The first word of each comment in the member's inbox, and why it's there.
fn told(member: TestClient, query: Str = "") -> List<Text> {
  reasons = fields(member.get("/inbox{query}"), "items", ["why"])
  words = inbox_of(member, query)
  List.filled_by(words.size, at => "{words[at]} {reasons[at]}")
}

fn clear_through(member: TestClient, id: Str) {
  expect member.post("/inbox/clear", json.object().put("through", id).finish()).status() == 204
}

test "a reply reaches the member whom it answers, once" with scenarios {
  with_server(() => {
    Cast { ann, bo, cy, di, .. } = ann_has_asked()
    _ = append(bo, "P", [bos_reply])
    _ = append(cy, "P", ["::Why? {signed("Cy", 6)}"])
    _ = append(bo, "P", [":::It scalds. {signed("Bo", 7)}"])
    _ = append(bo, "P", ["::::Or so I hear. {signed("Bo", 8)}"])
    expected = [["Last. [reply]"], ["Why? [reply]"], ["It [reply]"], []]
    expect [told(ann), told(bo), told(cy), told(di)] == expected

    renamed: List<Text> = [di.get("/pages/P").text_at("text").replace("Milk", "Pouring")]
    _ = edit_page(di, "P", renamed)
    for (from, to) in [("P", "Archive"), ("Archive", "P")] {
      _ = edit_page(di, from, [])
      _ = edit_page(di, to, renamed)
    }

    expect [told(ann), told(bo), told(cy), told(di)] == expected
  })
}

test "a forged reply reaches nobody, and nor does an answer to it" with scenarios {
  with_server(() => {
    Cast { ann, bo, cy, mal, .. } = ann_has_asked()
    _ = append(mal, "P", [bos_reply])
    _ = append(cy, "P", ["::Why? {signed("Cy", 6)}"])
    expect [ann, bo, cy, mal].all(member => told(member) == [])
  })
}

test "a reply keeps its reasons whatever is subscribed to later, and stays cleared" with scenarios {
  with_server(() => {
    Cast { ann, bo, .. } = ann_has_asked()
    first = append(bo, "P", [bos_reply]).text_at("new_comments.0")
    subscribe(ann, section_of("P"))
    second = append(bo, "P", [":Always. {signed("Bo", 6)}"]).text_at("new_comments.0")
    _ = ann.delete("/subscriptions/{section_of("P")}")
    _ = append(bo, "P", [":Truly. {signed("Bo", 7)}"])
    expect told(ann) == ["Truly. [reply]", "Always. [reply,subscription]", "Last. [reply]"]

    for id in [second, first] { clear_through(ann, id) }
    expect told(ann) == ["Truly. [reply]"]
  })
}

// What a save's answer says of its mentions.
fn named_in(saved: Reply) -> Text {
  parts = ["mentioned", "unknown_names", "too_many_mentions"]
  parts[..].map(name => saved.json_at(name).replace("\"", "")).join(" ")
}

const names_nobody = "[] [] false"

test "a mention reaches those who are members as it's first saved" with scenarios {
  with_server(() => {
    Cast { ann, bo, cy, di, .. } = ann_has_asked()
    subscribe(ann, section_of("P"))
    line = `:{{Ping| cy |Zed|ann|label=Di}} See [[User:Cy#top|Cy]]. ` + signed("[[User:Bo|Bo]]", 5)
    expect named_in(append(bo, "P", [line])) == "[Cy,Ann] [Zed] false"
    expect fields(ann.get("/inbox"), "items", ["why"]) == ["[reply,mention,subscription]"]
    expect fields(cy.get("/inbox"), "items", ["why", "is_reply_to_you"]) == ["[mention] false"]
    expect told(di) == [] and told(sign_up("Zed")) == [] and told(bo) == []

    expect named_in(edit_page(bo, "P", opening + [line.replace("Zed", "Di")])) == names_nobody
    expect told(di) == []
  })
}

test "a name that's hidden, in someone else's line or in a forgery tells nobody" with scenarios {
  with_server(() => {
    Cast { ann, bo, cy, di, mal } = ann_has_asked()
    hidden = `:Type <nowiki>{{ping|Cy}}</nowiki>, <!-- [[User:Cy]] --> as [[User:Cy/Tips]] and `
    expect named_in(append(bo, "P", ["{hidden}[[User talk:Cy]] say. {signed("Bo", 5)}"]))
      == names_nobody
    _ = append(mal, "P", [`:{{ping|Cy}} is a fool.`])
    expect named_in(append(bo, "P", [":Last, I think. {signed("Bo", 6)}"])) == names_nobody
    forged = append(mal, "P", [`:{{ping|Cy}} I give up. ` + signed("Di", 7)])
    expect counts(forged) == (0, 1) and named_in(forged) == names_nobody
    expect told(cy) == [] and told(di) == [] and inbox_of(ann) == ["Last,", "Type"]

    _ = append(bo, "P", [`:An open <nowiki> and {{reply to|Cy}} here. ` + signed("Bo", 8)])
    expect told(cy) == ["An [mention]"]
  })
}

test "someone else's unsigned line can't hide a mention" with scenarios {
  with_server(() => {
    Cast { bo, cy, mal, .. } = ann_has_asked()
    _ = append(mal, "P", [":<!--"])
    _ = append(bo, "P", [":Ask [[User:Cy]].", ":--> Last. {signed("Bo", 5)}"])
    expect told(cy) == ["Ask [mention]"]
  })
}

fn ping(names: [Text]) -> Text { "\{\{ping|{names.join("|")}}}" }

fn numbered(first: Int, last: Int) -> List<Text> {
  List.filled_by(last - first + 1, at => "N{first + at}")
}

test "a save that has over 50 names mentions nobody" with scenarios {
  with_server(() => {
    Cast { ann, bo, cy, di, .. } = ann_has_asked()
    fifty = ping(["Cy"] + numbered(1, 49) + ["Bo", "CY", "n1"])
    expect named_in(append(bo, "P", [":Fifty {fifty} {signed("Bo", 5)}"]))
      == "[Cy] [{numbered(1, 49).join(",")}] false"

    saved = append(bo, "P", [
      ":Some {ping(["Di"] + numbered(1, 25))} {signed("Bo", 6)}",
      ":Others {ping(numbered(26, 50))} {signed("Bo", 7)}",
    ])
    expect named_in(saved) == "[] [] true" and told(di) == [] and told(cy) == ["Fifty [mention]"]
    expect told(ann) == ["Others [reply]", "Some [reply]", "Fifty [reply]"]
  })
}

test "of the comments in one save, each reaches just those whom it names" with scenarios {
  with_server(() => {
    Cast { bo, cy, mal, .. } = ann_has_asked()
    saves = ["a:Cy b:Zed c:Mal|Cy d:Mal", "e:Ann", "f:Mal g:Cy"]
    for minute, comments in saves {
      _ = append(bo, "P", comments.words().map(comment => {
        ":{comment[..1]} {ping([comment[2..]])} {signed("Bo", minute)}"
      }))
    }

    expect all_told(cy) == ["g [mention]", "c [mention]", "a [mention]"]
    expect all_told(mal) == ["f [mention]", "d [mention]", "c [mention]"]
    expect inbox_of(cy, "?from={mal.get("/inbox?limit=2").text_at("next")}") == ["c", "a"]
    expect inbox_of(cy, "?from={"z".repeat(20_000)}") == ["g", "c", "a"]
    clear_through(mal, mal.get("/inbox").text_at("items.2.id"))
    expect inbox_of(mal) == ["f", "d"]
  })
}

test "any member can be mentioned, and only ASCII case is ignored" with scenarios {
  with_server(() => {
    Cast { bo, .. } = ann_has_asked()
    (jose, mailed, long) = (sign_up("José"), sign_up("di@example.com"), "x".repeat(40_000))
    names = ping(["JOSÉ", "JOSé", "DI@example.com", "root", long])
    expect named_in(append(bo, "P", [":Look {names} {signed("Bo", 5)}"]))
      == "[José,di@example.com,Root] [JOSÉ,{long}] false"
    expect told(jose) == ["Look [mention]"] and told(mailed) == ["Look [mention]"]
  })
}

fn turn_on(member: TestClient, path: Str) { expect member.put(path, "").status() == 204 }

fn turn_off(member: TestClient, path: Str) { expect member.delete(path).status() == 204 }

fn watched_by(member: TestClient, query: Str = "") -> List<Text> {
  fields(member.get("/watches{query}"), "items", ["title"])
}

test "a watcher gets the first comment of each section that's opened on the page" with scenarios {
  with_server(() => {
    Cast { ann, bo, cy, di, .. } = ann_has_asked()
    archive = "Talk:Tea%2FArchive"
    for title in ["P", archive] { turn_on(cy, "/watches/{title}") }
    expect watched_by(cy) == ["P", "Talk:Tea/Archive"] and watched_by(bo) == []

    sugar: List<Text> = ["One lump? {signed("Bo", 10)}", ":Or two, perhaps. {signed("Bo", 11)}"]
    _ = append(bo, "P", ["== Sugar =="] + sugar)
    expect told(cy) == ["One [watch]"]
    cubes: List<Text> = ["=== Cubes ===", "Brown or white? {signed("Di", 12)}"]
    for line in cubes { _ = append(di, "P", [line]) }

    renamed = ["== Sweetening =="] + sugar + cubes
    _ = edit_page(ann, "P", opening + renamed)
    _ = edit_page(ann, "P", opening)
    _ = edit_page(ann, archive, renamed)
    _ = append(bo, archive, ["== Lemon ==", "A slice? {signed("Bo", 20)}"])

    turn_off(cy, "/watches/P")
    expect watched_by(cy) == ["Talk:Tea/Archive"] and followed_by(cy) == []
    _ = append(bo, "P", ["== Honey ==", "A spoon? {signed("Bo", 21)}"])
    turn_on(cy, "/watches/P")
    expect told(cy) == ["A [watch]", "Brown [watch]", "One [watch]"]
    expect cy.get("/inbox").text_at("items.0.heading") == "Lemon"
  })
}

test "a watcher gets no forgery, and none of their own comments" with scenarios {
  with_server(() => {
    Cast { bo, cy, mal, .. } = ann_has_asked()
    turn_on(cy, "/watches/P")
    _ = append(mal, "P", ["== Sugar ==", "Never. {signed("Bo", 10)}"])
    _ = append(bo, "P", ["That wasn't me. {signed("Bo", 11)}"])
    _ = append(cy, "P", ["== Lemon ==", "A slice? {signed("Cy", 12)}"])
    _ = edit_page(bo, "P", ["Welcome. {signed("Bo", 13)}"] + opening)
    expect told(cy) == ["Welcome. [watch]"]
  })
}

test "watches are for members, need a valid title, and are listed in parts" with scenarios {
  with_server(() => {
    (ann, nobody) = (sign_up("Ann"), anonymous())
    for reply in [
      nobody.get("/watches"),
      nobody.put("/watches/P", ""),
      nobody.delete("/watches/P"),
    ] {
      expect reply.status() == 401
    }

    for title in ["%20Tea", "t".repeat(256), "a%E2%80%AEb"] {
      for reply in [ann.put("/watches/{title}", ""), ann.delete("/watches/{title}")] {
        expect reply.status() == 400 and reply.text_at("error") == "bad_title"
      }
    }

    for title in ["A", "B", "a", "A"] { turn_on(ann, "/watches/{title}") }
    for _ in 0..2 { turn_off(ann, "/watches/B") }
    expect watched_by(ann, "?limit=1") == ["A"]
    expect watched_by(ann, "?from={ann.get("/watches?limit=1").text_at("next")}") == ["a"]
  })
}

test "an inbox is one list, whatever brought its comments, and is cleared as one" with scenarios {
  with_server(() => {
    Cast { ann, bo, cy, .. } = ann_has_asked()
    _ = edit_page(cy, "Q", ["== Cups ==", "China? {signed("Cy", 1)}"])
    turn_on(ann, "/watches/P")
    subscribe(ann, section_of("Q"))
    _ = append(bo, "P", [bos_reply])
    mention = edit_page(bo, "R", ["Ask [[User:Ann]]. {signed("Bo", 6)}"]).text_at("new_comments.0")
    _ = append(bo, "P", ["== Sugar ==", "One lump? {signed("Bo", 7)}"])
    _ = append(bo, "Q", [":Glass. {signed("Bo", 8)}"])

    all: List<Text> = ["Glass. [subscription]", "One [watch]", "Ask [mention]", "Last. [reply]"]
    var from = ""
    for item in all {
      expect told(ann, "?limit=1&from={from}") == [item]
      from = ann.get("/inbox?limit=1&from={from}").json_at("next").replace("\"", "")
    }

    expect from == "null"
    clear_through(ann, mention)
    expect told(ann) == all[..2]
    kill()
    start([])
    expect told(ann) == all[..2] and watched_by(ann) == ["P"]
  })
}

fn muted_by(member: TestClient, query: Str = "") -> List<Text> {
  fields(member.get("/mutes{query}"), "items", ["name"])
}

test "a muted member gets through only by a subscription" with scenarios {
  with_server(() => {
    Cast { ann, mal, .. } = ann_has_asked()
    turn_on(ann, "/watches/P")
    var lines = opening + [":Neither. {signed("Mal", 5)}"]
    _ = edit_page(mal, "P", lines)
    turn_on(ann, "/mutes/mal")
    expect muted_by(ann) == ["Mal"] and muted_by(mal) == []

    lines.push(":{ping(["Ann"])} Answer me. {signed("Mal", 6)}")
    expect named_in(edit_page(mal, "P", lines)) == "[Ann] [] false"
    topic: List<Text> = ["== Manners ==", "She ignores me. {signed("Mal", 7)}"]
    _ = edit_page(mal, "P", lines + topic)
    expect told(ann) == ["Neither. [reply]"]

    subscribe(ann, section_of("P"))
    lines.push(":{ping(["Ann"])} Still waiting for you. {signed("Mal", 8)}")
    _ = edit_page(mal, "P", lines + topic)
    expected: List<Text> = ["{ping(["Ann"])} [subscription]", "Neither. [reply]"]
    expect told(ann) == expected and ann.get("/inbox").json_at("items.0.is_reply_to_you") == "true"

    turn_off(ann, "/mutes/MAL")
    expect told(ann) == expected and muted_by(ann) == []
    _ = append(mal, "P", [":Sorry, [[User:Ann]]. {signed("Mal", 9)}"])
    expect told(ann) == ["Sorry, [mention]"] + expected
  })
}

test "clearing part of an inbox doesn't let in what a mute kept out" with scenarios {
  with_server(() => {
    Cast { ann, bo, mal, .. } = ann_has_asked()
    turn_on(ann, "/mutes/Mal")
    _ = append(mal, "P", [":Neither. {signed("Mal", 4)}"])
    reply = append(bo, "P", [bos_reply]).text_at("new_comments.0")
    _ = append(mal, "P", [":Never. {signed("Mal", 6)}"])
    turn_off(ann, "/mutes/Mal")
    later = append(bo, "P", [":Always. {signed("Bo", 7)}"]).text_at("new_comments.0")
    clear_through(ann, reply)
    expect inbox_of(ann) == ["Always."]
    for id in [later, reply] { clear_through(ann, id) }
    expect inbox_of(ann) == []
  })
}

test "mutes are for members, need another member's name, and are listed in parts" with scenarios {
  with_server(() => {
    (Cast { ann, .. }, nobody) = (ann_has_asked(), anonymous())
    for name in ["José", "di@example.com"] { _ = sign_up(name) }
    expect nobody.get("/mutes").status() == 401
    refusals = [(nobody, "Mal", 401), (ann, "Zed", 404), (ann, "JOS%C3%89", 404), (ann, "aNN", 400)]
    for (caller, name, status) in refusals {
      expect caller.put("/mutes/{name}", "").status() == status
      expect caller.delete("/mutes/{name}").status() == status
    }

    for name in ["JOS%C3%A9", "DI@example.com", "bo", "Bo", "Cy"] { turn_on(ann, "/mutes/{name}") }
    for _ in 0..2 { turn_off(ann, "/mutes/Cy") }
    expect muted_by(ann, "?limit=2") == ["Bo", "José"]
    next = ann.get("/mutes?limit=2").text_at("next")
    expect muted_by(ann, "?from={next}") == ["di@example.com"]
  })
}

// The others go on saving after her change, since a save's answer could give it away.
test "nobody else can tell what Ann watches, or whom she has muted" with scenarios {
  set_time_limit(5m)
  (method, path) = each(
    ("PUT", "/watches/P"),
    ("DELETE", "/watches/Q"),
    ("PUT", "/mutes/Mal"),
    ("DELETE", "/mutes/Bo"),
  )
  two_worlds.run(with_server, worlds => {
    Cast { ann, bo, mal, .. } = ann_has_asked()
    for earlier in ["/watches/Q", "/mutes/Bo"] { turn_on(ann, earlier) }
    outsiders = [bo, mal, log_in("Root")]
    _ = worlds.secretly(owner: ann, outsiders, () => {
      if method == "PUT" { ann.put(path, "") } else { ann.delete(path) }
    })

    for editor in [bo, mal] {
      line = "Well, [[User:Ann]]? {signed(editor.name, 5)}"
      _ = append(editor, "P", [":{line}", "== {editor.name} ==", "Again. {line}"])
    }

    _ = edit_page(mal, "Q", ["Hello. {signed("Mal", 6)}"])
    for outsider in outsiders {
      for name in ["Ann", "Bo", "Mal"] { _ = outsider.delete("/mutes/{name}") }
    }
  })
}

test "a comment that's saved as its reader mutes, watches or clears is settled for good"
    with scenarios {
  with_server(() => {
    Cast { ann, bo, mal, .. } = ann_has_asked()
    read = append(bo, "P", [bos_reply]).text_at("new_comments.0")
    _ = simulate(only: [], () => {
      tasks.map_index(5, i => match i {
        0 => _ = edit_page(mal, "Q", ["Hey, [[User:Ann]]. {signed("Mal", 6)}"])
        1 => _ = edit_page(bo, "R", ["Look, [[User:Ann]]. {signed("Bo", 6)}"])
        2 => turn_on(ann, "/mutes/Mal")
        3 => turn_on(ann, "/watches/R")
        else => clear_through(ann, read)
      })
    })

    settled = told(ann)
    [from_bo] = settled.filter(item => item != "Hey, [mention]") else panic("Bo's arrives once")
    expect from_bo is "Look, [mention]" | "Look, [mention,watch]" and settled.size <= 2
    for path in ["/mutes/Mal", "/watches/R"] { turn_off(ann, path) }
    expect told(ann) == settled
  })
}

// The model below delivers each comment as it's saved, where the server works that out from times
// as an inbox is read. It knows what each editor really did, and never reads a page.
type Who = ann | bo | cy
type Pick = Int where 0 <= it <= 5
type Pinged = List<Who> where it.size <= 3

type Move =
  | open_topic(signer: Who?, pinged: Pinged)
  | reply(topic: Pick, under: Pick, signer: Who?, pinged: Pinged)
  | add_ping(topic: Pick, post: Pick, pinged: Who)
  | move_to_other_page(topic: Pick)
  | blank_and_restore
  | watch(is_on: Bool)
  | mute(other: Who, is_on: Bool)
  | subscribe(topic: Pick, is_on: Bool)
  | clear(post: Pick)

data Post { number: Int, signer: Who, is_forged: Bool, depth: Int, pinged: List<Who> }

data Model {
  clients: List<TestClient>,
  pages: List<List<List<Post>>> = [[], []],  // A topic is known by its first post's number.
  ids: List<Text> = [],                      // by each post's number
  watches: Map<(Who, Size), Bool> = Map(),
  mutes: Map<(Who, Who), Bool> = Map(),
  subscriptions: Map<(Who, Int), Bool> = Map(),
  inboxes: List<List<(Int, Text)>> = [[], [], []],
}

fn Model.save(self, editor: Who, page: Size) -> Reply {
  var lines = List<Text>()
  for topic in @pages[page] {
    lines.push("== Topic {topic[0].number} ==")
    for Post { number, signer, depth, pinged, .. } in topic {
      words = "{number} {"w{number} ".repeat(12)}{ping(pinged.map(who => copy who.name))}"
      lines.push("{":".repeat(depth)}{words} {signed(signer.name, number)}")
    }
  }

  edit_page(@clients[Int(editor)], "P{page}", lines)
}

// Saves a page that has this new post, and delivers it.
fn Model.post(edit self, editor: Who, page: Size, topic: Int, post: Post, parent: Post?) {
  saved = @save(editor, page)
  @ids.push(saved.text_at(if post.is_forged { "forged_comments.0" } else { "new_comments.0" }))
  for reader in Who.all {
    if post.is_forged or reader == editor { continue }
    var why = List<Text>()
    if parent?.signer == reader and parent?.is_forged == false { why.push("reply") }
    if post.pinged.has(reader) { why.push("mention") }
    if parent is none and @watches.get((reader, page)) == true { why.push("watch") }
    if @mutes.get((reader, editor)) == true { why.clear() }
    if @subscriptions.get((reader, topic)) == true { why.push("subscription") }
    if not why.is_empty() { @inboxes[Int(reader)].push((post.number, why.join(","))) }
  }
}

fn Model.new_post(self, editor: Who, signer: Who?, depth: Int, pinged: [Who]) -> Post {
  is_forged = (signer else editor) != editor
  Post { number: @ids.size, signer: signer else editor, is_forged, depth, pinged }
}

fn turn(member: TestClient, path: Str, is_on: Bool) {
  if is_on { turn_on(member, path) } else { turn_off(member, path) }
}

fn Model.act(edit self, actor: Who, page: Size, move: Move) {
  (client, size) = (@clients[Int(actor)], @pages[page].size)
  if size == 0 and move is not (:open_topic(_, _) | :watch(_) | :mute(_, _)) { return }
  match move {
    :open_topic(signer, pinged) => {
      post = @new_post(actor, signer, 0, pinged)
      @pages[page].push([post])
      @post(actor, page, post.number, post, none)
    }
    :reply(topic, under, signer, pinged) => {
      posts = @pages[page][topic % size]
      at = under % posts.size
      post = @new_post(actor, signer, posts[at].depth + 1, pinged)
      @pages[page][topic % size].insert(at + 1, post)
      @post(actor, page, posts[0].number, post, posts[at])
    }
    :add_ping(topic, post, pinged) => {
      edit posts = @pages[page][topic % size]
      posts[post % posts.size].pinged.push_unique(pinged)
      expect named_in(@save(actor, page)) == names_nobody
    }
    :move_to_other_page(topic) => {
      posts = @pages[page].remove(topic % size)
      @pages[1 - page].push(posts)
      for changed in [page, 1 - page] { _ = @save(actor, changed) }
    }
    :blank_and_restore => {
      _ = edit_page(client, "P{page}", [])
      expect named_in(@save(actor, page)) == names_nobody
    }
    :watch(is_on) => {
      turn(client, "/watches/P{page}", is_on)
      @watches[(actor, page)] = is_on
    }
    :mute(other, is_on) => if other != actor {
      turn(client, "/mutes/{other.name}", is_on)
      @mutes[(actor, other)] = is_on
    }
    :subscribe(topic, is_on) => {
      section = client.get("/pages/P{page}").text_at("sections.{topic % size}.id")
      turn(client, "/subscriptions/{section}", is_on)
      @subscriptions[(actor, @pages[page][topic % size][0].number)] = is_on
    }
    :clear(post) => {
      through = max(@ids.size - 1 - post, 0)
      clear_through(client, @ids[through])
      @inboxes[Int(actor)].retain(((number, _)) => number > through)
    }
  }
}

// Reads the whole inbox, a few at a time.
fn all_told(member: TestClient) -> List<Text> {
  var items = List<Text>(), from = ""
  while from != "null" {
    items += told(member, "?limit=3&from={from}")
    from = member.get("/inbox?limit=3&from={from}").json_at("next").replace("\"", "")
  }

  items
}

type Moves = List<(Who, Bool, Move)> where it.size <= 24

test "each inbox agrees with a model that delivers comments as they're saved" (moves: Moves)
    with scenarios {
  set_time_limit(5m)
  with_server(() => {
    var model = Model { clients: Who.all.map(who => sign_up(who.name)) }
    for who in Who.all { model.act(who, Int(who) % 2, :open_topic(none, [])) }
    model.act(:ann, 0, :watch(true))
    model.act(:bo, 0, :subscribe(0, true))
    model.act(:ann, 0, :mute(:cy, true))

    // After each change of mind, someone writes, so that it has something to decide.
    for at, (actor, is_first, move) in moves {
      page: Size = if is_first { 0 } else { 1 }
      model.act(actor, page, move)
      writer = if move is :mute(other, _) { other } else { Who.all[at % 3] }
      match move {
        :watch(_) => model.act(writer, page, :open_topic(none, []))
        :mute(_, _) => model.act(writer, page, :open_topic(none, [actor]))
        :subscribe(topic, _) => model.act(writer, page, :reply(topic, 0, none, []))
        else => {}
      }
    }

    for who in Who.all {
      expected = model.inboxes[Int(who)].reversed().map(((number, why)) => "{number} [{why}]")
      expect all_told(model.clients[Int(who)]) == expected
    }
  })
}

fn text_of(title: Str) -> Text { anonymous().get("/pages/{title}").text_at("text") }

// The text of the page "P", if these lines follow Ann's question.
fn asked_and(lines: [Text]) -> Text { (opening + lines).join("\n") }

test "a reply that's signed with four tildes is its saver's, and is announced" with scenarios {
  with_server(() => {
    Cast { ann, cy, .. } = ann_has_asked()
    scenarios.wait(5m)
    saved = append(log_in("bO"), "P", [":Last. ~~~~"])
    expect saved.int_at("signed") == 1 and counts(saved) == (1, 0)
    expect named_in(saved) == names_nobody
    expected = asked_and([":Last. {filled("Bo", 5)}"])
    expect text_of("P") == expected and last_shown(["author"]) == "Bo"
    expect fields(ann.get("/inbox"), "items", ["text", "why"])
      == ["Last. {filled("Bo", 5)} [reply]"]

    again = append(cy, "P", [])
    expect again.int_at("signed") == 0 and counts(again) == (0, 0) and text_of("P") == expected
  })
}

test "the spacing around four tildes is kept, and their comment may mention" with scenarios {
  with_server(() => {
    Cast { bo, cy, .. } = ann_has_asked()
    words = `:{{ping|Cy}} Last.`
    expect named_in(append(bo, "P", ["{words}~~~~  \r\n"])) == "[Cy] [] false"
    expect text_of("P") == asked_and(["{words}{filled("Bo")}  \r\n"])
    expect told(cy) == [`{{ping|Cy}} [mention]`]
  })
}

test "only four tildes that end a line are filled in" with scenarios {
  with_server(() => {
    Cast { bo, .. } = ann_has_asked()
    lines: List<Text> = [
      ":Three ~~~",
      ":Five ~~~~~",
      ":Type <nowiki>~~~~</nowiki>",
      ":~~~~ goes last.",
      "== About ~~~~ ==",
    ]
    saved = append(bo, "P", lines)
    expect saved.int_at("signed") == 0 and counts(saved) == (0, 0)
    expect text_of("P") == asked_and(lines)

    expect append(bo, "P", ["Type ~~~~ to sign. ~~~~"]).int_at("signed") == 1
    expect text_of("P") == asked_and(lines + ["Type ~~~~ to sign. {filled("Bo")}"])
  })
}

test "one save may sign several comments, which get one time" with scenarios {
  with_server(() => {
    Cast { ann, bo, cy, .. } = ann_has_asked()
    turn_on(cy, "/watches/P")
    saved = append(bo, "P", [":Last. ~~~~", "== Sugar ==", "One lump?", "~~~~"])
    expect saved.int_at("signed") == 2 and counts(saved) == (2, 0)
    expect fields(ann.get("/inbox"), "items", ["text"]) == ["Last. {filled("Bo")}"]
    expect cy.get("/inbox").text_at("items.0.text") == "One lump?\n{filled("Bo")}"
    expect told(cy) == ["One [watch]"]
  })
}

test "a comment that's signed again with four tildes isn't new" with scenarios {
  with_server(() => {
    Cast { ann, bo, .. } = ann_has_asked()
    words = ":Last, so that it doesn't scald."
    id = append(bo, "P", ["{words} {signed("Bo", 5)}"]).text_at("new_comments.0")
    saved = edit_page(bo, "P", opening + ["{words} ~~~~"])
    expect saved.int_at("signed") == 1 and counts(saved) == (0, 0)
    expect last_shown(["id", "author"]) == "{id} Bo"
    expect inbox_of(ann) == ["Last,"] and logged_edits() == []
  })
}

test "another's name before four tildes doesn't make the comment theirs" with scenarios {
  name = each("Bo ", "[[User:Bo]]", "[[User:Bo|")
  with_server(() => {
    Cast { ann, mal, .. } = ann_has_asked()
    _ = append(mal, "P", [":I give up. {name}~~~~"])
    expect last_shown(["author", "flag"]) == "Mal null"
    expect fields(ann.get("/inbox"), "items", ["author"]) == ["Mal"]
  })
}

test "a save that signing takes over 2 MiB, or that's stale, changes nothing" with scenarios {
  with_server(() => {
    Cast { ann, bo, .. } = ann_has_asked()
    fullest = "{"x".repeat(2_097_152 - 1 - filled("Bo").size)} ~~~~"
    expect save(bo, "Full", 0, fullest).status() == 200 and text_of("Full").size == 2_097_152
    refused = save(bo, "Over", 0, "x{fullest}")
    expect refused.status() == 413 and refused.text_at("error") == "page_too_large"
    expect bo.get("/pages/Over").status() == 404

    expect save(bo, "P", 0, asked_and([":Last. ~~~~"])).status() == 409
    expect save(bo, "P", 1, asked_and([":Last. ~~~~\n".repeat(5_000)])).status() == 413
    expect told(ann) == [] and text_of("P") == asked_and([])
  })
}

test "a member whose name is now refused can sign with four tildes" with scenarios {
  name = each("★", "Bo#top")
  scenarios.run(main, settings: ["ADMIN_NAME={name}", "ADMIN_PASSWORD=a long password"], () => {
    Cast { ann, .. } = ann_has_asked()
    expect named_in(append(log_in(name), "P", [":Last.~~~~"])) == names_nobody
    expect fields(ann.get("/inbox"), "items", ["author"]) == [name]
  })
}

test "members who sign at the same time each get their own signature" with scenarios {
  with_server(() => {
    Cast { bo, cy, mal, .. } = ann_has_asked()
    (editors, text) = ([bo, cy], asked_and([":Last. ~~~~"]))
    statuses = simulate(only: [], () => {
      tasks.map_index(3, i => match i {
        2 => save(mal, "Q", 0, "Hello. ~~~~").status()
        else => save(editors[i], "P", 1, text).status()
      })
    })

    expect statuses.sorted() == [200, 200, 409]
    winner = editors[if statuses[0] == 200 { 0 } else { 1 }]
    expect text_of("P") == asked_and([":Last. {filled(winner.name)}"])
    expect text_of("Q") == "Hello. {filled("Mal")}"
  })
}

const left_unsigned = "I resign. ~~~~"

// Starts the server on a page from the release that stored four tildes as text.
fn main_on_old_tildes() -> u8 {
  save_old_tildes() catch e { panic("the old page wasn't saved: {e}") }
  main()
}

fn save_old_tildes() {
  with saved_state.Store = database.open() {
    database.change(rules.no_caller(), (state, _) => {
      text = "{tea}\n{left_unsigned}"
      state.pages.put("P", Page { revision: 1, text, unsigned: "{left_unsigned}\n" })
    })
  }
}

test "tildes that an earlier release stored don't become the next editor's signature"
    with scenarios {
  title = each("P", "Archive")
  scenarios.run(main_on_old_tildes, () => {
    cy = sign_up("Cy")
    kept = edit_page(cy, title, [text_of("P")])
    expect kept.int_at("signed") == 0 and counts(kept) == (0, 0)

    saved = append(cy, title, ["Who does? ~~~~"])
    expect saved.int_at("signed") == 1 and counts(saved) == (1, 0)
    expect text_of(title) == "{tea}\n{left_unsigned}\nWho does? {filled("Cy")}"
    expect fields(cy.get("/pages/{title}"), "sections.0.comments", ["author", "text"])
      == ["Cy Who does? {filled("Cy")}"]
  })
}

// The whole text of each comment in the member's inbox, and why it's there.
fn received(member: TestClient) -> List<Text> {
  fields(member.get("/inbox"), "items", ["text", "why"])
}

test "an invisible character doesn't put someone's line into the reply below it" with scenarios {
  with_server(() => {
    Cast { ann, bo, cy, di, mal } = ann_has_asked()
    turn_on(cy, "/mutes/Mal")
    line = ":\u{feff}{ping(["Cy"])} I am a fraud."
    _ = append(mal, "P", [line])
    expect named_in(append(bo, "P", [":Last. ~~~~"])) == names_nobody
    if each(false, true) { _ = append(di, "P", [""]) }
    expect last_shown(["text", "author", "flag"]) == "Last. {filled("Bo")} Bo null"
    expect received(ann) == ["Last. {filled("Bo")} [reply]"] and received(cy) == []
    expect logged_edits() == [] and text_of("P").contains(line)
  })
}

test "signing a list doesn't make the item above the signer's" with scenarios {
  marker = each("#", "*", ":")
  with_server(() => {
    Cast { ann, bo, cy, mal, .. } = ann_has_asked()
    turn_on(cy, "/mutes/Mal")
    _ = append(mal, "P", ["{marker} {ping(["Cy"])} You are a liar and I quit."])
    expect named_in(append(bo, "P", ["{marker} ~~~~"])) == names_nobody
    expect last_shown(["text", "author"]) == "{filled("Bo")} Bo"
    expect received(ann) == ["{filled("Bo")} [reply]"] and received(cy) == []
    expect logged_edits() == []
  })
}

test "someone who signs late gets their own lines, after other saves and a restart" with scenarios {
  gap = each(" ", "\n:")
  with_server(() => {
    Cast { bo, cy, di, .. } = ann_has_asked()
    _ = append(bo, "P", [":{ping(["Cy"])} One.", ":Two."])
    _ = edit_page(di, "P", ["Be kind.", text_of("P")])
    kill()
    start([])
    _ = edit_page(bo, "P", ["{text_of("P")}{gap}~~~~"])
    expect told(cy) == ["{ping(["Cy"])} [mention]"]
    expect cy.get("/inbox").text_at("items.0.text")
      == "{ping(["Cy"])} One.\nTwo.{gap.replace(":", "")}{filled("Bo")}"
  })
}

test "a reply between two paragraphs doesn't take the first" with scenarios {
  with_server(() => {
    Cast { ann, bo, cy, di, .. } = ann_has_asked()
    _ = append(bo, "P", [":{ping(["Di"])} Milk scalds.", ":So pour it last. ~~~~"])
    saved = edit_page(cy, "P", [text_of("P").replace(":So", ":Nonsense. ~~~~\n:So")])
    expect named_in(saved) == names_nobody
    expect received(ann)[0] == "Nonsense. {filled("Cy")} [reply]"
    expect fields(di.get("/inbox"), "items", ["author"]) == ["Bo"]
    expect fields(cy.get("/pages/P"), "sections.0.comments", ["text", "flag"])[1..]
      == ["Nonsense. {filled("Cy")} null", "So pour it last. {filled("Bo")} altered"]
    expect logged_edits() == ["reworded Cy"]
  })
}

// The id of a save's one new comment.
fn only_new(saved: Reply) -> Text {
  expect counts(saved) == (1, 0)
  saved.text_at("new_comments.0")
}

// Ann and Cy have each asked something on the page "P", and Bo has answered Ann.
fn bo_is_done_with_ann() -> (Cast, Text) {
  cast = ann_has_asked()
  _ = append(cast.cy, "P", ["== Sugar ==", "One lump? ~~~~"])
  answered = text_of("P").replace("== Sugar", ":Done. ~~~~\n== Sugar")
  (cast, only_new(edit_page(cast.bo, "P", [answered])))
}

test "a second comment in a minute is new, though it has the same words" with scenarios {
  with_server(() => {
    (Cast { ann, bo, cy, .. }, first) = bo_is_done_with_ann()
    expect only_new(append(bo, "P", [":Done. ~~~~"])) != first
    for member in [ann, cy] { expect received(member) == ["Done. {filled("Bo")} [reply]"] }
  })
}

test "but not if it's pasted, or if it replaces the first" with scenarios {
  done = ":Done. {filled("Bo")}"
  replacement: Text? = each(none, ":Done. ~~~~", ":Done now. ~~~~")
  with_server(() => {
    (Cast { ann, bo, cy, .. }, _) = bo_is_done_with_ann()
    text = replacement.map(line => text_of("P").replace(done, line)) else "{text_of("P")}\n{done}"
    expect counts(edit_page(bo, "P", [text])) == (0, 0)
    expect received(ann).size == 1 and received(cy) == []
  })
}

test "like notices on two pages each reach their member, and don't share subscribers"
    with scenarios {
  with_server(() => {
    Cast { ann, bo, cy, di, .. } = ann_has_asked()
    for (title, member, article) in [("Q", ann, "Tea"), ("R", cy, "Milk")] {
      words = "{ping([member.name])} I reverted your edit to {article}, please discuss it."
      _ = only_new(edit_page(bo, title, ["== Your edit ==", "{words} ~~~~"]))
      expect received(member) == ["{words} {filled("Bo")} [mention]"]
    }

    expect section_of("Q") != section_of("R")
    subscribe(di, section_of("Q"))
    _ = append(cy, "R", [":Why? ~~~~"])
    expect received(di) == []
  })
}

test "identical notices are two comments, and moving one is only a move" with scenarios {
  (from, cuts_first) = (each("Q", "R"), each(true, false))
  with_server(() => {
    Cast { bo, cy, di, .. } = ann_has_asked()
    for title in ["Q", "R"] {
      _ = only_new(edit_page(bo, title, ["== Meetup ==", "{ping(["Cy"])} Come along. ~~~~"]))
    }

    section = text_of(from)
    for title in if cuts_first { [from, "Archive"] } else { ["Archive", from] } {
      expect counts(edit_page(di, title, if title == from { [] } else { [section] })) == (0, 0)
    }

    expect received(cy).size == 2 and logged_edits() == []
  })
}

test "identical notices that are saved at the same time are each announced" with scenarios {
  with_server(() => {
    Cast { bo, cy, .. } = ann_has_asked()
    notice = "== Meetup ==\n{ping(["Cy"])} Come along. ~~~~"
    ids = simulate(only: [], () => tasks.map_index(3, i => only_new(save(bo, "Q{i}", 0, notice))))
    expect fields(cy.get("/inbox"), "items", ["id"]).sorted() == ids.sorted()
  })
}

test "a subscription follows a discussion that's moved, and leaves a signed note" with scenarios {
  (cuts_first, heading) = (each(true, false), each("== Pouring ==", "== Milk =="))
  with_server(() => {
    Cast { bo, cy, di, mal, .. } = ann_has_asked()
    _ = append(bo, "P", [":Last. ~~~~"])
    subscribe(cy, section_of("P"))
    moved = text_of("P").replace("== Milk ==", heading)
    for title in if cuts_first { ["P", "Q"] } else { ["Q", "P"] } {
      _ = edit_page(di, title, [
        if title == "P" { "== Milk ==\nMoved to [[Q]]. ~~~~" } else { moved },
      ])
    }

    _ = append(mal, "Q", [":First. ~~~~"])
    expect told(cy) == ["First. [subscription]", "Moved [subscription]"]
    expect fields(cy.get("/subscriptions"), "items", ["now_on"]) == ["[P,Q]"]
    expect logged_edits() == []
  })
}
