// These tests run the real server on a simulated network, disk and clock.
import json
import tasks
import server/access_test { Customer }
import server/request_search
import server/scenarios { Reply, TestClient, anonymous, as_user, kill, start }
import ./samples { answer, question, signed, tea }

fn with_server(scenario: fn()) { scenarios.run(main, scenario) }

fn credentials(name: Str) -> Text {
  json.object().put("name", name).put("password", "a long password").finish()
}

fn sign_up(name: Str) -> TestClient {
  as_user(name).with_login(anonymous().post("/join", credentials(name)))
}

fn log_in(name: Str) -> TestClient {
  as_user(name).with_login(anonymous().post("/login", credentials(name)))
}

fn save(editor: TestClient, title: Str, base_revision: Int, text: Str) -> Reply {
  body = json.object().put("base_revision", base_revision).put("text", text).finish()
  editor.put("/pages/{title}", body)
}

// Saves these lines over the page's latest revision.
fn edit_page(editor: TestClient, title: Str, lines: [Text]) -> Reply {
  page = editor.get("/pages/{title}")
  base_revision = if page.status() == 404 { 0 } else { page.int_at("revision") }
  saved = save(editor, title, base_revision, lines.join("\n"))
  expect saved.status() == 200
  saved
}

// For each item of a list in the reply, these fields with spaces between them.
fn fields(reply: Reply, list: Str, names: [Str]) -> List<Text> {
  List.filled_by(reply.int_at("{list}.size"), at => {
    names.map(name => reply.json_at("{list}.{at}.{name}").replace("\"", "")).join(" ")
  })
}

test "a member saves a page, anyone reads it, and it survives a crash" with scenarios {
  with_server(() => {
    title = "Talk:Tea%2FArchive%201"
    expect anonymous().get("/pages/{title}").status() == 404
    expect save(anonymous(), title, 0, "Hello").status() == 401
    expect save(sign_up("Ann"), title, 0, "Hello").int_at("revision") == 1

    kill()
    start([])
    page = anonymous().get("/pages/{title}")
    expect page.text_at("title") == "Talk:Tea/Archive 1" and page.text_at("text") == "Hello"
  })
}

test "nobody joins under a name that can't sign, or that signs as someone else" with scenarios {
  with_server(() => {
    _ = sign_up("Ann")
    expect anonymous().post("/join", credentials("ANN")).status() == 409
    expect anonymous().post("/join", credentials("Not Ann")).status() == 400
  })
}

test "a bad title or base revision is refused" with scenarios {
  with_server(() => {
    ann = sign_up("Ann")
    for title in ["%20Tea", "t".repeat(256), "a%E2%80%AEb"] {
      expect save(ann, title, 0, "").status() == 400
    }

    expect save(ann, "Tea", -1, "").status() == 400
    expect save(ann, "Tea", 1, "").status() == 409
  })
}

test "of two saves from the same revision, one wins and the other is told" with scenarios {
  with_server(() => {
    editors = [sign_up("Ann"), sign_up("Bo")]
    statuses = simulate(only: [], () => {
      tasks.map_index(2, i => save(editors[i], "Tea", 0, editors[i].name).status())
    })

    expect statuses.sorted() == [200, 409]
    winner = editors[if statuses[0] == 200 { 0 } else { 1 }]
    expect anonymous().get("/pages/Tea").text_at("text") == winner.name
  })
}

test "a page shows who replied to whom, and flags words that aren't their signer's" with scenarios {
  with_server(() => {
    (ann, bo, mal) = (sign_up("Ann"), sign_up("Bo"), sign_up("Mal"))
    asked = edit_page(ann, "Talk", [tea, question]).json_at("new_comments.0")
    _ = edit_page(bo, "Talk", [tea, question, answer])
    forgery = "::I resign. {signed("Ann", 2)}"
    saved = edit_page(mal, "Talk", [tea, question.replace("first", "last"), answer, forgery])
    expect saved.int_at("new_comments.size") == 0 and saved.int_at("forged_comments.size") == 1

    page = anonymous().get("/pages/Talk")
    expect fields(page, "sections.0.comments", ["author", "flag", "signed_as", "saved_by"])
      == ["null altered Ann Mal", "Bo null Bo Bo", "null forged Ann Mal"]
    expect page.json_at("sections.0.comments.1.reply_to") == asked

    // Ann's own words are hers again, whoever puts them back. Moving Bo's doesn't change what he
    // was answering.
    _ = edit_page(mal, "Talk", [tea, question, forgery[2..], answer])
    moved = anonymous().get("/pages/Talk")
    expect moved.text_at("sections.0.comments.0.author") == "Ann"
    expect moved.json_at("sections.0.comments.2.reply_to") == asked
    expect moved.json_at("sections.0.comments.2.parent") == saved.json_at("forged_comments.0")
  })
}

// The id of the page's first section.
fn section_of(title: Str) -> Text { anonymous().get("/pages/{title}").text_at("sections.0.id") }

fn subscribe(member: TestClient, section: Str) {
  expect member.put("/subscriptions/{section}", "").status() == 204
}

test "a subscription follows its section's heading and page, until it's ended" with scenarios {
  with_server(() => {
    (ann, bo) = (sign_up("Ann"), sign_up("Bo"))
    expect ann.put("/subscriptions/nothing", "").status() == 404
    _ = edit_page(ann, "Talk", [tea, question])
    section = section_of("Talk")
    for _ in 0..2 { subscribe(ann, section) }

    _ = edit_page(bo, "Talk", [])
    _ = edit_page(bo, "Archive", ["== Milk ==", question])
    expect fields(ann.get("/subscriptions"), "items", ["heading", "now_on"]) == ["Milk [Archive]"]
    expect bo.get("/subscriptions").int_at("items.size") == 0

    for _ in 0..2 {
      expect ann.delete("/subscriptions/{section}").status() == 204
    }

    expect ann.get("/subscriptions").int_at("items.size") == 0
  })
}

fn set_up_customer(name: Str) -> Customer {
  (owner, spare) = (sign_up(name), log_in(name))
  _ = edit_page(owner, "Talk:{name}", [tea, "Is it ready? {signed(name)}"])
  subscribe(owner, section_of("Talk:{name}"))
  Customer { people: [owner], leavers: [(spare, spare.new_request("POST", "/logout", ""))] }
}

test "each route keeps members apart, except that pages and sections are everyone's"
    with scenarios {
  set_time_limit(5m)
  access_test.run(with_server, set_up_customer, [
    :shared("/pages/*"),
    :shared_input("PUT /subscriptions/:section", "section"),
    :shared_input("DELETE /subscriptions/:section", "section"),
  ])
}

test "no sequence of requests breaks a rule" (seed: request_search.Seed) with scenarios {
  request_search.run(with_server, seed, set_up_customer)
}
