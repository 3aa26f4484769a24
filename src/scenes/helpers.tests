// What the scenes in this folder share. Each runs the real server on a simulated network, disk and
// clock.
import json
import server/scenarios { anonymous, as_user, Reply, TestClient }
import ../main
import ../samples { signed, today }

pub fn with_server(scene: fn()) { with_admin("Root", scene) }

pub fn with_admin(name: Str, scene: fn()) {
  scenarios.run(main.main, settings: ["ADMIN_NAME={name}", "ADMIN_PASSWORD=a long password"], scene)
}

pub fn credentials(name: Str) -> Text {
  json.object().put("name", name).put("password", "a long password").finish()
}

pub fn sign_up(name: Str) -> TestClient {
  as_user(name).with_login(anonymous().post("/join", credentials(name)))
}

pub fn log_in(name: Str) -> TestClient {
  as_user(name).with_login(anonymous().post("/login", credentials(name)))
}

pub data Cast { ann: TestClient, bo: TestClient, cy: TestClient, di: TestClient, mal: TestClient }

// Five members have joined, and Ann has asked about milk on the page "P". Nobody subscribes,
// watches or mutes.
pub fn ann_has_asked() -> Cast {
  (ann, bo, cy) = (sign_up("Ann"), sign_up("Bo"), sign_up("Cy"))
  _ = edit_page(ann, "P", ["== Milk ==", "First or last? ~~~~"])
  Cast { ann, bo, cy, di: sign_up("Di"), mal: sign_up("Mal") }
}

// That page's lines, as they're stored.
pub const opening: List<Text> = ["== Milk ==", "First or last? {filled("Ann")}"]
pub const bos_reply = ":Last. {signed("Bo", 5)}"

// The text of the page "P", if these lines follow Ann's question.
pub fn asked_and(lines: [Text]) -> Text { (opening + lines).join("\n") }

// What a member's tildes become, this many minutes after the server starts.
pub fn filled(name: Str, minute: Int = 0) -> Text {
  signed("[[User:{name}|{name}]] ([[User talk:{name}|talk]])", today + minute)
}

pub fn ping(names: [Text]) -> Text { "\{\{ping|{names.join("|")}}}" }

pub fn save(editor: TestClient, title: Str, base_revision: Int, text: Str) -> Reply {
  body = json.object().put("base_revision", base_revision).put("text", text).finish()
  editor.put("/pages/{title}", body)
}

// Saves these lines over the page's latest revision.
pub fn edit_page(editor: TestClient, title: Str, lines: [Text]) -> Reply {
  page = editor.get("/pages/{title}")
  base_revision = if page.status() == 404 { 0 } else { page.int_at("revision") }
  saved = save(editor, title, base_revision, lines.join("\n"))
  expect saved.status() == 200
  saved
}

// Adds these lines at the end of the page.
pub fn append(editor: TestClient, title: Str, lines: [Text]) -> Reply {
  edit_page(editor, title, [editor.get("/pages/{title}").text_at("text")] + lines)
}

pub fn turn_on(member: TestClient, path: Str) { expect member.put(path, "").status() == 204 }

pub fn turn_off(member: TestClient, path: Str) { expect member.delete(path).status() == 204 }

pub fn subscribe(member: TestClient, section: Str) {
  expect member.put("/subscriptions/{section}", "").status() == 204
}

pub fn clear_through(member: TestClient, id: Str) {
  expect member.post("/inbox/clear", json.object().put("through", id).finish()).status() == 204
}

// For each item of a list in the reply, these fields with spaces between them.
pub fn fields(reply: Reply, list: Str, names: [Str]) -> List<Text> {
  List.filled_by(reply.int_at("{list}.size"), at => {
    names.map(name => reply.json_at("{list}.{at}.{name}").replace("\"", "")).join(" ")
  })
}

// How many of a save's comments are new, and how many are forged.
pub fn counts(saved: Reply) -> (Int, Int) {
  (saved.int_at("new_comments.size"), saved.int_at("forged_comments.size"))
}

// The id of a save's one new comment.
pub fn only_new(saved: Reply) -> Text {
  expect counts(saved) == (1, 0)
  saved.text_at("new_comments.0")
}

// What a save's answer says of its mentions.
pub fn named_in(saved: Reply) -> Text {
  parts = ["mentioned", "unknown_names", "too_many_mentions"]
  parts[..].map(name => saved.json_at(name).replace("\"", "")).join(" ")
}

pub const names_nobody = "[] [] false"

pub fn text_of(title: Str) -> Text { anonymous().get("/pages/{title}").text_at("text") }

// The id of the page's first section.
pub fn section_of(title: Str) -> Text { anonymous().get("/pages/{title}").text_at("sections.0.id") }

// How the page shows its last comment.
pub fn last_shown(names: [Str]) -> Text {
  fields(anonymous().get("/pages/P"), "sections.0.comments", names).last() else "none"
}

// The first word of each comment in the member's inbox.
pub fn inbox_of(member: TestClient, query: Str = "") -> List<Text> {
  fields(member.get("/inbox{query}"), "items", ["text"]).map(text => copy text.cut(' ').0)
}

// The first word of each comment in the member's inbox, and why it's there.
pub fn told(member: TestClient, query: Str = "") -> List<Text> {
  reasons = fields(member.get("/inbox{query}"), "items", ["why"])
  words = inbox_of(member, query)
  List.filled_by(words.size, at => "{words[at]} {reasons[at]}")
}

// Reads the whole inbox, a few at a time.
pub fn all_told(member: TestClient) -> List<Text> {
  var items = List<Text>(), from = ""
  while from != "null" {
    items += told(member, "?limit=3&from={from}")
    from = member.get("/inbox?limit=3&from={from}").json_at("next").replace("\"", "")
  }

  items
}

// The whole text of each comment in the member's inbox, and why it's there.
pub fn received(member: TestClient, query: Str = "") -> List<Text> {
  fields(member.get("/inbox{query}"), "items", ["text", "why"])
}

pub fn followed_by(member: TestClient) -> List<Text> {
  fields(member.get("/subscriptions"), "items", ["heading", "now_on"])
}

pub fn watched_by(member: TestClient, query: Str = "") -> List<Text> {
  fields(member.get("/watches{query}"), "items", ["title"])
}

pub fn logged_edits() -> List<Text> {
  fields(log_in("Root").get("/admin/edits"), "items", ["kind", "editor"])
}
