// Compares the server with a model that delivers each comment as it's saved, where the server works
// that out from times as an inbox is read. The model knows what each editor really did, and never
// reads a page.
import server/scenarios { Reply, TestClient }
import ../samples { signed }
import ./helpers {
  all_told, clear_through, edit_page, named_in, names_nobody, ping, sign_up, turn_off, turn_on,
  with_server,
}

type Who = ann | bo | cy
type Pick = Int where 0 <= it <= 5
type Pinged = List<Who> where it.size <= 3

type Move =
  | open_topic(signer: Who?, pinged: Pinged)
  | reply(topic: Pick, under: Pick, signer: Who?, pinged: Pinged)
  | add_ping(topic: Pick, post: Pick, pinged: Who)
  | move_to_other_page(topic: Pick)
  | blank_and_restore
  | watch(is_on: Bool)
  | mute(other: Who, is_on: Bool)
  | subscribe(topic: Pick, is_on: Bool)
  | clear(post: Pick)

data Post { number: Int, signer: Who, is_forged: Bool, depth: Int, pinged: List<Who> }

data Model {
  clients: List<TestClient>,
  pages: List<List<List<Post>>> = [[], []],  // A topic is known by its first post's number.
  ids: List<Text> = [],                      // by each post's number
  watches: Map<(Who, Size), Bool> = Map(),
  mutes: Map<(Who, Who), Bool> = Map(),
  subscriptions: Map<(Who, Int), Bool> = Map(),
  inboxes: List<List<(Int, Text)>> = [[], [], []],
}

fn Model.save(self, editor: Who, page: Size) -> Reply {
  var lines = List<Text>()
  for topic in @pages[page] {
    lines.push("== Topic {topic[0].number} ==")
    for Post { number, signer, depth, pinged, .. } in topic {
      words = "{number} {"w{number} ".repeat(12)}{ping(pinged.map(who => copy who.name))}"
      lines.push("{":".repeat(depth)}{words} {signed(signer.name, number)}")
    }
  }

  edit_page(@clients[Int(editor)], "P{page}", lines)
}

// Saves a page that has this new post, and delivers it.
fn Model.post(edit self, editor: Who, page: Size, topic: Int, post: Post, parent: Post?) {
  saved = @save(editor, page)
  @ids.push(saved.text_at(if post.is_forged { "forged_comments.0" } else { "new_comments.0" }))
  for reader in Who.all {
    if post.is_forged or reader == editor { continue }
    var why = List<Text>()
    if parent?.signer == reader and parent?.is_forged == false { why.push("reply") }
    if post.pinged.has(reader) { why.push("mention") }
    if parent is none and @watches.get((reader, page)) == true { why.push("watch") }
    if @mutes.get((reader, editor)) == true { why.clear() }
    if @subscriptions.get((reader, topic)) == true { why.push("subscription") }
    if not why.is_empty() { @inboxes[Int(reader)].push((post.number, why.join(","))) }
  }
}

fn Model.new_post(self, editor: Who, signer: Who?, depth: Int, pinged: [Who]) -> Post {
  is_forged = (signer else editor) != editor
  Post { number: @ids.size, signer: signer else editor, is_forged, depth, pinged }
}

fn turn(member: TestClient, path: Str, is_on: Bool) {
  if is_on { turn_on(member, path) } else { turn_off(member, path) }
}

fn Model.act(edit self, actor: Who, page: Size, move: Move) {
  (client, size) = (@clients[Int(actor)], @pages[page].size)
  if size == 0 and move is not (:open_topic(_, _) | :watch(_) | :mute(_, _)) { return }
  match move {
    :open_topic(signer, pinged) => {
      post = @new_post(actor, signer, 0, pinged)
      @pages[page].push([post])
      @post(actor, page, post.number, post, none)
    }
    :reply(topic, under, signer, pinged) => {
      posts = @pages[page][topic % size]
      at = under % posts.size
      post = @new_post(actor, signer, posts[at].depth + 1, pinged)
      @pages[page][topic % size].insert(at + 1, post)
      @post(actor, page, posts[0].number, post, posts[at])
    }
    :add_ping(topic, post, pinged) => {
      edit posts = @pages[page][topic % size]
      posts[post % posts.size].pinged.push_unique(pinged)
      expect named_in(@save(actor, page)) == names_nobody
    }
    :move_to_other_page(topic) => {
      posts = @pages[page].remove(topic % size)
      @pages[1 - page].push(posts)
      for changed in [page, 1 - page] { _ = @save(actor, changed) }
    }
    :blank_and_restore => {
      _ = edit_page(client, "P{page}", [])
      expect named_in(@save(actor, page)) == names_nobody
    }
    :watch(is_on) => {
      turn(client, "/watches/P{page}", is_on)
      @watches[(actor, page)] = is_on
    }
    :mute(other, is_on) => if other != actor {
      turn(client, "/mutes/{other.name}", is_on)
      @mutes[(actor, other)] = is_on
    }
    :subscribe(topic, is_on) => {
      section = client.get("/pages/P{page}").text_at("sections.{topic % size}.id")
      turn(client, "/subscriptions/{section}", is_on)
      @subscriptions[(actor, @pages[page][topic % size][0].number)] = is_on
    }
    :clear(post) => {
      through = max(@ids.size - 1 - post, 0)
      clear_through(client, @ids[through])
      @inboxes[Int(actor)].retain(((number, _)) => number > through)
    }
  }
}

type Moves = List<(Who, Bool, Move)> where it.size <= 24

test "each inbox agrees with a model that delivers comments as they're saved" (moves: Moves)
    with scenarios {
  set_time_limit(5m)
  with_server(() => {
    var model = Model { clients: Who.all.map(who => sign_up(who.name)) }
    for who in Who.all { model.act(who, Int(who) % 2, :open_topic(none, [])) }
    model.act(:ann, 0, :watch(true))
    model.act(:bo, 0, :subscribe(0, true))
    model.act(:ann, 0, :mute(:cy, true))

    // After each change of mind, someone writes, so that it has something to decide.
    for at, (actor, is_first, move) in moves {
      page: Size = if is_first { 0 } else { 1 }
      model.act(actor, page, move)
      writer = if move is :mute(other, _) { other } else { Who.all[at % 3] }
      match move {
        :watch(_) => model.act(writer, page, :open_topic(none, []))
        :mute(_, _) => model.act(writer, page, :open_topic(none, [actor]))
        :subscribe(topic, _) => model.act(writer, page, :reply(topic, 0, none, []))
        else => {}
      }
    }

    for who in Who.all {
      expected = model.inboxes[Int(who)].reversed().map(((number, why)) => "{number} [{why}]")
      expect all_told(model.clients[Int(who)]) == expected
    }
  })
}
