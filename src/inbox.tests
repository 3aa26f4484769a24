// Plays random edits against a model that knows what each editor really did, and never has to work
// it out from the text. The inbox has to end up with just the comments that the model says,
// and each page has to flag just the forgeries.
import server/saved_state
import ./samples { question, signed, tea, Wiki }
import ./state { Audience }

type Who = ann | bo | cy
type Where = talk | archive
type Pick = Int where 0 <= it <= 5

type Action =
  | open_section(heading: Pick)
  | reply(section: Pick, under: Pick, signer: Who?)
  | fix_typo(section: Pick, comment: Pick)
  | remove_reply(section: Pick, comment: Pick)
  | move_reply(section: Pick, comment: Pick, to: Pick)
  | rename(section: Pick, heading: Pick)
  | move_to_other_page(section: Pick, pastes_first: Bool, corrects: Pick?)
  | revert(saves_back: Pick)
  | subscribe(section: Pick)
  | unsubscribe(section: Pick)

data Post { number: Int, signer: Who, minute: Int, depth: Int, typos: Int = 0 }
data Thread { number: Int, heading: Int, posts: List<Post> }

data World {
  wiki: Wiki,
  versions: List<List<List<Thread>>> = [[[]], [[]]],  // by page, from the oldest
  count: Int = 0,
  minute: Int = 0,
  subscribed: Set<Int> = Set(),
  forged: Set<Int> = Set(),
  expected: List<(Int, Int?)> = [],  // each comment that the reader should get, and its parent
}

fn Post.line(self) -> Text {
  word = "w{@number}w"
  "{":".repeat(@depth)}{@number} {word} typo{@typos} {word.repeat(4)} {signed(@signer.name, @minute)}"
}

fn World.threads(self, page: Where) -> List<Thread> { @versions[Int(page)].last() else [] }

fn World.save(edit self, editor: Who, page: Where, threads: [Thread]) {
  var lines = List<Text>()
  for thread in threads {
    lines.push("== Heading {thread.heading} ==")
    for post in thread.posts { lines.push(post.line()) }
  }

  _ = @wiki.save(editor.name, page.name, lines)
  @versions[Int(page)].push(copy threads)

  is_flagged = @wiki.ids(page.name).map(id => @wiki.state.comment(id).is_forged())
  expect is_flagged
    == threads.flat_map(thread => thread.posts.map(post => @forged.has(post.number)))
}

fn World.new_post(edit self, signer: Who, depth: Int) -> Post {
  @count += 1
  Post { number: @count, signer, minute: @minute, depth }
}

fn reader() -> Viewer {
  access.writer_for(saved_state.fake_tx("reader", Moment.epoch()))
}

fn World.act(edit self, editor: Who, page: Where, action: Action) {
  var threads = @threads(page)
  size = threads.size
  if size == 0 and action is not (:open_section(_) | :revert(_)) { return }

  // Comments share a minute, unless something else is done in between.
  if action is not (:open_section(_) | :reply(_, _, _)) { @minute += 1 }
  match action {
    :open_section(heading) => {
      post = @new_post(editor, 0)
      threads.push(Thread { number: post.number, heading, posts: [post] })
    }
    :reply(section, under, signer) => {
      edit thread = threads[section % size]
      at = under % thread.posts.size
      post = @new_post(signer else editor, thread.posts[at].depth + 1)
      if post.signer != editor { @forged.add(post.number) }
      if post.signer == editor and @subscribed.has(thread.number) {
        @expected.push((post.number, thread.posts[at].number))
      }

      thread.posts.insert(at + 1, post)
    }
    :fix_typo(section, comment) => {
      edit posts = threads[section % size].posts
      posts[comment % posts.size].typos += 1
    }
    :remove_reply(section, comment) => {
      edit posts = threads[section % size].posts
      if posts.size > 1 { _ = posts.remove(1 + comment % (posts.size - 1)) }
    }
    :move_reply(section, comment, to) => {
      edit posts = threads[section % size].posts
      if posts.size == 1 { return }
      post = posts.remove(1 + comment % (posts.size - 1))
      threads[to % size].posts.push(post)
    }
    :rename(section, heading) => threads[section % size].heading = heading
    :move_to_other_page(section, pastes_first, corrects) => {
      other: Where = if page is :talk { :archive } else { :talk }
      var thread = threads.remove(section % size)
      there = @threads(other).filter(each => each.number != thread.number)
      if corrects is some(comment) {
        @wiki.wait(1h)  // Sooner, it may be its author's second comment (NOTES.md).
        edit post = thread.posts[comment % thread.posts.size]

        // Beside a copy, anyone else's correction is a forgery, as edit_matching.tests shows.
        has_copy = there.any(each => each.posts.any(twin => twin.number == post.number))
        if post.signer == editor or not has_copy { post.typos += 1 }
      }

      if not pastes_first { @save(editor, page, threads) }
      @save(editor, other, there + [thread])
    }
    :revert(saves_back) => {
      versions = @versions[Int(page)]
      threads = versions[max(versions.size - 2 - saves_back, 0)]
    }
    :subscribe(section) => {
      (id, now) = (@wiki.section_ids(page.name)[section % size], @wiki.tx.new_id())
      subscribing.change(edit @wiki.state, reader(), id, subscription => subscription.start(now))
      @subscribed.add(threads[section % size].number)
    }
    :unsubscribe(section) => {
      (id, now) = (@wiki.section_ids(page.name)[section % size], @wiki.tx.new_id())
      subscribing.change(edit @wiki.state, reader(), id, subscription => subscription.stop(now))
      _ = @subscribed.swap_remove(threads[section % size].number)
    }
  }

  @save(editor, page, threads)
}

fn World.number_of(self, id: Str) -> Int {
  text = notice(@wiki.state, reader(), id).quote.value.text
  text.cut(' ').0.to_int() else panic("a post begins with its number")
}

fn play(steps: [(Who, Where, Action)]) {
  var world = World { wiki: Wiki() }
  for thread in 0..2 {
    world.act(:ann, :talk, :open_section(thread))
    world.act(:bo, :talk, :reply(thread, 0, none))
    world.act(:ann, :talk, :subscribe(thread))
  }

  for (editor, page, action) in steps { world.act(editor, page, action) }

  // A last reply in every section shows whether its subscription has survived.
  world.minute += 1
  for page in Where.all {
    for at in 0..min(world.threads(page).size, 6) { world.act(:cy, page, :reply(at, 0, none)) }
  }

  got = newest(world.wiki.state, reader(), none, 10_000).reversed().map(id => {
    (
      world.number_of(id),
      world.wiki.state.comment(id).reply_to.map(parent => world.number_of(parent)),
    )
  })

  expect got == world.expected
  expect world.wiki.state.comments.size() == world.count
}

test "the inbox has each truly new reply once, with its parent" (
  steps: List<(Who, Where, Action)>,
) {
  play(steps)
}

// The first word of each comment in the member's inbox, and why it's there.
fn told(wiki: Wiki, member: Str) -> List<Text> {
  viewer = access.writer_for(saved_state.fake_tx(member, Moment.epoch()))
  notices(wiki.state, viewer, Wanted {}).items.map(item => {
    "{item.quote.value.text.cut(' ').0} {item.why.map(reason => reason.name).join(",")}"
  })
}

test "an earlier release's comment reaches nobody new, but a reply to it arrives" {
  var wiki = Wiki()
  lines: List<Text> = [tea, question, `:Last. {{ping|Di}} ` + signed("Bo", 5)]
  _ = wiki.save("Ann", "P", lines[..2])
  (cy, now) = (access.writer_for(saved_state.fake_tx("Cy", Moment.epoch())), wiki.tx.new_id())
  subscribing.change(edit wiki.state, cy, wiki.section_ids("P")[0], toggle => toggle.start(now))
  _ = wiki.save("Bo", "P", lines)

  // That release's rows are read with the default.
  for id in wiki.ids("P") {
    _ = wiki.state.comments.update(id, comment => { comment.audience = Audience {} })
  }

  _ = wiki.save("Mal", "P", [])
  _ = wiki.save("Ann", "P", lines)
  _ = wiki.save("Di", "P", lines + ["::Why? {signed("Di", 10)}"])
  expect told(wiki, "Ann") == [] and told(wiki, "Di") == [] and told(wiki, "Bo") == ["Why? reply"]
  expect told(wiki, "Cy") == ["Why? subscription", "Last. subscription"]
}
