// Draws a discussion that goes on while Mal tampers with copies of it.
import ./samples { answer, discussion, question, signed, tea, Wiki }
import ./state { SectionId }

type Pick = Int where 0 <= it <= 2

type Change = rename(Pick) | add(is_on_top: Bool) | drop(Pick) | drop_all_but_last
type Changes = List<Change> where it.size <= 3

// What Mal does in one save of a sandbox. A paste replaces the page, or joins what's there.
type Start = as_it_is | blank | paste | paste_above
data Tampering { sandbox: Bool, start: Start, changes: Changes }
type Tamperings = List<Tampering> where it.size <= 3

type Event =
  | tamper(Tampering)
  | go_on(Change)
  | move(cuts_first: Bool, renames: Bool, meanwhile: Tamperings)
  | blank_and_revert(meanwhile: Tamperings)

data Thread { heading: Text = "Milk", lines: List<Text> = [], came_with: List<Text> = [] }

data World {
  wiki: Wiki,
  title: Text = "Talk",
  original: Thread = Thread {},
  sandboxes: Map<Text, Thread> = Map(),
  id: SectionId = "",
  count: Int = 0,
}

fn World.changed(edit self, take thread: Thread, change: Change, editor: Str) -> Thread {
  @count += 1
  size = thread.lines.size
  match change {
    :rename(pick) => thread.heading = ["Milk", "Notes", "Old"][pick]
    :add(is_on_top) => {
      line = "{"{@count}x".repeat(9)}{editor} {signed(editor, @count)}".replace("x", "{@count}")
      thread.lines.insert(if is_on_top { 0 } else { size }, line)
    }
    :drop(pick) => if size > 1 { _ = thread.lines.remove(pick % size) }
    :drop_all_but_last => thread.lines = copy thread.lines.last_items(1)
  }

  thread
}

fn World.put(edit self, editor: Str, title: Str, thread: Thread) -> SectionId {
  _ = @wiki.save(editor, title, ["== {thread.heading} =="] + thread.lines)
  @wiki.section_ids(title)[0]
}

fn World.tamper(edit self, tampering: Tampering) {
  title = "Sandbox {tampering.sandbox}"
  var thread = @sandboxes.get(title).map(it => copy it) else Thread {}
  match tampering.start {
    :as_it_is => if thread.lines.is_empty() { return }
    :blank | :paste => {
      _ = @wiki.save("Mal", title, [])
      _ = @sandboxes.swap_remove(title)
      if tampering.start is :blank { return }
      thread = Thread { ..@original, came_with: @original.lines }
      _ = @put("Mal", title, thread)
    }
    :paste_above => {
      if thread.lines.is_empty() { _ = @put("Mal", title, thread) }
      thread.lines = @original.lines + thread.lines.filter(line => not @original.lines.has(line))
      thread.came_with += @original.lines
    }
  }

  for change in tampering.changes { thread = @changed(thread, change, "Mal") }
  id = @put("Mal", title, thread)
  is_adrift = not thread.lines.any(line => thread.came_with.has(line))
  if is_adrift and @wiki.section_ids(@title).has(@id) { expect id != @id }
  @sandboxes[title] = thread
}

fn World.play(edit self, event: Event) {
  match event {
    :tamper(tampering) => @tamper(tampering)
    :go_on(change) => @original = @changed(@original, change, "Bo")
    :move(cuts_first, renames, meanwhile) => {
      @count += 1
      (from, to) = (copy @title, "Archive {@count}")
      var moved = copy @original
      if renames { moved.heading = "Archived {@count}" }
      if cuts_first { _ = @wiki.save("Ann", from, []) } else { _ = @put("Ann", to, moved) }
      for tampering in meanwhile { @tamper(tampering) }
      if not cuts_first { _ = @wiki.save("Ann", from, []) } else { _ = @put("Ann", to, moved) }
      (@title, @original) = (to, moved)
      expect @wiki.section_ids(@title) == [@id]
      return
    }
    :blank_and_revert(meanwhile) => {
      _ = @wiki.save("Di", @title, [])
      for tampering in meanwhile { @tamper(tampering) }
    }
  }

  if event is not :tamper(_) { expect @put("Bo", copy @title, copy @original) == @id }
}

test "a section stays with its discussion, whatever is done to copies of it" (
  has_older_section: Bool,
  events: List<Event>,
) {
  var world = World { wiki: Wiki() }
  if has_older_section { _ = world.put("Mal", "Sandbox true", Thread {}) }
  world.original = world.changed(Thread {}, :add(true), "Bo")
  world.id = world.put("Bo", "Talk", copy world.original)
  for event in events {
    world.play(event)
    expect world.wiki.state.section(world.id).heading == world.original.heading
  }
}

const note = ":Remember this. {signed("Mal", 3)}"

test "a copy on the same page doesn't keep the subscribers when it loses their comments" {
  var wiki = discussion()
  id = wiki.section_ids("Talk")[0]
  _ = wiki.save("Mal", "Talk", [tea, question, answer, note, tea, question, answer])
  _ = wiki.save("Mal", "Talk", ["== Notes ==", note, tea, question, answer])
  expect wiki.section_ids("Talk")[1] == id
}

test "nor does a copy on either side of a move that's been undone" {
  var wiki = discussion()
  id = wiki.section_ids("Talk")[0]
  for (title, lines) in [
    ("Other", [tea, question]),
    ("Talk", ["", ""]),
    ("Talk", [tea, question]),
  ] {
    _ = wiki.save("Mal", title, lines)
  }

  (emptied, kept) = each(("Talk", "Other"), ("Other", "Talk"))
  _ = wiki.save("Mal", emptied, [tea, note])
  expect wiki.section_ids(emptied) != [id] and wiki.state.section(id).page == kept
}

test "a copy that's all that's left of a section stays that section, whatever it loses" {
  var wiki = discussion()
  ids = wiki.section_ids("Talk")
  _ = wiki.save("Bo", "Archive", ["== Old ==", question, note])
  _ = wiki.save("Ann", "Talk", [])
  expect wiki.state.heading_of(ids[0]) == "Old"
  _ = wiki.save("Bo", "Archive", ["== Notes ==", note])
  expect wiki.section_ids("Archive") == ids and wiki.state.heading_of(ids[0]) == "Notes"
}

test "a copy doesn't stop a section from being archived without its heading and its opening" {
  var wiki = discussion()
  ids = wiki.section_ids("Talk")
  _ = wiki.save("Mal", "Sandbox", [tea, question, answer])
  _ = wiki.save("Ann", "Talk", [])
  _ = wiki.save("Ann", "Archive", ["== Old ==", answer])
  expect wiki.section_ids("Archive") == ids
}

test "a section that quotes a removed one doesn't take its place when it's restored" {
  var wiki = discussion()
  ids = wiki.section_ids("Talk")
  for text in [tea, "{tea}\n{question}", ""] { _ = wiki.save("Mal", "Sandbox", [text]) }
  _ = wiki.save("Di", "Talk", [])
  for heading in [tea, "== Notes =="] { _ = wiki.save("Mal", "Sandbox", [heading, question]) }
  _ = wiki.save("Bo", "Talk", [tea, question])
  expect wiki.section_ids("Talk") == ids
}

// What follows draws the ways to move a discussion, and what's left in its place.
type Note = nothing | unsigned | signed | two_signed | renamed_and_signed

// Where the discussion stands on its first page.
type Setting = alone | with_subsection | under_opened | under_bare | before_sibling

data Move { cuts_first: Bool, renames: Bool, reorders: Bool, note: Note, is_copied_meanwhile: Bool }
type Moves = List<Move> where 1 <= it.size <= 3

fn post(editor: Str, number: Int) -> Text { "{"{number}".repeat(12)} {signed(editor, number)}" }

fn Note.lines(self, heading: Str, editor: Str, number: Int) -> List<Text> {
  match self {
    :nothing => [heading]
    :unsigned => [heading, "Moved."]
    :signed => [heading, post(editor, number)]
    :two_signed => [heading, post(editor, number), ":{post(editor, number + 1)}"]
    :renamed_and_signed => [heading.replace("= ", "= Was "), post(editor, number)]
  }
}

test "a discussion keeps its section however it's moved, and goes on in its new place" (
  setting: Setting,
  moves: Moves,
) {
  var wiki = Wiki(), title = "Talk", heading: Text = "=== Milk ==="
  var posts: List<Text> = [post("Ann", 0), post("Ann", 1)]
  var (above, below): (List<Text>, List<Text>) = match setting {
    :alone | :with_subsection => ([], [])
    :under_opened => ([tea, post("Ann", 2)], [])
    :under_bare => ([tea], [])
    :before_sibling => ([tea], ["=== Sugar ===", post("Ann", 2)])
  }

  part: List<Text> = if setting is :with_subsection {
    ["==== Part ====", post("Ann", 3)]
  } else {
    []
  }

  _ = wiki.save("Ann", title, above + [heading] + posts + part + below)

  // This paste is just what moving the whole of the outer section would be (README.md).
  seems_outer = setting is :under_bare and moves[0].renames and not moves[0].cuts_first
  id = wiki.section_ids(title)[if above.is_empty() or seems_outer { 0 } else { 1 }]
  for at, move in moves {
    (editor, to) = ("Di{at}", "Page {at}")
    left = above + move.note.lines(heading, editor, 10 * (at + 1)) + below
    if move.renames { heading = "== Pouring {at} ==" }
    if move.reorders { posts.reverse() }
    for page in if move.cuts_first { [title, to] } else { [to, title] } {
      _ = wiki.save(editor, page, if page == to { [heading] + posts + part } else { left })
      if move.is_copied_meanwhile { _ = wiki.save("Mal", "Sandbox {page}", [heading] + posts) }
    }

    (title, above, below) = (to, [], [])
    expect wiki.section_ids(title)[0] == id
    if seems_outer { break }  // Either section could then claim a second move.
  }

  // It's no mere copy, so it outlasts the comments that it came with.
  for lines in [posts + [post("Bo", 50)] + part, [post("Bo", 50)], [post("Bo", 50)]] {
    _ = wiki.save("Bo", title, [heading] + lines)
    expect wiki.section_ids(title)[0] == id
  }
}

test "a copy is a mere one again once the comments that were moved to it are put back" {
  var wiki = discussion()
  ids = wiki.section_ids("Talk")
  _ = wiki.save("Mal", "Talk", [tea, "Moved. {signed("Mal", 2)}"])
  _ = wiki.save("Mal", "Sandbox", ["== Notes ==", question, answer])
  _ = wiki.save("Ann", "Talk", [tea, question, answer])
  _ = wiki.save("Mal", "Sandbox", ["== Notes ==", note])
  expect wiki.section_ids("Talk") == ids and wiki.section_ids("Sandbox") != ids
}

test "a discussion is followed when its mover had just taken part in it, and signs with tildes" {
  var wiki = Wiki()
  _ = wiki.save("Ann", "Talk", [tea, "First or last? ~~~~"])
  _ = wiki.save("Bo", "Talk", [wiki.page("Talk").text, ":Last. ~~~~"])
  (ids, comments) = (wiki.section_ids("Talk"), wiki.ids("Talk"))
  (mover, moved) = (each("Ann", "Bo"), wiki.page("Talk").text.replace("Tea", "Pouring"))
  for title in each(["Talk", "Q"], ["Q", "Talk"]) {
    _ = wiki.save(mover, title, if title == "Q" { [moved] } else { [tea, "Moved. ~~~~"] })
  }

  expect wiki.section_ids("Q") == ids and wiki.ids("Q") == comments
  expect wiki.state.edits.count_by(it => it.list, "edits") == 0
}
