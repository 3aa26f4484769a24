import ./samples { answer, discussion, question, signed, tea, Wiki }
import ./signatures

test "a save's new comment is found, with its parent" {
  var wiki = discussion()
  added = wiki.save("Cy", "Talk", [tea, question, ":Never. {signed("Cy", 2)}", answer])
  expect added == [wiki.ids("Talk")[1]]
  expect wiki.state.comment(added[0]).reply_to == wiki.ids("Talk")[0]
}

test "archiving, in either order, and restoring find nothing new" {
  var wiki = discussion()
  (ids, editor) = (wiki.ids("Talk"), each("Ann", "Bo", "Cy"))
  if each(true, false) { expect wiki.save(editor, "Talk", []) == [] }
  expect wiki.save(editor, "Archive", [tea, question, answer]) == []
  expect wiki.save(editor, "Talk", []) == [] and wiki.save(editor, "Archive", []) == []
  expect wiki.save(editor, "Talk", [tea, question, answer]) == [] and wiki.ids("Talk") == ids
}

test "a comment that's moved, indented, rewrapped or copied isn't new" {
  var wiki = discussion()
  ids = wiki.ids("Talk")
  rewrapped = "::Only if\n::the  cup is cold. {signed("Bo", 1)}"
  expect wiki.save("Bo", "Talk", [rewrapped, tea, question, answer]) == []
  expect wiki.ids("Talk") == [ids[1], ids[0], ids[1]]
}

test "the same words twice in one save are two comments, and each keeps its identity" {
  var wiki = discussion()
  done = "::Done. {signed("Cy", 2)}"
  added = wiki.save("Cy", "Talk", [tea, question, answer, done, done[1..]])
  expect added.size == 2
  expect wiki.save("Cy", "Talk", [tea, question, done[1..], answer, done]) == []
  expect wiki.ids("Talk")[1] == added[1] and wiki.ids("Talk")[3] == added[0]
}

test "a second comment in the same minute is new" {
  var wiki = discussion()
  again = ":Only if the cup is warm. {signed("Bo", 1)}"
  expect wiki.save("Bo", "Talk", [tea, question, again, answer]) == [wiki.ids("Talk")[1]]
}

test "a comment is forged unless its saver has the name that it's signed with" {
  var wiki = discussion()
  added = wiki.save("Cy", "Other", ["a {signed("Ann", 5)}", "b {signed("cY", 5)}"])
  expect added.map(id => wiki.state.comment(id).is_forged()) == [true, false]
}

// What follows draws a minute in which everyone signs with tildes, and has few words to choose
// from.
type Who = bo | cy
type Pick = Int where 0 <= it <= 2

const phrases = ["Done.", "Done now.", "Come along."]

type Chore =
  | open(Who, heading: Pick, words: Pick)
  | reply(Who, topic: Pick, under: Pick, words: Pick)
  | move(topic: Pick, to: Pick, cuts_first: Bool)
  | remove(topic: Pick)

data Backlog { wiki: Wiki, pages: List<List<List<Text>>> = [[], [], []] }  // of topics, of lines

// Returns the new comments.
fn Backlog.save(edit self, editor: Str, page: Size) -> List<CommentId> {
  added = @wiki.save(editor, "P{page}", @pages[page].flat_map(topic => copy topic))
  for edit topic in @pages[page] {
    for edit line in topic {
      line = line.replace("~~~~", signatures.write(editor, @wiki.tx.now))
    }
  }

  added
}

// Saves a page that has one more comment, which has to be new and to answer this line of the topic.
fn Backlog.post(edit self, editor: Who, page: Size, topic: Size, line: Size) {
  added = @save(editor.name, page)
  at = @pages[page][..topic].sum(lines => lines.size - 1) + line - 1
  ids = @wiki.ids("P{page}")
  expect added == [ids[at]]
  expect @wiki.state.comment(ids[at]).reply_to == if line == 1 { none } else { ids[at - 1] }
}

fn Backlog.removals(self) -> Int { @wiki.state.edits.count_by(it => it.list, "edits") }

test "each comment that's signed with tildes is new, and moving one is neither new nor a removal" (
  chores: List<(Pick, Chore)>,
) {
  var backlog = Backlog { wiki: Wiki() }
  for (page, chore) in chores {
    (size, removals) = (backlog.pages[page].size, backlog.removals())
    if size == 0 and chore is not :open(_, _, _) { continue }
    match chore {
      :open(editor, heading, words) => {
        sections = backlog.wiki.state.sections.size()
        backlog.pages[page].push(["== {heading} ==", "{phrases[words]} ~~~~"])
        backlog.post(editor, page, size, 1)
        expect backlog.wiki.state.sections.size() == sections + 1
      }
      :reply(editor, topic, under, words) => {
        edit lines = backlog.pages[page][topic % size]
        at = 1 + under % (lines.size - 1)
        lines.insert(at + 1, "{":".repeat(1 + lines[at].skip(0, ":"))}{phrases[words]} ~~~~")
        backlog.post(editor, page, topic % size, at + 1)
      }
      :move(topic, to, cuts_first) => {
        lines = backlog.pages[page].remove(topic % size)
        backlog.pages[to].push(lines)
        for changed in if cuts_first { [page, to] } else { [to, page] } {
          expect backlog.save("di", changed) == []
        }
      }
      :remove(topic) => {
        lines = backlog.pages[page].remove(topic % size)
        expect backlog.save("mal", page) == []

        // Where a move's comment had to be guessed, the one that Mal removes may seem to be a copy.
        if not chores.any(it => it.1 is :move(_, _, _)) {
          expect backlog.removals() == removals + lines.size - 1
        }

        continue
      }
    }

    expect backlog.removals() == removals
  }
}
