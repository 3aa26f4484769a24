import ./quota
import ./samples { answer, question, tea, Wiki }

const vote = ":Support. ~~~~"

// An earlier release has saved these lines, and left their tildes as text.
fn with_old_page(lines: [Text]) -> Wiki {
  var wiki = Wiki()
  text = lines.join("\n")
  _ = wiki.save_as("Ann", "Talk", text, wikitext.parse(text))
  wiki
}

// Saves these lines as Cy, and returns the positions of those that her signature changed.
fn signed_lines(edit wiki: Wiki, title: Str, lines: [Text]) -> List<Int> {
  _ = wiki.save("Cy", title, lines)
  page = wiki.page(title)
  stored = page.text.split('\n').list()
  List.filled_by(lines.size, at => Int(at)).filter(at => stored[at] != lines[at])
}

test "an old line isn't its next editor's, whatever is done around it" {
  var wiki = with_old_page([tea, question, vote])
  lines: List<Text> = each(
    [tea, question, vote],
    [tea, question, answer, vote],
    [tea, question, "", "** Support.  ~~~~\r"],
    [vote, tea, question],
  )
  for title in ["Talk", "Archive", "Talk"] {
    expect signed_lines(edit wiki, title, lines) == []
    _ = signed_lines(edit wiki, title, [])
  }
}

test "nor is it the archiver's, who renames its section and corrects the comment above" {
  var wiki = with_old_page([tea, "Why? ~~~~", question, vote, vote])
  lines: List<Text> = ["== Old ==", "Why? ~~~~", question.replace("milk", "cream"), "", vote, vote]
  expect signed_lines(edit wiki, "Archive", ["An archive."] + lines) == []
}

test "the same words are signed when they're typed again" {
  lines: List<Text> = [tea, question, vote, vote, "Hello.", "~~~~"]
  var wiki = with_old_page(lines)
  expect signed_lines(edit wiki, "Talk", lines + ["One lump?", "~~~~", vote]) == [7, 8]
  expect signed_lines(edit wiki, "Talk", lines[..4] + [vote] + lines[4..]) == [4]
  expect signed_lines(edit wiki, "Other", [tea, answer, vote]) == [2]
}

test "whoever changes an old line's words signs it" {
  var wiki = with_old_page([tea, question, vote])
  expect signed_lines(edit wiki, "Talk", [tea, question, ":I support. ~~~~"]) == [2]
}

test "neither of two like lines is signed if either could be the old one" {
  var wiki = with_old_page([tea, question, vote])
  expect signed_lines(edit wiki, "Talk", ["== Ban ==", vote, tea, question, ":No. ~~~~", vote])
    == [4]
}

type Step = insert(at: u8, is_signed: Bool) | swap(u8, u8) | remove(u8) | archive

test "through any edits, just the lines that the saver typed are signed" (steps: List<Step>) {
  var lines: List<Text> = [tea, "Why? ~~~~", question, vote, vote, answer, vote, "~~~~"]
  var wiki = with_old_page(lines), title = "Talk"
  for number, step in steps {
    if lines.is_empty() { return }
    var typed = List<Int>()
    match step {
      :insert(pick, is_signed) => {
        at = Int(pick) % (lines.size + 1)
        lines.insert(at, if is_signed { ":No.{number} ~~~~" } else { "Note {number}" })
        if is_signed { typed.push(at) }
      }
      :swap(one, other) => lines.swap(Int(one) % lines.size, Int(other) % lines.size)
      :remove(pick) => _ = lines.remove(Int(pick) % lines.size)
      :archive => title = "Archive {number}"
    }

    expect signed_lines(edit wiki, title, lines) == typed
    lines = wiki.page(title).text.lines().map(line => copy line)
  }
}

test "the spots that a save adds count toward its quota" {
  (marked, plain) = (with_old_page([vote]), with_old_page([vote.replace("~", "x")]))
  expect quota.row_count(marked.state) == quota.row_count(plain.state) + 1
}
