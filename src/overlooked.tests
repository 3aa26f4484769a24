import ./samples { answer, question, signed, tea, Wiki }

const dashed = ":Never. {signed("[[User:Cy|Cy]] --", 1)}"

// Saves the page as the release did that overlooked Cy's signature.
fn save_as_before(edit wiki: Wiki, editor: Str, lines: [Text]) {
  text = lines.join("\n")
  _ = wiki.save_as(editor, "Talk", text, wikitext.parse_except(text, line => line == dashed[1..]))
}

test "an overlooked line stays nobody's, wherever it's stored and whoever moves it" {
  var wiki = Wiki()
  save_as_before(edit wiki, "Ann", [tea, question])

  // It's in no comment, or it's above Bo's answer, or it's part of his answer.
  (is_saved_alone, is_answered) = each((true, false), (true, true), (false, true))
  var lines: List<Text> = [tea, question, dashed]
  if is_saved_alone { save_as_before(edit wiki, "Mal", lines) }
  if is_answered {
    lines.push(answer)
    save_as_before(edit wiki, "Bo", lines)
  }

  for line in unrecorded(wiki.state) { wiki.state.overlooked.put(line, true) }
  expect wiki.state.overlooked.size() == 1 and unrecorded(wiki.state) == []

  (comments, editor) = (wiki.page("Talk").comments, each("Ann", "Bo", "Cy"))
  expect wiki.save(editor, "Talk", lines) == [] and wiki.page("Talk").comments == comments
  expect wiki.state.edits.size() == 0
  _ = wiki.save(editor, "Talk", [])
  expect wiki.save(editor, "Archive", lines) == [] and wiki.page("Archive").comments == comments

  // Cy's next reply has the same signature, and counts.
  added = wiki.save("Cy", "Archive", lines + [dashed.replace("Never", "Well, hardly ever")])
  expect added.size == 1 and not wiki.state.comment(added[0]).is_forged()
}

test "nothing that's saved now is overlooked" {
  var wiki = Wiki()
  _ = wiki.save("Cy", "Talk", [tea, question, ":Hmm.", dashed, answer])
  expect wiki.ids("Talk").size == 3 and unrecorded(wiki.state) == []
}
