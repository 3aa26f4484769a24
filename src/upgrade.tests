import ./samples { answer, discussion, question, signed, tea }

test "a copy that an earlier release stored isn't taken for the original" {
  var wiki = discussion()
  (id, note) = (wiki.section_ids("Talk")[0], ":Remember this. {signed("Mal", 3)}")
  _ = wiki.save("Mal", "Sandbox", ["== Notes ==", question, note])

  // That release kept no pastes, and let the last save overwrite the section's row.
  _ = wiki.state.pages.update("Sandbox", page => { page.sections[0].paste = none })
  wiki.state.sections.put(id, wiki.state.section_on("Sandbox", id) else panic("it was copied"))
  for (section, original) in misplaced_originals(wiki.state) {
    wiki.state.sections.put(section, original)
  }

  expect wiki.state.heading_of(id) == "Tea" and misplaced_originals(wiki.state) == []
  _ = wiki.save("Mal", "Sandbox", ["== Notes ==", question, note])
  expect wiki.section_ids("Sandbox") == [id]
  _ = wiki.save("Mal", "Sandbox", ["== Notes ==", note])
  _ = wiki.save("Ann", "Archive", [tea, question, answer])
  expect wiki.section_ids("Sandbox") != [id] and wiki.section_ids("Archive") == [id]
}

test "a line break that was moved under an earlier release isn't the next editor's doing" {
  var wiki = discussion()
  (stray, link) = (":I am a fool.", signed("[[User talk:Bo]]", 5))
  (own, reply) = (":I resign. [[User:Mal]]", ":Last. {signed("Bo", 6)}")
  start: List<Text> = [tea, question, "{own} {link}", stray]
  _ = wiki.save("Mal", "Talk", start)
  _ = wiki.save("Bo", "Talk", start + [reply])
  moved = [tea, question, own, ":{link}", "{stray} {reply[1..]}"].join("\n")
  _ = wiki.save_as("Mal", "Talk", moved, wikitext.parse(moved))
  for layout in overlooked_layouts(wiki.state) { wiki.state.overlooked_layouts.put(layout, true) }

  (comments, editor) = (wiki.page("Talk").comments, each("Bo", "Cy"))
  entries = wiki.state.edits.size()
  expect wiki.save(editor, "Talk", [moved]) == [] and wiki.page("Talk").comments == comments
  expect wiki.state.edits.size() == entries
  expect wiki.save(editor, "Archive", [moved]) == [] and wiki.page("Archive").comments == comments
}
