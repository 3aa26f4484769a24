import ./samples { answer, discussion, question, signed, tea }

test "a copy that an earlier release stored isn't taken for the original" {
  var wiki = discussion()
  (id, note) = (wiki.section_ids("Talk")[0], ":Remember this. {signed("Mal", 3)}")
  _ = wiki.save("Mal", "Sandbox", ["== Notes ==", question, note])

  // That release kept no pastes, and let the last save overwrite the section's row.
  _ = wiki.state.pages.update("Sandbox", page => { page.sections[0].paste = none })
  wiki.state.sections.put(id, wiki.state.section_on("Sandbox", id) else panic("it was copied"))
  for (section, original) in misplaced_originals(wiki.state) {
    wiki.state.sections.put(section, original)
  }

  expect wiki.state.heading_of(id) == "Tea" and misplaced_originals(wiki.state) == []
  _ = wiki.save("Mal", "Sandbox", ["== Notes ==", question, note])
  expect wiki.section_ids("Sandbox") == [id]
  _ = wiki.save("Mal", "Sandbox", ["== Notes ==", note])
  _ = wiki.save("Ann", "Archive", [tea, question, answer])
  expect wiki.section_ids("Sandbox") != [id] and wiki.section_ids("Archive") == [id]
}
