import ./samples { answer, discussion, question, signed, tea }

test "a save's new comment is found, with its parent" {
  var wiki = discussion()
  added = wiki.save("Cy", "Talk", [tea, question, ":Never. {signed("Cy", 2)}", answer])
  expect added == [wiki.ids("Talk")[1]]
  expect wiki.state.comment(added[0]).reply_to == wiki.ids("Talk")[0]
}

test "archiving, in either order, and restoring find nothing new" {
  var wiki = discussion()
  (ids, editor) = (wiki.ids("Talk"), each("Ann", "Bo", "Cy"))
  if each(true, false) { expect wiki.save(editor, "Talk", []) == [] }
  expect wiki.save(editor, "Archive", [tea, question, answer]) == []
  expect wiki.save(editor, "Talk", []) == [] and wiki.save(editor, "Archive", []) == []
  expect wiki.save(editor, "Talk", [tea, question, answer]) == [] and wiki.ids("Talk") == ids
}

test "a comment that's moved, indented, rewrapped or copied isn't new" {
  var wiki = discussion()
  ids = wiki.ids("Talk")
  rewrapped = "::Only if\n::the  cup is cold. {signed("Bo", 1)}"
  expect wiki.save("Bo", "Talk", [rewrapped, tea, question, answer]) == []
  expect wiki.ids("Talk") == [ids[1], ids[0], ids[1]]
}

test "the same words twice in one save are two comments, and each keeps its identity" {
  var wiki = discussion()
  done = "::Done. {signed("Cy", 2)}"
  added = wiki.save("Cy", "Talk", [tea, question, answer, done, done[1..]])
  expect added.size == 2
  expect wiki.save("Cy", "Talk", [tea, question, done[1..], answer, done]) == []
  expect wiki.ids("Talk")[1] == added[1] and wiki.ids("Talk")[3] == added[0]
}

test "a second comment in the same minute is new" {
  var wiki = discussion()
  again = ":Only if the cup is warm. {signed("Bo", 1)}"
  expect wiki.save("Bo", "Talk", [tea, question, again, answer]) == [wiki.ids("Talk")[1]]
}

test "a comment is forged unless its saver has the name that it's signed with" {
  var wiki = discussion()
  added = wiki.save("Cy", "Other", ["a {signed("Ann", 5)}", "b {signed("cY", 5)}"])
  expect added.map(id => wiki.state.comment(id).is_forged()) == [true, false]
}
