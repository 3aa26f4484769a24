import ./samples { answer, discussion, long_stray, question, signed, tea, Wiki }
import ./signatures

const forgery = ":I resign, and I was wrong all along. {signed("Bo", 5)}"
const corrected = forgery.replace("wrong", "mistaken")
const old_talk = "== Old talk =="

// Mal has signed Bo's name under Ann's question.
fn with_forgery() -> Wiki {
  var wiki = Wiki()
  _ = wiki.save("Ann", "Talk", [tea, question])
  _ = wiki.save("Mal", "Talk", [tea, question, forgery])
  wiki
}

test "a forgery that's edited as it's moved stays flagged, whoever moves it, when and where" {
  var wiki = with_forgery()
  (id, mover) = (wiki.ids("Talk")[1], each("Bo", "Cy", "Mal"))
  if each(true, false) { wiki.wait(1h) }
  if each(true, false) { _ = wiki.save(mover, "Talk", []) }
  above: List<Text> = if each(true, false) { [tea, question] } else { [old_talk] }
  expect wiki.save(mover, "Archive", above + [corrected]) == []
  expect wiki.ids("Archive").last() == id and wiki.last_quote("Archive").flag == :forged
}

test "it stays flagged where the other page has a copy already, or gets two" {
  var wiki = with_forgery()
  other = each(forgery, forgery.replace("along", "week"))
  if each(true, false) { _ = wiki.save("Mal", "Archive", [old_talk, other]) }
  _ = wiki.save(each("Bo", "Cy", "Mal"), "Archive", [old_talk, other, corrected])
  expect wiki.quotes("Archive").map(it => it.flag) == [:forged, :forged]
}

test "it stays flagged when a copy of it has been rewritten" {
  var wiki = with_forgery()
  _ = wiki.save("Mal", "Sandbox", [forgery])
  _ = wiki.save("Mal", "Sandbox", [":Testing. {signed("Bo", 5)}"])
  wiki.wait(1h)
  _ = wiki.save(each("Bo", "Cy", "Mal"), "Archive", [old_talk, corrected])
  expect wiki.quotes("Archive").map(it => it.flag) == [:forged]
}

test "it stays flagged in the place of the real comment whose signature it borrows" {
  var wiki = discussion()
  _ = wiki.save("Mal", "Sandbox", [forgery.replace("09:05", "09:01")])
  _ = wiki.save(each("Bo", "Cy", "Mal"), "Talk", [
    tea,
    question,
    corrected.replace("09:05", "09:01"),
  ])
  expect wiki.quotes("Talk").map(it => (it.author, it.flag)) == [("Ann", none), (none, :forged)]
}

test "its signer's other words are their own, and so are like words with a new time" {
  var wiki = with_forgery()
  own = each(answer.replace("09:01", "09:05"), corrected.replace("09:05", "09:30"))
  expect wiki.save("Bo", "Archive", [old_talk, own]).size == 1
  expect wiki.quotes("Archive").map(it => it.author) == ["Bo"]
}

test "a forged copy of a real comment doesn't stop its author from correcting it" {
  var wiki = discussion()
  _ = wiki.save("Mal", "Talk", [tea, question, answer, answer.replace("Only", "Never")])
  _ = wiki.save("Bo", "Talk", [tea, question, answer.replace("cold", "cool")])
  expect wiki.quotes("Talk").map(it => it.author) == ["Ann", "Bo"]
}

test "a fresh comment that's corrected as it's moved along with a forgery isn't new" {
  var wiki = with_forgery()
  _ = wiki.save("Bo", "Talk", [tea, question, forgery, answer])
  expect wiki.save("Bo", "Archive", [old_talk, corrected, answer.replace("cold", "cool")]) == []
}

test "it stays flagged when it's edited below a long unsigned line" {
  var wiki = Wiki()
  _ = wiki.save("Mal", "Talk", [tea, long_stray])
  _ = wiki.save("Mal", "Talk", [tea, long_stray, forgery])
  if each(true, false) { _ = wiki.save("Mal", "Archive", [old_talk, forgery]) }
  _ = wiki.save("Bo", "Archive", [wiki.page("Archive").text, tea, long_stray, corrected])
  expect wiki.last_quote("Archive").flag == :forged
}

test "words like a planted forgery stay flagged when they're signed with tildes" {
  var wiki = Wiki()
  signature = signatures.write("Bo", wiki.tx.now)
  _ = wiki.save("Mal", each("Talk", "Sandbox"), [tea, ":I support this. {signature}"])
  line = each(":I support this. ~~~~", ":I do support this. ~~~~")
  expect wiki.save("Bo", "Talk", [tea, line]) == []
  expect wiki.quotes("Talk").map(it => it.flag) == [:forged]
  expect wiki.save("Bo", "Other", [tea, ":Never. ~~~~"]).size == 1
}
