import ./samples { answer, discussion, question, signed, tea, Wiki }

const altered = answer.replace("cold", "hot")

fn log_of(wiki: Wiki) -> List<Text> {
  wiki.state.edits.all().values().map(row => {
    "{row.editor.name} {row.kind.name} {wiki.state.comment(row.comment).signature.name}"
  })
}

test "changing, removing or forging someone's words is logged" {
  var wiki = discussion()
  _ = wiki.save("Mal", "Talk", [tea, altered, "I resign. {signed("Cy")}"])
  expect log_of(wiki) == ["Mal reworded Bo", "Mal forged Cy", "Mal removed Ann"]
}

test "editing one's own words, or only the layout of others', isn't" {
  var wiki = discussion()
  _ = wiki.save("Bo", "Talk", [tea, question, altered])
  _ = wiki.save("Cy", "Talk", [
    "== Milk ==",
    ":{altered}",
    question.replace("the milk", "the  milk"),
  ])
  _ = wiki.save("Bo", "Talk", [tea, question])
  expect log_of(wiki) == []
}

test "putting back words that their author withdrew is logged" {
  var wiki = discussion()
  _ = wiki.save("Bo", "Talk", [tea, question, altered])
  _ = wiki.save("Mal", "Talk", [tea, question, answer])
  expect log_of(wiki) == ["Mal reworded Bo"]
}

test "archiving is a move in either order, and an edit on the way is still logged" {
  var wiki = discussion()
  if each(true, false) { _ = wiki.save("Ann", "Talk", []) }
  _ = wiki.save("Ann", "Archive", [tea, question, altered])
  _ = wiki.save("Ann", "Talk", [])
  expect log_of(wiki).sorted() == ["Ann moved Bo", "Ann pasted Bo", "Ann reworded Bo"]
}

test "a removal stays one when it's undone, or when someone else rescues the comment" {
  var wiki = discussion()
  _ = wiki.save("Mal", "Talk", [tea, question])
  (editor, title) = each(("Mal", "Talk"), ("Bo", "Talk"), ("Cy", "Archive"))
  _ = wiki.save(editor, title, wiki.page(title).text.lines().map(line => copy line) + [answer])
  _ = wiki.save("Mal", "Hidden", [answer])
  expect log_of(wiki)[0] == "Mal removed Bo"
}

test "each copy of a comment is watched" {
  var wiki = discussion()
  _ = wiki.save("Bo", "Talk", [tea, question, answer, answer])
  _ = wiki.save("Mal", "Talk", [tea, question, altered, answer])
  _ = wiki.save("Mal", "Talk", [tea, question, altered])
  expect log_of(wiki) == ["Mal reworded Bo", "Mal removed Bo"]
}

test "archiving a comment as it stands isn't rewording it, though a copy has been altered" {
  var wiki = discussion()
  _ = wiki.save("Mal", "Sandbox", [answer])
  _ = wiki.save("Mal", "Sandbox", [altered])
  if each(true, false) { _ = wiki.save("Ann", "Talk", []) }
  _ = wiki.save("Ann", "Archive", [tea, question, answer])
  expect log_of(wiki).filter(entry => entry.contains("reworded")) == ["Mal reworded Bo"]
}

type Version = Int where 0 <= it <= 2

// Mal may save a version of Bo's answer in the sandbox before either half of Cy's move.
data Round { tampering: [Version?; 2], cuts_first: Bool, is_restored: Bool, corrects: Bool }

test "a mover is listed as rewording just when they change the words, whatever copies there are" (
  rounds: List<Round>,
) {
  var wiki = discussion(), title = "Talk", line: Text = answer, corrections = 0
  for at, round in rounds {
    destination = if round.is_restored and round.cuts_first { title } else { "Archive {at}" }
    if round.corrects {
      corrections += 1
      line = answer.replace("cold", "cold{corrections}")
    }

    for half, tampering in round.tampering {
      if tampering is some(version) {
        _ = wiki.save("Mal", "Sandbox", [answer.replace("cold", "cold{"!".repeat(version)}")])
      }

      _ = if round.cuts_first == (half == 0) {
        wiki.save("Cy", title, [])
      } else {
        wiki.save("Cy", destination, [tea, line])
      }
    }

    title = destination
    expect log_of(wiki).count(entry => entry == "Cy reworded Bo") == corrections
  }
}

table Revision | line: Text | gist: Int {
  as_first     | answer     | 0
  corrected    | altered    | 0
  rewritten    | ":Never, as Mal's source is false. {signed("Bo", 1)}" | 1
  added_to     | ":Mal made that source up, and I can show that he did.\n{answer}" | 2
}

// What Mal does on one of two sandboxes, once Bo has revised his answer.
data Shuffle { sandbox: Bool, pastes: Bool }
type Shuffles = List<Shuffle> where it.size <= 3

test "words that leave a page are listed as an edit, unless like words are on another" (
  revision: Revision,
  before: Shuffles,
  after: Shuffles,
) {
  var wiki = discussion()
  _ = wiki.save("Mal", "Sandbox true", [answer])
  _ = wiki.save("Bo", "Talk", [tea, question, revision.line])
  lost = wiki.page("Talk").comments[1].fingerprint
  for at, shuffles in [before, after] {
    if at == 1 { _ = wiki.save("Mal", "Talk", [tea, question]) }
    for step in shuffles {
      _ = wiki.save("Mal", "Sandbox {step.sandbox}", if step.pastes { [answer] } else { [] })
    }
  }

  entries = wiki.state.edits.all().values().filter(entry => entry.before == lost)
  if revision.gist != 0 {
    expect entries.any(entry => not entry.kind.is_move and entry.editor.name == "Mal")
  } else if before.is_empty() {
    expect entries.any(entry => entry.page == "Talk" and entry.kind is :moved)
  }
}

test "archiving is still a move while a sandbox has older words, or when a note is added" {
  var wiki = discussion()
  _ = wiki.save("Mal", "Sandbox", [answer])
  _ = wiki.save("Bo", "Talk", [tea, Revision.rewritten.line])
  if each(true, false) { _ = wiki.save("Cy", "Talk", []) }
  note = each("", ":(This was moved here from the talk page, where it had been for a long time.)")
  _ = wiki.save("Cy", "Archive", [tea, note, Revision.rewritten.line])
  _ = wiki.save("Cy", "Talk", [])
  expect log_of(wiki).has("Cy moved Bo") and not log_of(wiki).has("Cy removed Bo")
}
