import error
import ./samples { answer, question, signed, stray, tea, Wiki, with_stray_line }

const altered = ":I resign. {signed("Bo", 1)}"

test "altered words don't become their signer's when he removes the line above them" {
  var wiki = with_stray_line("Mal")
  _ = wiki.save("Mal", "Talk", [tea, question, stray, altered])
  line = each(altered, altered.replace("I ", "I  "))
  _ = wiki.save("Mal", "Talk", [tea, question, stray, line])
  if line == altered { _ = wiki.save("Mal", "Sandbox", [stray, answer]) }
  _ = wiki.save("Bo", "Talk", [tea, question, line])
  [_, reply] = wiki.quotes("Talk") else panic("the page has two comments")
  expect reply.author is none and reply.saved_by == "Mal"
}

test "respacing a comment and removing the line above it doesn't alter it" {
  var wiki = with_stray_line("Mal")
  _ = wiki.save("Cy", "Talk", [tea, question, answer.replace("the cup", "the  cup")])
  [_, reply] = wiki.quotes("Talk") else panic("the page has two comments")
  expect reply.author == "Bo" and reply.saved_by == "Bo" and wiki.state.edits.size() == 0
}

type Who = bo | cy | mal
type Where = talk | archive
type Version = Int where 0 <= it <= 2
data Step { editor: Who, page: Where, version: Version, has_stray: Bool, is_respaced: Bool }

test "words are credited to whoever first saved them, however they're laid out later" (
  steps: List<Step>,
) {
  var wiki = with_stray_line("Mal"), first_savers = Map<Int, Text>.of_pairs([(0, "Bo")])
  _ = wiki.save("Bo", "talk", [tea, question, stray, answer])
  _ = wiki.save("Bo", "archive", [tea, question, stray, answer])
  for step in steps {
    words = answer.replace("cold", "{"so ".repeat(step.version)}cold")
    line = if step.is_respaced { words.replace("the cup", "the  cup") } else { words }
    editor = ["Bo", "Cy", "Mal"][Int(step.editor)]
    _ = wiki.save(editor, step.page.name, [
      tea,
      question,
      if step.has_stray { stray } else { "" },
      line,
    ])

    saver = first_savers.get_or_insert(step.version, editor)
    [_, reply] = wiki.quotes(step.page.name) else panic("the page has two comments")
    expect reply.saved_by == saver and reply.author == if saver == "Bo" { "Bo" } else { none }
  }
}

type Padding = Int where 0 <= it <= 4  // in steps of 400 KB
type Copies = Int where 0 <= it <= 9
type Pastes = List<(Padding, Copies)> where it.size <= 3

test "a page's comments never take 2 MiB more to show than the page, and a reply always fits" (
  pastes: Pastes,
) {
  var wiki = Wiki(), lines: List<Text> = [tea], padding_pasted = 0
  for at, (padding, copies) in pastes {
    gap = " ".repeat(400_000 * padding)
    _ = wiki.save("Mal", "Sandbox", ["a {gap}b {signed("Mal", at)}"])
    more = lines + List.filled(copies, "a b {signed("Mal", at)}")
    if padding_pasted + copies * gap.size > 2 << 20 {
      var attempt = copy wiki
      expect attempt.save("Mal", "Talk", more) fails error.Error { status: 422, .. }
      continue
    }

    padding_pasted += copies * gap.size
    lines = more + ["Stop that. {signed("Bo", at)}"]
    expect wiki.save("Bo", "Talk", lines).size == 1
    expect wiki.quotes("Talk").sum(it => it.text.size) <= wiki.page("Talk").text.size + (2 << 20)
  }
}
