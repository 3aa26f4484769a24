import error
import ./samples { answer, discussion, question, signed, tea, Wiki }
import ./signatures
import ./wikitext

// What a save under Bo's signature may have to read: how many wordings, and how many bytes.
fn pile(wiki: Wiki) -> (Int, Int) {
  key = signatures.split(answer)?.1.key() else panic("the answer is signed")
  rows = wiki.state.wordings.all_with_key(it => it.signature, key)
  sizes = rows.map(row => row.read(wording => wording.above.size + wording.text.size))
  (sizes.size, sizes.sum())
}

// A save that's refused changes nothing.
fn attempt(edit wiki: Wiki, editor: Str, title: Str, lines: [Text]) -> Bool {
  var trial = copy wiki
  _ = trial.save(editor, title, lines) catch e {
    expect e is error.Error { status: 422, .. }
    return false
  }

  wiki = trial
  true
}

type Plant = long_forgery | below_long_line | respaced_copy | altered_copy

// Each of these is 9 MiB, where a real page would have to repeat it.
fn plant(edit wiki: Wiki, kind: Plant, number: Int) {
  (editor, title, filler) = ("Mal{number}", "Sandbox {number}", "{number}".repeat(9 << 20))
  stray = if kind is :below_long_line { filler } else { "Look {number}:" }
  _ = wiki.save(editor, title, [if kind is :altered_copy { answer } else { stray }])
  line = match kind {
    :long_forgery | :altered_copy => "{filler} {signed("Bo", 1)}"
    :below_long_line => answer[1..]
    :respaced_copy => answer[1..].replace("the cup", "the{" ".repeat(9 << 20)}cup")
  }

  is_saved = attempt(edit wiki, editor, title, [stray, line])
  expect is_saved or kind is :long_forgery | :altered_copy
}

test "whatever is planted under a signature, little piles up, and nothing honest is refused" {
  set_time_limit(120s)
  var wiki = discussion()
  for number in 0..2 { plant(edit wiki, each(Plant.all), number) }
  expect pile(wiki).1 <= (16 << 20) + answer.size

  second = ":On second thoughts, never. {signed("Bo", 1)}"
  expect wiki.save("Bo", "Talk", [tea, question, answer, second]).size == 1
  _ = wiki.save("Cy", "Archive", [tea, ":Unsigned."])
  expect wiki.save("Cy", "Archive", [tea, ":Unsigned.", answer, second]) == []
  expect wiki.save("Cy", "Talk", []) == [] and wiki.save("Cy", "Talk", [tea, answer]) == []
}

fn short_ones(from: Int, count: Size) -> List<Text> {
  List.filled_by(count, at => "No.{from + at} {signed("Bo", 1)}")
}

test "a signer has an allowance of their own, and a full one stops only new words" {
  var wiki = Wiki()
  (planter, other) = each(("Mal", "Bo"), ("Bo", "Mal"))
  outline = wikitext.parse(short_ones(0, 5_000).join("\n"))
  comments = outline.comments + wikitext.parse(short_ones(5_000, 4_999).join("\n")).comments
  _ = wiki.save_as(planter, "Sandbox", "", wikitext.Outline { ..outline, comments })
  expect not attempt(edit wiki, planter, "One", [answer, "Never! {signed("Bo", 1)}"])
  expect attempt(edit wiki, planter, "One", [answer]) and pile(wiki).0 == 10_000
  expect not attempt(edit wiki, planter, "Two", ["Never! {signed("Bo", 1)}"])
  expect attempt(edit wiki, other, "Two", ["Never! {signed("Bo", 1)}"])

  expect attempt(edit wiki, "Cy", "Archive", [":Unsigned."])
  expect wiki.save(planter, "Archive", [":Unsigned.", answer]) == [] and pile(wiki).0 == 10_001
  expect wiki.save(planter, "One", []) == [] and wiki.save(planter, "One", [answer]) == []
}
