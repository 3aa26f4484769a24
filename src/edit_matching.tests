import ./samples { answer, discussion, long_stray, question, signed, tea, Wiki, with_stray_line }
import ./wikitext

const corrected = answer.replace("cold", "cool")
const rewritten = ":On second thoughts, never. {signed("Bo", 1)}"

test "an edit isn't new, whoever makes it, and nor is undoing it" {
  var wiki = discussion()
  (ids, editor) = (wiki.ids("Talk"), each("Bo", "Cy"))
  signed_again = corrected.replace("09:01", "09:30")
  edited = each(corrected, rewritten, signed_again, rewritten[1..])
  expect wiki.save(editor, "Talk", [tea, question, edited]) == [] and wiki.ids("Talk") == ids
  expect wiki.save(editor, "Talk", [tea, question, answer]) == [] and wiki.ids("Talk") == ids
}

test "a comment that's replaced by another with a new time is new" {
  var wiki = discussion()
  expect wiki.save("Bo", "Talk", [tea, question, rewritten.replace("09:01", "09:30")]).size == 1
}

test "a long signature doesn't make unlike comments alike" {
  var wiki = Wiki()
  bo = `<span style="font-family: serif; color: darkslateblue">[[User:Bo|Bo]]</span>`
  _ = wiki.save("Bo", "Talk", [tea, "First. {signed(bo, 1)}"])
  expect wiki.save("Bo", "Talk", [tea, "Never mind! {signed(bo, 30)}"]).size == 1
}

test "an edit is told from a second comment in the same minute and place" {
  var wiki = discussion()
  id = wiki.ids("Talk")[1]
  expect wiki.save("Bo", "Talk", [tea, question, rewritten, corrected]) == [wiki.ids("Talk")[1]]
  expect wiki.ids("Talk")[2] == id
}

test "a section that's corrected and renamed as it's archived has nothing new" {
  var wiki = discussion()
  (ids, editor) = (wiki.ids("Talk"), each("Ann", "Bo", "Cy"))
  if each(true, false) { _ = wiki.save(editor, "Talk", []) }
  lines = ["== Milk ==", question.replace("milk", "cream"), corrected]
  expect wiki.save(editor, "Archive", lines) == [] and wiki.ids("Archive") == ids
}

test "a comment that's rewritten as it's restored isn't new" {
  var wiki = discussion()
  _ = wiki.save("Cy", "Talk", [tea, question])
  expect wiki.save("Bo", "Talk", [tea, question, rewritten]) == []
}

test "like words on another page are a second comment, but only while the first is fresh" {
  var wiki = discussion()
  other = ["== Coffee ==", "And for coffee? {signed("Cy")}"]
  _ = wiki.save("Cy", "Other", other)
  is_fresh = each(true, false)
  if not is_fresh { wiki.wait(1h) }
  expect wiki.save("Bo", "Other", other + [corrected]).size == if is_fresh { 1 } else { 0 }
}

test "a comment that its author corrects as they move it isn't new, though the page has a copy" {
  var wiki = discussion()
  _ = wiki.save("Cy", "Archive", ["== Old ==", answer])
  has_company = each(true, false)
  if not has_company { wiki.wait(1h) }
  if each(true, false) { _ = wiki.save("Bo", "Talk", []) }
  lines: List<Text> = ["== Old ==", answer, tea, if has_company { question } else { "" }, corrected]
  expect wiki.save("Bo", "Archive", lines) == []
  expect wiki.ids("Archive").last() == wiki.ids("Archive")[0]
}

test "nor is it new when a copy has been rewritten" {
  var wiki = discussion()
  id = wiki.ids("Talk")[1]
  _ = wiki.save("Mal", "Sandbox", [answer])
  _ = wiki.save("Mal", "Sandbox", [rewritten])
  wiki.wait(1h)
  expect wiki.save("Bo", "Archive", [corrected]) == [] and wiki.ids("Archive") == [id]
}

test "a planted forgery doesn't swallow the real comment" {
  var wiki = Wiki()
  _ = wiki.save("Ann", "Talk", [tea, question])
  _ = wiki.save("Mal", "Talk", [tea, question, rewritten])
  if each(true, false) { _ = wiki.save("Mal", "Talk", [tea, question]) }
  added = wiki.save("Bo", "Talk", [tea, question, answer])
  expect added.size == 1 and not wiki.state.comment(added[0]).is_forged()
}

test "a comment whose signature was misread keeps its flag, and isn't new when it's corrected" {
  // Before decorated signatures were read, this was recorded with its last word as the name.
  var wiki = Wiki()
  bold = "'''[[User:Bo|Bo]]'''"
  line = ":Only if the cup is cold. {signed(bold, 1)}"
  var outline = wikitext.parse("{tea}\n{line}")
  outline.comments[0].signature.name = bold
  ids = wiki.save_as("Bo", "Talk", "{tea}\n{line}", outline)

  (editor, title) = (each("Bo", "Cy"), each("Talk", "Archive"))
  if each(true, false) { _ = wiki.save(editor, "Talk", []) }
  edited = each(line, line.replace("cold", "cool"), line.replace("'''", ""))
  expect wiki.save(editor, title, [tea, edited]) == [] and wiki.ids(title) == ids
  expect wiki.state.comment(ids[0]).is_forged()

  signed_again = wiki.save("Bo", title, [tea, edited.replace("09:01", "09:30")])
  expect signed_again.size == 1 and not wiki.state.comment(signed_again[0]).is_forged()
}

test "other words under a borrowed signature are a forgery" {
  var wiki = discussion()
  if each(true, false) { wiki.wait(1h) }
  added = wiki.save("Mal", "Talk", [tea, question, answer, each(rewritten, corrected)])
  expect added.size == 1 and wiki.state.comment(added[0]).is_forged()
}

test "a fresh comment that's moved isn't new for losing or gaining an unsigned line" {
  had_stray = each(true, false)
  var wiki = if had_stray { with_stray_line("Mal", long_stray) } else { discussion() }
  archive: List<Text> = ["== Old ==", if had_stray { "" } else { long_stray }]
  _ = wiki.save("Cy", "Archive", archive)
  expect wiki.save("Bo", "Archive", archive + [answer]) == []
}

test "an unsigned line above a comment doesn't hide that it's only been corrected" {
  var wiki = with_stray_line("Mal", long_stray)
  (title, edited) =
    each(("Archive", answer.replace("cold", "hot")), ("Talk", corrected.replace("09:01", "09:30")))
  expect wiki.save(each("Bo", "Cy"), title, [tea, question, long_stray, edited]) == []
}

type Strays = List<Stray> where it.size <= 3
type Stray = short | long

data Move {
  is_forged: Bool,
  by_signer: Bool,
  cuts_first: Bool,
  is_corrected: Bool,
  is_fresh: Bool,
  lines_kept: Int,  // The rest of the lines above it are left behind.
}

fn stray_lines(strays: Strays, page: Str) -> List<Text> {
  List.filled_by(
    strays.size,
    at => "{if strays[at] is :long { long_stray } else { ":Hm." }} {page}{at}",
  )
}

test "a moved comment is the same one, whichever unsigned lines are above it on either page" (
  here: Strays,
  there: Strays,
  move: Move,
) {
  var wiki = Wiki()
  (above, archive) = (stray_lines(here, "a"), ["== Old =="] + stray_lines(there, "b"))
  _ = wiki.save("Di", "Archive", archive)
  _ = wiki.save("Di", "Talk", [tea] + above)
  ids = wiki.save(if move.is_forged { "Mal" } else { "Bo" }, "Talk", [tea] + above + [answer])

  // Sooner, a correction may be its author's second comment (NOTES.md).
  if not move.is_fresh or (move.is_corrected and not move.is_forged) { wiki.wait(1h) }
  mover = if move.by_signer { "Bo" } else { "Cy" }
  if move.cuts_first { _ = wiki.save(mover, "Talk", []) }
  kept = above.last_items(move.lines_kept.floor_mod(4))
  moved = if move.is_corrected { corrected } else { answer }
  expect wiki.save(mover, "Archive", archive + kept + [moved]) == [] and wiki.ids("Archive") == ids
}

test "an old comment that someone gives a future time doesn't swallow the real comment" {
  var wiki = discussion()
  _ = wiki.save("Mal", "Talk", [tea, question, answer.replace("09:01", "09:30")])
  _ = wiki.save("Mal", "Talk", [tea, question])
  added = wiki.save("Bo", "Talk", [tea, question, rewritten.replace("09:01", "09:30")])
  expect added.size == 1 and not wiki.state.comment(added[0]).is_forged()
}

// What Mal leaves under Ann's question, on her page or on another.
data Plant { is_on_talk: Bool, words: Planted?, has_future_time: Bool }
type Planted = bos | like_bos | mals

test "whatever others have saved under a signature, its signer's own new words are announced" (
  plants: List<Plant>,
) {
  var wiki = discussion()
  for plant in plants {
    line = match plant.words {
      some(:bos) => answer
      some(:like_bos) => corrected
      some(:mals) => ":I resign. {signed("Bo", 1)}"
      none => ""
    }

    timed = if plant.has_future_time { line.replace("09:01", "09:30") } else { line }
    _ = wiki.save("Mal", if plant.is_on_talk { "Talk" } else { "Sandbox" }, [tea, question, timed])
  }

  added = wiki.save("Bo", "Talk", [tea, question, rewritten.replace("09:01", "09:30")])
  expect added.size == 1 and not wiki.state.comment(added[0]).is_forged()
}

test "a comment that's signed again isn't new because its parent is corrected too" {
  var wiki = discussion()
  lines = [tea, question.replace("milk", "cream"), corrected.replace("09:01", "09:30")]
  expect wiki.save(each("Bo", "Cy"), "Talk", lines) == []
}

type Touch = untouched | corrected | rewritten | put_back
type Thread = List<(Touch, Indent)> where 1 <= it.size <= 5
type Indent = Int where 0 <= it <= 2

test "a comment that's signed again is the same one, whatever is done to those around it" (
  thread: Thread,
  pick: u8,
) {
  var saves = List<List<Text>>.filled(3, [tea])
  for at, (touch, indent) in thread {
    (words, signature) = ("{":".repeat(indent)}{"{at}".repeat(20)}", signed("Bo", at))
    line = "{words} {signature}"
    saves[0].push(line)
    saves[1].push(if touch is :put_back { "{words}! {signature}" } else { line })
    saves[2].push(match touch {
      _ if at == Int(pick) % thread.size => "{words} {signed("Bo", 30)}"
      :untouched | :put_back => line
      :corrected => "{words}? {signature}"
      :rewritten => "{":".repeat(indent)}Never mind. {signature}"
    })
  }

  var wiki = Wiki()
  ids = wiki.save("Bo", "Talk", saves[0])
  for lines in saves[1..] {
    expect wiki.save("Bo", "Talk", lines) == [] and wiki.ids("Talk") == ids
  }
}

test "a comment that was flagged for its ornament keeps its flag, and isn't announced" {
  var wiki = Wiki()
  line = ":Only if the cup is cold. {signed("[[User:Bo]] ★", 1)}"
  var outline = wikitext.parse(line)
  outline.comments[0].signature.name = "★"
  ids = wiki.save_as("Bo", "Talk", line, outline)
  edited = each(line, line.replace("the cup", "the\n:cup"), line.replace("cold", "cool"))
  expect wiki.save("Bo", "Talk", [edited]) == [] and wiki.ids("Talk") == ids
  expect wiki.state.comment(ids[0]).is_forged()
}

const other_topic: List<Text> = ["== Sugar ==", "One lump? {signed("Cy")}"]
const done = ":Done. ~~~~"

// Bo has just answered Ann, with tildes. Returns his line as it's stored.
fn with_done() -> (Wiki, Text) {
  var wiki = Wiki()
  _ = wiki.save("Ann", "Talk", [tea, question])
  _ = wiki.save("Cy", "Talk", [tea, question] + other_topic)
  _ = wiki.save("Bo", "Talk", [tea, question, done] + other_topic)
  (wiki, wiki.page("Talk").text.lines()[2])
}

test "what tildes sign is an edit if it replaces its author's comment, or moves it on the page" {
  var (wiki, _) = with_done()
  id = wiki.ids("Talk")[1]
  lines: List<Text> = each(
    [tea, question, ":Never mind. ~~~~"] + other_topic,
    [tea, question.replace("milk", "cream"), ":Never mind. ~~~~"] + other_topic,
    [tea, question] + other_topic + [done],
  )
  expect wiki.save("Bo", "Talk", lines) == [] and wiki.ids("Talk").has(id)
}

test "it's new if the same save only edits, archives or withdraws the first" {
  var (wiki, stored) = with_done()
  (above, reply): (List<Text>, Str) = each(
    ([tea, question, stored.replace("Done", "Done now")], done),
    ([tea, question, ":Done now. ~~~~"], done),
    ([], done),
    ([tea, question], ":Two, please. ~~~~"),
  )
  added = wiki.save("Bo", "Talk", above + other_topic + [reply])
  expect added == wiki.ids("Talk").last_items(1)
}

test "it's new if the first left in an earlier save" {
  var (wiki, _) = with_done()
  _ = wiki.save(each("Bo", "Mal"), "Talk", [tea, question])
  expect wiki.save("Bo", each("Talk", "Other"), [tea, question, done]).size == 1
}

test "a pasted signature is a copy, even beside the same words with tildes" {
  var (wiki, stored) = with_done()
  id = wiki.ids("Talk")[1]
  added = wiki.save("Bo", "Talk", [tea, question, stored] + other_topic + [stored, done])
  expect wiki.ids("Talk")[3..] == [id] + added and added.size == 1
}

test "a comment that's signed again with tildes isn't new, and doesn't swallow the next" {
  var wiki = discussion()
  _ = wiki.save("Cy", "Talk", [tea, question, answer] + other_topic)
  expect wiki.save("Bo", "Talk", [tea, question, ":Only if the cup is cool. ~~~~"] + other_topic)
    == []
  more: List<Text> = [wiki.page("Talk").text, ":Only if the tea is cool. ~~~~"]
  expect wiki.save("Bo", "Talk", more).size == 1
}
