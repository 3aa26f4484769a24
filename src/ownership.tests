import sim
import ./attribution { Quote }
import ./layouts
import ./samples { answer, question, signed, stray, tea, Wiki, with_stray_line }

// Its text, if it's shown as this member's own.
fn Quote.words_of(self, member: Str) -> Text? {
  if @author == member { @text } else { none }
}

test "a line that was already there isn't part of the reply below it, wherever they go" {
  var wiki = with_stray_line("Cy")
  expect wiki.last_quote("Talk").words_of("Bo") == answer[1..]
  _ = wiki.save("Ann", "Archive", [tea, question, stray, answer])
  expect wiki.last_quote("Archive").words_of("Bo") == answer[1..]
  _ = wiki.save("Bo", "Talk", [tea, question, stray, answer.replace("cold", "hot")])
  expect wiki.last_quote("Talk").words_of("Bo") == answer[1..].replace("cold", "hot")
}

test "signing or removing that line doesn't alter the reply" {
  var wiki = with_stray_line("Cy")
  _ = wiki.save("Cy", "Talk", [tea, question, each("", "{stray} {signed("Cy")}"), answer])
  expect wiki.last_quote("Talk").words_of("Bo") == answer[1..] and wiki.state.edits.size() == 0
}

test "a line that's slipped in above a comment alters it" {
  var wiki = with_stray_line("Cy")
  _ = wiki.save("Mal", "Talk", [tea, question, stray, answer, ":I resign."])
  _ = wiki.save("Mal", "Talk", [tea, question, stray, ":I resign.", answer])
  expect wiki.last_quote("Talk").author is none and wiki.state.edits.size() == 1
}

test "a late signature covers all of the lines" {
  var wiki = Wiki()
  _ = wiki.save("Ann", "Talk", [tea, "One.", "Two."])
  ending = "Two.{each(" ", "\n")}{signed("Ann")}"
  _ = wiki.save("Ann", "Talk", [tea, "One.", ending])
  expect wiki.last_quote("Talk").words_of("Ann") == "One.\n{ending}"
}

test "a line isn't part of a reply that's put between it and the comment below" {
  var wiki = with_stray_line("Cy")
  reply = ":Never. {signed("Di", 2)}"
  _ = wiki.save("Di", "Talk", [tea, question, stray, reply, answer])
  id = wiki.ids("Talk")[1]
  expect wiki.state.wording(wiki.state.comment(id).fingerprint, id).text == reply[1..]
}

test "a reply isn't a late signature just because its words are also on the page unsigned" {
  var wiki = Wiki()
  lines: List<Text> = each(["Agreed.", tea, question, stray], [tea, question, ":Agreed.", stray])
  _ = wiki.save("Ann", "Talk", [tea, question])
  _ = wiki.save("Mal", "Talk", lines)
  _ = wiki.save("Bo", "Talk", lines + [":Agreed. {signed("Bo", 1)}"])
  expect wiki.last_quote("Talk").words_of("Bo") == "Agreed. {signed("Bo", 1)}"
}

test "an author doesn't take on someone's unsigned line by moving their comment below it" {
  var wiki = Wiki()
  _ = wiki.save("Bo", "Talk", [tea, answer])
  title = each("Talk", "Archive")
  _ = wiki.save("Mal", title, [tea, answer, stray])
  _ = wiki.save("Bo", title, [tea, stray, answer])
  expect wiki.last_quote(title).words_of("Bo") == answer[1..]
}

test "an author's own line stays theirs, though someone leaves an unsigned copy of it" {
  var wiki = Wiki()
  _ = wiki.save("Bo", "Talk", [tea, ":Hmm.", answer])
  _ = wiki.save("Mal", "Talk", [":Hmm.", tea, ":Hmm.", answer])
  _ = wiki.save("Bo", "Talk", [":Hmm.", tea, ":Hmm.", answer.replace("cold", "hot")])
  expect wiki.last_quote("Talk").words_of("Bo") == "Hmm.\n{answer[1..].replace("cold", "hot")}"
}

test "a line isn't part of a reply whose signature has a line to itself" {
  var wiki = Wiki()
  _ = wiki.save("Mal", "Talk", [tea, stray])
  _ = wiki.save("Bo", "Talk", [tea, stray, ":No.", ":{signed("Bo", 1)}"])
  expect wiki.last_quote("Talk").words_of("Bo") == "No.\n{signed("Bo", 1)}"
}

test "nor of one whose author also puts a note above it" {
  var wiki = Wiki()
  _ = wiki.save("Mal", "Talk", [tea, stray])
  _ = wiki.save("Bo", "Talk", [tea, ":(The next line is unsigned.)", stray, answer])
  expect wiki.last_quote("Talk").words_of("Bo") == answer[1..]
}

test "nor does it join a reply that's corrected, after it was respaced or left out of a copy" {
  var wiki = with_stray_line("Cy")
  (respaced, corrected) = (stray.replace(" ", "  "), answer.replace("cold", "so cold"))
  (title, line) = each(("Talk", respaced), ("Archive", stray))
  _ = wiki.save("Mal", "Talk", [tea, question, line, answer])
  _ = wiki.save("Mal", "Sandbox", [answer])
  wiki.wait(1h)
  _ = wiki.save("Bo", title, [tea, question, line, corrected])
  expect wiki.last_quote(title).words_of("Bo") == corrected[1..]
}

test "a reply keeps its own lines, though they quote an unsigned one or happen to match it" {
  var wiki = Wiki()
  _ = wiki.save("Mal", "Talk", [":Hmm.", tea, stray])
  _ = wiki.save("Bo", "Talk", [":Hmm.", tea, stray, ":Hmm.", ":You said:", stray, answer])
  expect wiki.last_quote("Talk").words_of("Bo") == "Hmm.\nYou said:\n{stray[1..]}\n{answer[1..]}"
}

test "a signer's earlier note stays out of a reply, though the page has its words further up" {
  var wiki = Wiki()
  further_up: List<Text> = each([stray, tea], [tea, stray, retort], [tea, stray[1..]])
  _ = wiki.save("Cy", "Talk", further_up)
  _ = wiki.save("Bo", "Talk", further_up + [stray, stray])
  _ = wiki.save("Bo", "Talk", further_up + [stray, stray, ":I said:", stray, answer])
  expect wiki.last_quote("Talk").words_of("Bo") == "I said:\n{stray[1..]}\n{answer[1..]}"
}

test "an author keeps their comment when they move its signature below an unsigned postscript" {
  var wiki = Wiki()
  _ = wiki.save("Bo", "Talk", [tea, "No. {signed("Bo")}", "P.S.", "Sorry."])
  _ = wiki.save("Bo", "Talk", [tea, "No.", "P.S.", "Sorry. {signed("Bo")}"])
  expect wiki.last_quote("Talk").words_of("Bo") == "No.\nP.S.\nSorry. {signed("Bo")}"
}

test "a line isn't part of a reply because another comment was broken to have the same one" {
  var wiki = Wiki()
  _ = wiki.save("Mal", "Talk", [tea, "{stray} Yes. {signed("Mal")}"])
  lines: List<Text> = [tea, stray, ":Yes. {signed("Mal")}", stray]
  _ = wiki.save("Mal", "Talk", lines)
  _ = wiki.save("Bo", "Talk", lines + [answer])
  expect wiki.last_quote("Talk").words_of("Bo") == answer[1..]
}

type Writer = mal | bo
type Writers = List<Writer> where it.size <= 5
type Later = respace | copy_alone | add_note | correct

// Bo's reply, and the lines above it. They're all at one depth, so they parse as one comment.
data Reply { lines: List<(Writer, Text)>, signs_alone: Bool, corrections: Int = 0 }

fn Reply.ending(self) -> Text {
  gap = if @signs_alone { "\n" } else { " " }
  "Only if the cup is at {@corrections} degrees.{gap}{signed("Bo", 1)}"
}

fn Reply.page(self) -> List<Text> { [tea] + @lines.map(line => copy line.1) + [@ending()] }

// What comes after Mal's last line.
fn Reply.own_text(self) -> Text {
  start = (@lines.find_last_where(line => line.0 is :mal) else -1) + 1
  (@lines[start..].map(line => copy line.1) + [@ending()]).join("\n")
}

test "a reply is just its author's lines below anyone else's, whatever is done to it" (
  writers: Writers,
  signs_alone: Bool,
  steps: List<Later>,
) {
  lines = List.filled_by(writers.size, at => (writers[at], "Line {at} by {writers[at].name}."))
  var wiki = Wiki(), reply = Reply { lines, signs_alone }
  _ = wiki.save("Mal", "Talk", [tea] + lines.filter(line => line.0 is :mal).map(line => line.1))
  _ = wiki.save("Bo", "Talk", reply.page())
  expect wiki.last_quote("Talk").words_of("Bo") == reply.own_text()

  for at, step in steps {
    match step {
      :respace => for edit line in reply.lines {
        if line.0 is :mal { line.1 = line.1.replace(" by", "  by") }
      }
      :copy_alone => _ = wiki.save("Mal", "Sandbox {at}", [reply.own_text()])
      :add_note => reply.lines.insert(0, (:bo, "Note {at}."))
      :correct => reply.corrections += 1
    }

    _ = wiki.save(if step is :respace { "Mal" } else { "Bo" }, "Talk", reply.page())
    expect wiki.last_quote("Talk").words_of("Bo") == reply.own_text()
  }
}

test "a reply keeps whichever lines it quotes from a list, and none of the list's own" (
  items: List<(Writer, Bool)>,
  quotes: List<Bool>,
) {
  var wiki = Wiki(), list: List<Text> = [tea]
  for (writer, is_yes) in items {
    list.push(if is_yes { ":I  agree." } else { ":No." })
    _ = wiki.save(if writer is :bo { "Bo" } else { "Mal" }, "Talk", list)
  }

  own = quotes.map(is_yes => copy if is_yes { "I agree." } else { "No." }) + [copy answer[1..]]
  _ = wiki.save("Bo", "Talk", list + own.map(line => ":{line}"))
  expect wiki.last_quote("Talk").words_of("Bo") == own.join("\n")
}

// Characters that one way of splitting or trimming a text drops, and another keeps.
const slippery = "\u{feff}\u{b}\u{c}\r\t \u{0}\u{85}\u{a0}\u{200b}\u{2028}\u{3000}:"

data Padding { picks: List<u8>, rest: Text }

fn Padding.text(self) -> Text {
  chars = slippery.char_list()
  @picks.map(pick => "{chars[Int(pick) % chars.size]}").join("") + @rest.replace("\n", "")
}

test "someone else's lines stay out of a reply, whatever characters they have" (
  paddings: List<(Padding, Padding)>,
  is_rebroken: Bool,
) {
  var wiki = Wiki()
  lines = paddings.map(((start, end)) => ": {start.text()} I am {end.text()}.")
  _ = wiki.save("Mal", "Talk", [tea] + lines)
  _ = wiki.save("Bo", "Talk", [tea] + lines + [answer])
  expect wiki.last_quote("Talk").words_of("Bo") == answer[1..]

  later = if is_rebroken { lines.map(line => line.replace(" I am", "\n:I\n:am")) } else { lines }

  // A break may leave tildes at the end of a line. They stay as text, since signing isn't
  // respacing.
  text = ([tea] + later + [answer]).join("\n")
  _ = wiki.save_as("Mal", "Talk", text, layouts.tell_apart(wiki.state, wikitext.parse(text)))
  _ = wiki.save("Bo", "Talk", [tea] + later + [answer.replace("cold", "hot")])
  expect wiki.last_quote("Talk").words_of("Bo") == answer[1..].replace("cold", "hot")
}

// What follows draws who saves each line of a discussion, and what's done to it before it's signed.
type Who = bo | cy | mal

data Written { words: Text, saver: Who, signature: Text = "", is_respaced: Bool = false }

fn Written.text(self) -> Text { "{@words} {@signature}".trim() }

type Step =
  | write(at: u8)
  | sign(at: u8)
  | sign_alone(at: u8)
  | respace(at: u8)
  | move(from: u8, to: u8)
  | remove(at: u8)

// Each line is as deep as the others, so a comment is parsed with all the unsigned ones above it.
fn page_of(lines: [Written]) -> List<Text> {
  [tea] + lines.map(line => {
    if not line.is_respaced { return ":{line.text()}" }
    "\n: {line.words.replace(" ", "  ")} {line.signature}\r"
  })
}

// The comment that ends at this line goes back as far as its signer's own unsigned lines do.
fn own_text(lines: [Written], end: Size, signer: Who) -> Text {
  other = lines[..end].find_last_where(line => line.saver != signer or line.signature != "")
  lines[(other else -1) + 1..=end].map(line => line.text()).join("\n")
}

fn first_text(wiki: Wiki, id: Str) -> Text {
  wording = wiki.state.wording(wiki.state.comment(id).fingerprint, id)
  wikitext.lines_of(wording.text).join("\n")
}

test "whoever signs late gets their own lines, and nobody else's" (steps: List<(Who, Step)>) {
  var wiki = Wiki(), lines = List<Written>()
  for number, (editor, step) in steps {
    // Only the lines below the last signature are touched.
    start = (lines.find_last_where(line => line.signature != "") else -1) + 1
    size = lines.size - start
    if size == 0 and step is not (:write(_) | :sign_alone(_)) { continue }
    (words, signature) = ("Line {"{number}".repeat(9)}", signed(editor.name, number))
    var end: Size? = none
    match step {
      :write(at) => lines.insert(start + Int(at) % (size + 1), Written { words, saver: editor })
      :sign(at) => end = start + Int(at) % size
      :sign_alone(at) => {
        end = start + Int(at) % (size + 1)
        lines.insert(start + Int(at) % (size + 1), Written { words: "", saver: editor })
      }
      :respace(at) => lines[start + Int(at) % size].is_respaced = true
      :move(from, to) => lines.swap(start + Int(from) % size, start + Int(to) % size)
      :remove(at) => _ = lines.remove(start + Int(at) % size)
    }

    if end is some(at) { lines[at].signature = signature }
    added = wiki.save(editor.name, "Talk", page_of(lines))
    if end is some(at) {
      expect added.map(id => first_text(wiki, id)) == [own_text(lines, at, editor)]
    }
  }
}

test "of the same words that two people saved, a late signature takes just its signer's" {
  var wiki = Wiki()
  (bos, mals): (List<Text>, List<Text>) = (["== Bo ==", stray], ["== Mal ==", stray])
  _ = wiki.save("Bo", "Talk", bos)
  _ = wiki.save("Mal", "Talk", each(bos + mals, mals + bos))
  (first, second) = each((bos, mals), (mals, bos))
  _ = wiki.save("Cy", "Talk", first + second)
  (signature, signs_first) = (signed("Bo", 1), each(true, false))
  ending: List<Text> = [":{signature}"]
  _ = wiki.save(
    "Bo",
    "Talk",
    if signs_first { first + ending + second } else { first + second + ending },
  )
  is_own = (if signs_first { first } else { second }) == bos
  expect wiki.last_quote("Talk").text
    == if is_own { "{stray[1..]}\n{signature}" } else { signature }
}

test "a line isn't taken for one's own if an earlier release saved it, or it came with a paste" {
  var wiki = Wiki()
  lines: List<Text> = [tea, question, stray]
  _ = wiki.save("Ann", "Talk", lines[..2])
  title = each("Talk", "Archive")
  _ = wiki.save("Bo", title, lines)
  if title == "Talk" {
    _ = wiki.state.pages.update(title, page => { page.saved_lines = none })
  }

  if each(true, false) { _ = wiki.save("Bo", title, ["Be kind."] + lines) }
  _ = wiki.save("Bo", title, lines + [":{signed("Bo", 1)}"])
  expect wiki.last_quote(title).words_of("Bo") == signed("Bo", 1)
}

type Paragraphs = Int where 0 <= it <= 2

// A step anywhere on the page, and so perhaps inside a comment.
type Intrusion =
  | reply(at: u8, Paragraphs)
  | write(at: u8)
  | sign(at: u8)
  | remove(at: u8)
  | archive
  | forget_savers

test "a new comment has what was typed with it, and no line that anyone else saved" (
  steps: List<(Who, Intrusion)>,
) {
  var wiki = Wiki(), lines = List<Written>(), title = "Talk"
  for number, (editor, step) in steps {
    (words, signature) = ("Line {"{number}".repeat(9)}", signed(editor.name, number))
    var typed = List<Written>(), end: Size? = none
    match step {
      :reply(pick, paragraphs) => {
        at = Int(pick) % (lines.size + 1)
        typed = List.filled_by(paragraphs + 1, n => Written { words: "{words}{n}", saver: editor })
        lines = lines[..at] + typed + lines[at..]
        end = at + paragraphs
      }
      :write(at) => lines.insert(Int(at) % (lines.size + 1), Written { words, saver: editor })
      :sign(at) => if not lines.is_empty() and lines[Int(at) % lines.size].signature == "" {
        end = Int(at) % lines.size
      }
      :remove(at) => if not lines.is_empty() { _ = lines.remove(Int(at) % lines.size) }
      :archive => if lines.any(line => line.signature != "" and line.saver != editor) {
        title = "Archive {number}"
      }
      :forget_savers => _ = wiki.state.pages.update(title, page => { page.saved_lines = none })
    }

    if end is some(at) { (lines[at].signature, lines[at].saver) = (signature, editor) }
    added = wiki.save(editor.name, title, page_of(lines))
    text = first_text(wiki, added.first() else continue)
    expect own_text(lines, end else panic("nothing was signed"), editor).ends_with(text)
    expect typed.all(line => text.contains(line.words))
  }
}

const paragraph = ":Milk scalds."
const retort = ":Nonsense. {signed("Cy", 2)}"

test "a reply keeps a first line that another comment has too" {
  var wiki = Wiki()
  (bos, cys): (List<Text>, List<Text>) = ([":Hello,", answer], [":Hello,", retort])
  _ = wiki.save("Bo", "Talk", [tea] + bos)
  _ = wiki.save("Cy", "Talk", [tea] + each(cys + bos, bos + cys))
  expect wiki.quotes("Talk").all(it => it.text.starts_with("Hello,\n"))
}

test "an author doesn't take someone's paragraph by moving or copying their comment below it" {
  var wiki = Wiki()
  _ = wiki.save("Bo", "Talk", [tea, paragraph, answer])
  (title, lines): (Str, List<Text>) = each(("Talk", [tea, paragraph, answer]), ("Other", []))
  _ = wiki.save("Cy", title, lines + [retort])
  expect wiki.save("Cy", "Talk", [tea, paragraph, retort, answer]) == []
  expect wiki.quotes("Talk").map(it => it.text) == [retort[1..], answer[1..]]
}

test "an author gets their paragraph back as they move a reply out of their comment" {
  var wiki = Wiki()
  _ = wiki.save("Bo", "Talk", [tea, paragraph, answer])
  _ = wiki.save("Cy", "Talk", [tea, paragraph, retort, answer])
  ending = each(answer, answer.replace("cold", "hot"))
  expect wiki.save("Bo", "Talk", [tea, paragraph, ending, retort]) == []
  expect wiki.quotes("Talk").map(it => it.text) == ["{paragraph[1..]}\n{ending[1..]}", retort[1..]]
}

test "an author keeps the paragraphs of a comment that someone else has archived" {
  var wiki = Wiki()
  for line in [":Milk burns.", paragraph] { _ = wiki.save("Bo", "Talk", [tea, line, answer]) }
  _ = wiki.save("Cy", "Archive", [tea, paragraph, answer])
  _ = wiki.save("Mal", "Talk", [tea, answer.replace("cold", "cool")])
  _ = wiki.save("Bo", "Archive", [tea, paragraph, answer.replace("cold", "hot")])
  expect wiki.quotes("Archive")[0].text.starts_with(paragraph[1..])
}

test "an earlier release's comment shows who saved its lines" {
  var wiki = Wiki()
  _ = wiki.save("Bo", "Talk", [tea, paragraph, answer])
  _ = wiki.state.pages.update("Talk", page => { page.saved_lines = none })
  editor = each("Bo", "Cy")
  _ = wiki.save(editor, "Talk", [tea, paragraph, ":{signed(editor, 5)}", answer])
  expect wiki.quotes("Talk")[0].text.starts_with(paragraph[1..]) == (editor == "Bo")
}

test "a late signature gets lines that had run into the comment below them" {
  var wiki = Wiki()
  _ = wiki.save("Bo", "Talk", [tea, answer])
  _ = wiki.save("Cy", "Talk", [tea, ":One.", ":Nonsense.", answer])
  _ = wiki.save("Cy", "Talk", [tea, ":One.", retort, answer])
  expect wiki.quotes("Talk").map(it => it.text) == ["One.\n{retort[1..]}", answer[1..]]
}

test "replies that break up someone's paragraph don't take its parts" (breaks: [Bool; 3]) {
  var wiki = Wiki(), text = "", expected = List<Text>()
  words: List<Text> = ["Milk", "scalds.", "So", "pour it last. {signed("Bo", 1)}"]
  _ = wiki.save("Bo", "Talk", [tea, words.join(" ")])
  for at, word in words {
    text.add("{word} ")
    if breaks.get(at) != true { continue }
    expected.push("No, {at}. {signed("Cy", 2)}")
    text.add("\nNo, {at}. {signed("Cy", 2)}\n")
  }

  added = wiki.save("Cy", "Talk", [tea, text])
  expect added.filter(id => not wiki.state.comment(id).is_forged()).map(id => first_text(wiki, id))
    == expected
}

test "a line that someone else has cut short isn't part of a late signature" {
  var wiki = Wiki()
  editor = each("Bo", "Mal")
  _ = wiki.save("Bo", "Talk", [tea, "I resign if this passes."])
  _ = wiki.save(editor, "Talk", [tea, "I resign"])
  _ = wiki.save("Bo", "Talk", [tea, "I resign", signed("Bo", 1)])
  expect wiki.quotes("Talk")[0].text.starts_with("I resign") == (editor == "Bo")
}

// What it takes to split Bo's reply from Di's list above it. Reading a line's words allocates, and
// so does keeping count of them, so the bytes show that work without a clock.
fn bytes_to_split(list: [Text], reply: [Text]) -> Int {
  var wiki = Wiki()
  _ = wiki.save("Di", "Talk", list)
  (text, bo) = ((list + reply).join("\n"), Person { id: "Bo", name: "Bo" })
  outline = wikitext.parse(text)
  ownership = Ownership(wiki.state, wiki.page("Talk"), text, outline, bo)
  (written, own) = (outline.comments[0], reply.map(line => wikitext.unindented(line)).join("\n"))
  expect ownership.trim(written).text == own and ownership.split_new(written).1 == own
  sim.bytes_allocated(() => _ = (ownership.trim(written), ownership.split_new(written)))
}

test "someone else's list takes no more work to leave out of a reply when its lines differ" {
  list = List.filled_by(1_000, number => ":line {number.zero_pad(3)}")
  expect bytes_to_split(list, [answer]) == bytes_to_split(List.filled(1_000, list[0]), [answer])
}

test "nor does that work depend on anything else that the list says" (
  items: List<List<u8>>,
  paragraphs: Paragraphs,
) {
  marker = each("", ":", "*")
  lines = items.map(words => "Item" + words.map(word => " {word}").join(""))
  reply = List.filled_by(paragraphs, at => "{marker}Point {at}.") + ["{marker}{answer[1..]}"]
  expect bytes_to_split(lines.map(line => marker + line), reply)
    == bytes_to_split(lines.map(line => marker + "x".repeat(line.size)), reply)
}
