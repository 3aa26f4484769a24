// Draws the line breaks of a text whose words never change.
import ./samples { signed, tea, Wiki }
import ./wikitext { single_spaced }

// For each word, whether a line break follows it.
type Breaks = [Bool; 6]

fn laid_out(words: [Text], breaks: Breaks) -> Text {
  var text = ""
  for at, word in words {
    text.add("{word}{if breaks.get(at) == true { "\n" } else { " " }}")
  }

  text.trim()
}

const mals: List<Text> = ["I", "am", "foolish."]
const bos: List<Text> = ["Only", "if", "cold.", signed("Bo", 1)]

test "a reply is its author's just while a line break keeps the unsigned words out of it" (
  layouts: List<Breaks>,
  is_moved: Bool,
) {
  var wiki = Wiki(), text: Text = "{mals.join(" ")}\n{bos.join(" ")}", was_apart = true
  _ = wiki.save("Mal", "Talk", [tea, mals.join(" ")])
  ids = wiki.save("Bo", "Talk", [tea, text])
  for breaks in layouts {
    (is_apart, entries) = (breaks[mals.size - 1], wiki.state.edits.size())
    text = laid_out(mals + bos, breaks)
    expect wiki.save("Mal", "Talk", [tea, text]) == [] and wiki.ids("Talk") == ids
    quote = wiki.quotes("Talk")[0]
    if is_apart {
      expect quote.author == "Bo" and single_spaced(quote.text) == bos.join(" ")
    } else {
      expect quote.author is none and quote.saved_by == "Mal"
    }

    if is_apart or was_apart {
      expect wiki.state.edits.size() == entries + if is_apart == was_apart { 0 } else { 1 }
    }

    was_apart = is_apart
  }

  // Bo doesn't take on Mal's words when he next corrects his own, here or elsewhere.
  if not was_apart { return }
  wiki.wait(1h)
  title = if is_moved { "Archive" } else { "Talk" }
  expect wiki.save("Bo", title, [tea, text.replace("cold", "cool")]) == []
  expect single_spaced(wiki.quotes(title)[0].text) == bos.join(" ").replace("cold", "cool")
}

test "each copy is signed as its own last line says, and is its saver's only if that names them" (
  saves: List<(Breaks, Breaks?)>,
) {
  var wiki = Wiki()
  words: List<Text> = ["I", "resign.", "[[User:Mal]]", "·", signed("[[User talk:Bo]]", 1)]
  for (first, second) in saves {
    layouts: List<Breaks> = if second is some(more) { [first, more] } else { [first] }
    _ = wiki.save("Mal", "Talk", layouts.map(breaks => laid_out(words, breaks)))
    shown = wiki.quotes("Talk").map(quote => "{quote.signed_as}, by {quote.author else "nobody"}")
    for at, breaks in layouts {
      expect shown[at] == if breaks[2] or breaks[3] { "Bo, by nobody" } else { "Mal, by Mal" }
    }
  }
}
