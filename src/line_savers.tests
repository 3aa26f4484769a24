import ./samples { signed }

// The first three have the same words.
const spellings: List<Text> = [":So be it.", "#So  be it.", "\n* So be\tit. \r", ":No.", ":Yes."]

test "a line's copies are counted within its comment, however they're spaced" (
  comments: List<List<u8>>,
) {
  // The page's first line is in no comment.
  var text = "So be it.\n", expected: List<Int> = [0]
  for picks in comments {
    words = picks.map(pick => max(Int(pick) % spellings.size, 2))
    for at, pick in picks {
      text.add("{spellings[Int(pick) % spellings.size]}\n")
      expected.push(words[..at].count(other => other == words[at]))
    }

    text.add(":{signed("Bo")}\n")
    expected.push(0)
  }

  savers = Savers(State {}, Page {}, text, wikitext.parse(text), Person { id: "Bo", name: "Bo" })
  expect List.filled_by(expected.size, at => savers.copies_above(at)) == expected
}
