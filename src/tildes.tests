fn signed(text: Str) -> Text {
  fill(text, find(text), "BO", Int.max_value()) else panic("there's no limit")
}

test signed {
  ""                                     => ""
  "~~~~"                                 => "BO"
  "é~~~~\n~~~~ \t\r\n:~~~~\n"            => "éBO\nBO \t\r\n:BO\n"
  "~~~~ ~~~~"                            => "~~~~ BO"
  "~ ~~~~"                               => "~ BO"
  "<nowiki>\n<!--\n~~~~\n-->\n</nowiki>" => "<nowiki>\n<!--\nBO\n-->\n</nowiki>"
}

test "other tildes are just text" {
  text = each("~~~", "~~~~~", "~~~~~~~~", "~~\n~~", "~~~~.", "~~~~\rx", "~~~~\u{a0}", "~~~~\u{c}")
  expect signed(text) == text
}

// Signs each line that ends in exactly four tildes, apart from any spaces, tabs or returns.
fn slowly_signed(text: Str, signature: Str) -> Text {
  lines = text.split('\n').map(line => {
    visible = line.trim_end_chars(ascii_set("\t\r "))
    words = visible.trim_end_chars("~")
    if visible.size - words.size == 4 {
      words + signature + line[visible.size..]
    } else {
      copy line
    }
  })

  lines.join("\n")
}

const pieces = ["~~~~", "~~~~\n", "~", "~~", "\n", " ", "\t", "\r", "a", "é"]

test "filling agrees with a slow model, and is refused just when it's over the limit" (
  picks: List<u8>,
  signature: Text,
) {
  text = picks.map(pick => pieces[Int(pick) % pieces.size]).join("")
  expected = slowly_signed(text, signature)
  expect fill(text, find(text), signature, expected.size) == expected
  expect fill(text, find(text), signature, expected.size - 1) is none
}
