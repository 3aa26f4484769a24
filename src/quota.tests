import ./samples { discussion, signed, Wiki }

test "a member who has added too much can still save what adds nothing, and starts again next day" {
  var wiki = discussion()
  charge(edit wiki.state, "Cy", wiki.tx.now, 0, bytes_per_day)
  same: List<Text> = [wiki.page("Talk").text]
  expect wiki.save("Cy", "Talk", same) == []
  expect wiki.save("Cy", "Talk", same + ["Hello. {signed("Cy")}"]) fails error.Error {
    status: 429,
    ..,
  }

  expect wiki.save("Bo", "Other", ["Goodbye. {signed("Bo", 5)}"]).size == 1
  wiki.wait(24h)
  expect wiki.save("Cy", "Another", ["Again. {signed("Cy", 5)}"]).size == 1
}

fn used_by(wiki: Wiki, member: Str) -> Int { wiki.state.usage.get(member)?.bytes else 0 }

test "pasting one's own comments is charged for what each takes, and not just for its text" {
  var wiki = Wiki()
  lines = List.filled_by(100, at => "{at} {signed("Bo")}")
  _ = wiki.save("Bo", "Talk", lines)
  before = used_by(wiki, "Bo")
  _ = wiki.save("Bo", "Copy", lines)
  expect used_by(wiki, "Bo") - before >= 100 * 200
}
