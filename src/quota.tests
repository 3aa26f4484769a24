import ./samples { discussion, signed, Wiki }

test "a member who has added too much can still save what adds nothing, and starts again next day" {
  var wiki = discussion()
  charge(edit wiki.state, "Cy", wiki.tx.now, 0, bytes_per_day)
  same: List<Text> = [wiki.page("Talk").text]
  expect wiki.save("Cy", "Talk", same) == []
  expect wiki.save("Cy", "Talk", same + ["Hello. {signed("Cy")}"]) fails error.Error {
    status: 429,
    ..,
  }

  expect wiki.save("Bo", "Other", ["Goodbye. {signed("Bo", 5)}"]).size == 1
  wiki.wait(24h)
  expect wiki.save("Cy", "Another", ["Again. {signed("Cy", 5)}"]).size == 1
}

fn used_by(wiki: Wiki, member: Str) -> Int { wiki.state.usage.get(member)?.bytes else 0 }

test "pasting one's own comments is charged for what each takes, and not just for its text" {
  var wiki = Wiki()
  lines = List.filled_by(100, at => "{at} {signed("Bo")}")
  _ = wiki.save("Bo", "Talk", lines)
  before = used_by(wiki, "Bo")
  _ = wiki.save("Bo", "Copy", lines)
  expect used_by(wiki, "Bo") - before >= 100 * 200
}

// The least that the tables can take in memory: their texts, and 200 bytes for each record.
fn footprint(state: State) -> Int {
  pages = state.pages.all().values().sum(page => {
    headings = page.sections.sum(it => it.section.heading.size)
    lines = page.saved_lines?.savers.size else 0
    page.text.size + page.unsigned.size + headings + 8 * lines + 200 * page.comments.size
  })

  // An empty section's names are in an index too.
  sections = state.sections.all().values().sum(it => {
    (it.heading.size + it.page.size) * if it.opener is none { 2 } else { 1 }
  })

  wordings = state.wordings.all().values().sum(it => it.above.size + it.text.size)
  traces = state.traces.all().values().sum(it => 32 * it.sections.size)
  titles = state.comments.all().values().sum(it => it.page.size)
  pages + sections + wordings + traces + titles + 200 * row_count(state)
}

type Filling = own_comments | new_comments | short_headings | long_headings | unsigned_lines
type Saves = List<(Bool, Filling)> where it.size <= 12

test "a member is charged at least what their saves take" (saves: Saves) {
  var wiki = Wiki()
  for number, (has_long_title, filling) in saves {
    lines = List.filled_by(20, at => match filling {
      :own_comments => "{at} {signed("Bo")}"
      :new_comments => "{number} {signed("Bo", 1 + 20 * number + at)}"
      :short_headings => "== {number} {at} =="
      :long_headings => "== {number} {at} {"x".repeat(990)} =="
      :unsigned_lines => "{at} {"y".repeat(1_000)}"
    })

    _ = wiki.save("Bo", if has_long_title { "T".repeat(255) } else { "Talk {number}" }, lines)
    expect used_by(wiki, "Bo") >= footprint(wiki.state)
  }
}
