import ./samples { signed, Wiki }

const meetup = "== Meetup =="
const notice = "Come along, everyone. ~~~~"

fn lines_on(wiki: Wiki, title: Str) -> List<Text> { wikitext.lines_of(wiki.page(title).text) }

// Bo has put the same notice on each of these pages.
fn with_notices(titles: [Str]) -> Wiki {
  var wiki = Wiki()
  for title in titles { _ = wiki.save("Bo", title, [meetup, notice]) }
  wiki
}

fn Wiki.move(edit self, editor: Str, from: Str, to: Str, lines: [Text], cuts_first: Bool) {
  if cuts_first { _ = @save(editor, from, []) }
  expect @save(editor, to, lines) == []
  if not cuts_first { _ = @save(editor, from, []) }
}

fn removals(wiki: Wiki) -> Int {
  wiki.state.edits.all().values().count(it => it.kind is :removed)
}

type Sign = cut | heading | reply

test "a twin keeps its identity if anything shows which was moved, even as it's corrected" {
  var wiki = with_notices(["Q", "R", "S"])
  (from, sign, editor) = (each("Q", "R", "S"), each(Sign.all), each("Bo", "Di"))
  var lines = lines_on(wiki, from)
  if sign is :heading { lines[0] = "== Party ==" }
  if sign is :reply { lines.push(":I will. {signed("Cy")}") }
  _ = wiki.save("Cy", from, lines)
  (ids, sections) = (wiki.ids(from), wiki.section_ids(from))

  wiki.wait(1h)
  if sign is not :heading and each(true, false) { lines[0] = "== Old ==" }
  if each(true, false) { lines[1] = lines[1].replace("everyone", "everybody") }
  wiki.move(editor, from, "Archive", lines, cuts_first: sign is :cut)
  expect wiki.ids("Archive") == ids and wiki.section_ids("Archive") == sections
  expect removals(wiki) == 0
}

test "a twin's replies go with it, though they're twins too" {
  var wiki = Wiki()
  for title in ["Q", "R"] {
    _ = wiki.save("Bo", title, ["== {title} ==", notice, ":Do. ~~~~"])
  }

  ids = wiki.ids("R")
  wiki.move("Di", "R", "Archive", lines_on(wiki, "R"), cuts_first: false)
  expect wiki.ids("Archive") == ids
}

test "of twins on one page, the one that stays is known by its reply, or by having none" {
  var wiki = Wiki()
  _ = wiki.save("Bo", "Q", [meetup, notice, meetup, notice])
  var lines = lines_on(wiki, "Q")
  first_size = each(2, 3)
  lines.insert(if first_size == 3 { 2 } else { 4 }, ":I will. {signed("Cy")}")
  _ = wiki.save("Cy", "Q", lines)
  (ids, sections) = (wiki.ids("Q"), wiki.section_ids("Q"))
  _ = wiki.save("Di", "Q", lines[first_size..])
  expect wiki.ids("Q") == ids[first_size - 1..] and wiki.section_ids("Q") == sections[1..]
}

test "a twin that's restored, or was cut last, is the one that comes back" {
  var wiki = with_notices(["Q", "R", "S"])
  (lines, ids) = (lines_on(wiki, "S"), wiki.ids("S"))
  for title in ["R", "S"] { _ = wiki.save("Mal", title, []) }
  (editor, title) = each(("Ann", "S"), ("Mal", "Archive"))
  _ = wiki.save(editor, title, lines)
  expect wiki.ids(title) == ids
}

test "where nothing shows which was pasted, it's the oldest that's on a page" {
  var wiki = with_notices(["Q", "R", "S"])
  _ = wiki.save("Mal", "Q", [])
  _ = wiki.save("Di", "Archive", lines_on(wiki, "S"))
  expect wiki.ids("Archive") == wiki.ids("R")
}

test "removing a twin is listed, unless its remover has a pasted copy to spare" {
  var wiki = with_notices(["Q", "R", "S"])
  paster: Str? = each(none, "Di", "Mal")
  if paster is some(editor) { _ = wiki.save(editor, "Sandbox", lines_on(wiki, "R")) }
  for title in ["R", "S"] { _ = wiki.save("Mal", title, []) }
  expect removals(wiki) == if paster == "Mal" { 1 } else { 2 }
}

test "a twin isn't taken for the other when it loses the unsigned line above it" {
  var wiki = with_notices(["Q"])
  _ = wiki.save("Mal", "R", [meetup, "Boring."])
  ids = wiki.save("Bo", "R", [meetup, "Boring.", notice])
  title = each("R", "Archive")
  if title != "R" { _ = wiki.save("Mal", "R", []) }
  expect wiki.save("Mal", title, lines_on(wiki, "Q")) == [] and wiki.ids(title) == ids
  expect wiki.state.edits.count_by(it => it.list, "edits") == 0
}

test "what's cut together is pasted together, though an earlier move took one twin for another" {
  var wiki = with_notices(["Q", "R"])
  (alone, answered) = (lines_on(wiki, "R"), lines_on(wiki, "Q") + [":I will. {signed("Cy")}"])
  _ = wiki.save("Cy", "Q", answered)
  wiki.move("Di", "R", "Archive", alone, cuts_first: false)
  wiki.move("Di", "Q", "Archive", alone + answered, cuts_first: false)
  _ = wiki.save("Di", "Archive", alone)
  expect wiki.save("Di", "Q", answered) == [] and removals(wiki) == 0
}

test "a larger cut isn't taken for a paste that only has one of its texts" {
  var wiki = Wiki()
  _ = wiki.save("Bo", "Archive", ["== Old ==", "Well? ~~~~", ":{notice}", ":{notice}"])
  ids = wiki.save("Bo", "Q", [meetup, notice])
  _ = wiki.save("Mal", "Archive", [])
  wiki.move("Di", "Q", "Archive", lines_on(wiki, "Q"), cuts_first: false)
  expect wiki.ids("Archive") == ids
}
