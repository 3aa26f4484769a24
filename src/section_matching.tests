import ./samples { answer, discussion, question, signed, tea, Wiki }

const milk = "== Milk =="
const other = "Whole or skimmed? {signed("Cy", 2)}"

// Saves one version of a page and then the others. For each section of the last, returns its
// position in the first, or -1 if it's new.
fn follow(versions: [List<Text>]) -> List<Int> {
  var wiki = Wiki()
  _ = wiki.save("Cy", "Talk", versions[0])
  first = wiki.section_ids("Talk")
  for version in versions[1..] { _ = wiki.save("Cy", "Talk", version) }
  wiki.section_ids("Talk").map(id => first.find(id) else -1)
}

test "a section follows its comments, whatever happens to the headings" {
  both = [tea, question, milk, other]
  expect follow([both, ["== A ==", other, "== B ==", question, answer]]) == [1, 0]
  expect follow([both, [milk, question, tea, other]]) == [0, 1]
  expect follow([both, [tea, other, tea, question]]) == [1, 0]
  expect follow([[tea, question], [tea, other, milk, question]]) == [-1, 0]
}

test "a section keeps its identity as subsections come and go" {
  nested = [tea, "=== Part ===", question, answer]
  expect follow([[tea, question, answer], nested]) == [0, -1]
  expect follow([nested, ["== A ==", "=== B ===", question, answer]]) == [0, 1]
  expect follow([nested, [milk, question, answer]]) == [0]
}

test "moving a section's only comment to an empty one renames neither" {
  expect follow([[tea, question, milk], [tea, milk, question]]) == [0, 1]
}

test "a section with no comments is known by its heading, or else its neighbors" {
  expect follow([[tea, milk], [milk, tea]]) == [1, 0]
  expect follow([[tea, milk], ["== A ==", question, "== B =="]]) == [0, 1]
  expect follow([[tea, question, milk, "== C =="], ["== B ==", "== C ==", tea, question]])
    == [1, 2, 0]
  expect follow([[milk, tea, question], [tea, question, "== A =="]]) == [1, -1]
}

test "sections come back after the page is blanked or a heading is lost" {
  page = [tea, question, milk, other, "== Empty =="]
  expect follow([page, each([], [tea, question, other], [question, other]), page]) == [0, 1, 2]
}

test "a new section doesn't take over a removed one" {
  expect follow([[tea, question], [milk, other]]) == [-1]
  expect follow([[tea, question], [], [tea, other]]) == [-1]
}

test "a section is the same in the archive, in either order and under any heading" {
  var wiki = discussion()
  ids = wiki.section_ids("Talk")
  _ = wiki.save("Cy", "Talk", each([], [tea], [tea, question, answer]))
  _ = wiki.save("Cy", "Archive", [each(tea, milk), question, answer])
  expect wiki.section_ids("Archive") == ids
}

test "taking one reply elsewhere starts a new section" {
  var wiki = discussion()
  _ = wiki.save("Cy", "Other", [milk, answer])
  expect wiki.section_ids("Other") != wiki.section_ids("Talk")
}

test "a reply that's moved between sections with one heading doesn't swap them" {
  expect follow([[tea, question, tea, other, answer], [tea, question, answer, tea, other]])
    == [0, 1]
}

test "a restored section isn't taken for the one that had its heading meanwhile" {
  expect follow([[tea, question], [], [tea, other], [tea, question]]) == [0]
}

test "a restored section isn't taken for one that its reply has been in" {
  first = [tea, question, answer]
  renamed = [milk, question, answer, tea, other]
  expect follow([first, renamed, [milk, question, tea, other, answer], [], first]) == [0]
}

test "a heading that comes with a reply doesn't outweigh the opening comment" {
  expect follow([[tea, question, milk, other, answer], [milk, question, answer, tea, other]])
    == [0, 1]
}

test "giving the top comment its own heading leaves the rest where they were" {
  expect follow([[tea, other, question, answer], [milk, other, tea, question, answer]]) == [-1, 0]
}

test "a restored section isn't taken for the one that it gets a reply back from" {
  first = [tea, question, answer]
  expect follow([first, [tea, question, milk, other, answer], [milk, other, answer], first]) == [0]
}

test "a section that's renamed as its opening is archived keeps its identity" {
  first: List<Text> = ["=== A ===", question]
  second: List<Text> = ["=== B ===", other]
  expect follow([[tea] + first + second, [milk] + second]) == [0, 2]
  expect follow([[tea, question] + second, [milk] + second]) == [0, 1]
}

test "so does one that's left with just its subsection's comments" {
  expect follow([[tea, question, "=== Part ===", other], [tea, other]]) == [0]
}

type Nesting = Int where 0 <= it <= 2
type Fates = List<Fate> where it.size <= 3
type Fate = stays | goes | is_added

// A section, and what one save does to it and to each of its comments.
data Part { nesting: Nesting, is_renamed: Bool, comments: Fates, ends_with_one: Bool }
type Parts = List<Part> where it.size <= 6

test "sections keep their identities when one save renames some and changes their comments" (
  parts: Parts,
) {
  var before = List<Text>(), after = List<Text>()
  for at, part in parts {
    marks = "=".repeat(2 + part.nesting)
    before.push("{marks} Old {at} {marks}")
    after.push("{marks} {if part.is_renamed { "New" } else { "Old" }} {at} {marks}")

    // Some comment stays in each section or its subsections, or there'd be little to know it by.
    has_subsection = (parts.get(at + 1)?.nesting else 0) > part.nesting
    fates = part.comments + if part.ends_with_one or not has_subsection { [:stays] } else { [] }
    for number, fate in fates {
      line = "{"{at}{number}".repeat(9)} {signed("Cy", 10 * at + number)}"
      if fate is not :is_added { before.push(line) }
      if fate is not :goes { after.push(line) }
    }
  }

  expect follow([before, after]) == List.filled_by(parts.size, at => Int(at))
}
