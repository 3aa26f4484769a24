import ./samples { signed }

const ann = signed("Ann")

fn texts(page: Str) -> List<Text> {
  parse(page).comments.map(comment => comment.text.trim_suffix(" {ann}").replace("\n", "/"))
}

fn parents(page: Str) -> List<Int> { parse(page).comments.map(comment => comment.parent else -1) }

test "a comment answers the nearest one above it that's indented less" {
  page = """
    == Tea ==
    a {ann}
    :b {ann}
    ::::c {ann}
    :*d {ann}
    *e {ann}
    f {ann}
    == Milk ==
    :g {ann}
    """
  expect parents(page) == [-1, 0, 1, 1, 0, -1, -1]
  expect parents(page.replace("\n", "\r\n")) == parents(page)
}

test "a comment may have paragraphs and lists" {
  expect texts("one\n\n* two\nthree {ann}\n:four\n:\n:five {ann}") == ["one/two/three", "four/five"]
}

test "a comment may end in its own list" {
  page = "Either:\n* this\n* that {ann}\n:That. {ann}"
  expect texts(page) == ["Either:/this/that", "That."] and parents(page) == [-1, 0]
}

test "signed items under an unsigned question are separate comments" {
  page = "Vote:\n* Yes {ann}\n* No {ann}"
  expect texts(page) == ["Yes", "No"] and parents(page) == [-1, -1]
}

test "unsigned lines at another depth or in another section are nobody's" {
  page = "1\n== Tea ==\n2\n:a {ann}\n::3\n:b {ann}\n:4"
  expect texts(page) == ["a", "b"] and parse(page).unsigned == "1\n2\n3\n4\n"
}

test "sections nest by level, and the top of the page encloses none" {
  outline = parse("a {ann}\n==A==\n==== B ==== \n=== C ===\n== D = E ==\n====\n= not one")
  expect outline.sections.map(section => section.heading) == ["", "A", "B", "C", "D = E"]
  expect enclosing(outline.sections, 2) == [2, 1] and enclosing(outline.sections, 3) == [3, 1]
  expect enclosing(outline.sections, 4) == [4]
}

test "a page over a limit is refused" {
  expect parse("{ann}\n".repeat(5_000)).comments.size == 5_000
  expect parse("=a=\n".repeat(2_000)).sections.size == 2_000
  page = each("{ann}\n".repeat(5_001), "=a=\n".repeat(2_001), "={"a".repeat(1_001)}=")
  expect parse(page) fails error.Error { status: 413, .. }
}

test "every signed line ends one comment" (lines: List<(Text, Bool)>) {
  page = lines.map(((text, is_signed)) => if is_signed { "{text} {ann}" } else { text }).join("\n")
  expect parse(page).comments.size == lines.count(line => line.1)
}
