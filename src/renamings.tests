import ./samples { question, signed, tea, Wiki }
import ./wikitext

type Who = ann | bo
type Nesting = Int where 0 <= it <= 1
type Touch = untouched | corrected | signed_again

// A section, and what one save does to its heading and to its first comment.
data Part { who: Who, nesting: Nesting, is_renamed: Bool, touch: Touch, has_reply: Bool }
type Parts = List<Part> where it.size <= 5

test "sections that stay in place keep their identities, however they're renamed and signed" (
  parts: Parts,
  added_at: u8?,
) {
  var before = List<Text>(), after = List<Text>(), kept = List<Size>()
  for at, part in parts {
    if added_at is some(pick) and Int(pick) % parts.size == at {
      after += ["=== Added ===", "Something else. {signed("ann", 50)}"]
    }

    (marks, words) = ("=".repeat(2 + part.nesting), "{at}".repeat(20))
    before += ["{marks} Old {at} {marks}", "{words} {signed(part.who.name, at)}"]
    kept.push(after.count(line => line.starts_with("=")))
    after.push("{marks} {if part.is_renamed { "New" } else { "Old" }} {at} {marks}")
    after.push(match part.touch {
      :untouched => "{words} {signed(part.who.name, at)}"
      :corrected => "{words}! {signed(part.who.name, at)}"
      :signed_again => "{words}! {signed(part.who.name, 30 + at)}"
    })

    if part.has_reply {
      before.push(":Yes. {signed("cy", at)}")
      after.push(":Yes. {signed("cy", at)}")
    }
  }

  // Each comment is first saved by its signer.
  var wiki = Wiki()
  for at, line in before {
    if line.starts_with("=") { continue }
    _ = wiki.save(wikitext.split(line).1.name, "Talk", before[..at + 1])
  }

  ids = wiki.section_ids("Talk")
  added = wiki.save("ann", "Talk", after)
  expect added.size == if added_at is none or parts.is_empty() { 0 } else { 1 }
  expect kept.map(at => wiki.section_ids("Talk")[at]) == ids
}

const other: List<Text> = ["== Sugar ==", "One lump or two? {signed("Cy", 1)}"]
const renamed: List<Text> = ["== Milk ==", question.replace("09:00", "09:02")]

test "like words under a new heading are new if they're in another place, or another name" {
  var wiki = Wiki()
  _ = wiki.save("Ann", "Talk", [tea, question] + other)
  id = wiki.section_ids("Talk")[0]
  (editor, lines) =
    each(("Ann", other + renamed), ("Bo", renamed.map(line => line.replace("Ann", "Bo")) + other))
  expect wiki.save(editor, "Talk", lines).size == 1 and not wiki.section_ids("Talk").has(id)
}

test "a flagged comment that's signed again is new, though its renamed section isn't" {
  var wiki = Wiki()
  _ = wiki.save("Mal", "Talk", [tea, question])
  ids = wiki.section_ids("Talk")
  added = wiki.save("Ann", "Talk", renamed)
  expect added.size == 1 and not wiki.state.comment(added[0]).is_forged()
  expect wiki.section_ids("Talk") == ids
}

test "that section may be known by a neighbor that's renamed and signed again too" {
  var wiki = Wiki()
  gone: List<Text> = ["== Cups ==", "China? {signed("Cy", 2)}"]
  _ = wiki.save("Ann", "Talk", [tea, question])
  _ = wiki.save("Mal", "Talk", gone + [tea, question] + other)
  ids = wiki.section_ids("Talk")[1..].map(id => copy id)
  later: List<Text> = ["== Lumps ==", other[1].replace("09:01", "09:03")]
  added = wiki.save("Cy", "Talk", renamed + later + ["== Lemon ==", "A slice? {signed("Cy", 4)}"])
  expect added.size == 2 and wiki.section_ids("Talk")[..2] == ids
}
