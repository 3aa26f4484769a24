// Finds the names that a text mentions, in any of these forms:
//
//     [[User:Ann]]    {{ping|Ann|Cy}}    {{reply to|Ann}}
//
// Nothing is rescanned, however the brackets are arranged.

// `at` only serves to put names in order.
data Found { at: Int, name: Str }

// Returns them as they're written, in order and with any repeats.
pub fn names_in(text: Str) -> List<Text> {
  shown = without_hidden(text)
  var found = linked_names(shown) + pinged_names(shown)
  found.sort_by_int(it => it.at)
  found.filter_map(it => if it.name.is_empty() { none } else { some(copy it.name) })
}

const hiders = [("<nowiki>", "</nowiki>"), ("<!--", "-->")]

fn without_hidden(text: Str) -> Text {
  lower = text.lower_ascii()
  var closable = hiders[..].map(hider => hider), shown = "", kept_from = 0, at = 0
  while lower.bytes[at..].find('<') is some(skipped) {
    start = at + skipped
    at = start + 1
    kind = closable.find_where(((opener, _)) => lower[start..].starts_with(opener)) else continue
    (opener, closer) = closable[kind]
    hidden = lower.bytes[start + opener.size..].find_bytes(closer) else {
      _ = closable.remove(kind)  // No later one of its kind is closed either.
      continue
    }

    shown.add(text[kept_from..start])
    at = start + opener.size + hidden + closer.size
    kept_from = at
  }

  shown + text[kept_from..]
}

fn linked_names(text: Str) -> List<Found> {
  var found = List<Found>(), at = 0
  for index, piece in text.split_text("[[") {
    if index > 0 and linked_name(piece) is some(name) { found.push(Found { at, name }) }
    at += piece.size + 2
  }

  found
}

const name_ends = ascii_set("|#")

// `link` runs from just after one [[ to the next.
fn linked_name(link: Str) -> Str? {
  (prefix, page) = link.trim_prefix("[").cut(':')
  if not prefix.equals_no_case_ascii("User") { return none }
  (inside, after) = (try page).cut_text("]]")
  end = inside.find_in(name_ends)
  if end is none and after is none { return none }
  name = inside[..end else inside.size]
  if name.has('/') { none } else { name.trim() }
}

// Braces are matched, so that a bar in an inner template doesn't divide the one around it.
fn pinged_names(text: Str) -> List<Found> {
  var found = List<Found>(), at = 0
  var starts = List<Int>()  // of the parts of the templates that are open
  var open = List<Size>()   // where each of those templates begins in `starts`
  while at < text.size {
    rest = text.bytes[at..]
    if rest.starts_with("\{\{") and not rest.starts_with("\{\{\{") {
      open.push(starts.size)
      starts.push(at + 2)
    } else if rest[0] == '|' and not open.is_empty() {
      starts.push(at + 1)
    } else if rest.starts_with("}}") and open.pop() is some(first) {
      found += names_in_template(text[..at], starts[first..])
      starts.truncate(first)
      at += 1
    }

    at += 1
  }

  found
}

// The template ends the text, and its parts start at these positions.
fn names_in_template(text: Str, starts: [Int]) -> List<Found> {
  from text

  var found = List<Found>()
  for index, at in starts {
    part = text[at..starts.get(index + 1).map(next => next - 1) else text.size].trim()
    if index == 0 {
      if not (part.equals_no_case_ascii("ping") or part.equals_no_case_ascii("reply to")) { break }
    } else if not (part.contains("\{\{") or part.has('=')) {
      found.push(Found { at, name: part })
    }
  }

  found
}
