// A comment that's signed again is known by its place, which for a section's first is its heading.
// If that's renamed in the same save, only the section's neighbors say that it has stayed put.
import ./comment_matching { Save }
import ./likeness { Profile }
import ./section_matching
import ./signatures { name_key }
import ./state { CommentId, State }
import ./wikitext

// `known` has the comment that each written one was matched with. For each that wasn't, returns the
// one that opened its section until now, if that has gone and had like words under the same name.
// `trimmed` has the written ones without the lines above them that may not be their own.
pub fn signed_again(
  state: State,
  save: Save,
  trimmed: [wikitext.Comment],
  known: [CommentId?],
) -> List<CommentId?> {
  claim result.size == known.size

  Save { earlier, outline, .. } = save
  staying = Set.of(known.filter_map(id => id))
  fresh = openings(
    outline.sections.size,
    known.size,
    at => outline.comments[at].section,
    at => {
      if known[at] is none { name_key(outline.comments[at].signature.name) } else { none }
    },
  )

  var found = List<CommentId?>.filled(known.size, none)
  if fresh.all(opening => opening is none) { return found }
  gone = openings(
    earlier.sections.size,
    earlier.comments.size,
    at => earlier.comments[at].section,
    at => {
      standing = earlier.comments[at]
      if staying.has(standing.id) { return none }
      name_key(wikitext.split(state.wording(standing.fingerprint, standing.id).text).1.name)
    },
  )

  if gone.all(opening => opening is none) { return found }
  sections = section_matching.pair_in_place(state, earlier, outline, known)
  var taken = Set<Size>()
  for is_upward in [true, false] {
    before = spots(gone, is_upward, at => if sections.is_taken(at) { at } else { none })
    for spot, at in spots(fresh, is_upward, at => sections.partners[at]) {
      was = before.get(spot) else continue
      if found[at] is not none or taken.has(was) { continue }
      standing = earlier.comments[was]
      text = state.wording(standing.fingerprint, standing.id).text
      if is_like_any(text, [trimmed[at].text, outline.comments[at].text]) {
        found[at] = standing.id
        taken.add(was)
      }
    }
  }

  found
}

// A section's first comment, by its position on the page, and the name that it's signed with.
data Opening { comment: Size, name: Text }

// For each section, its opening, if `name_of` gives one.
fn openings(
  section_count: Size,
  comment_count: Size,
  section_of: fn(Size) -> Size,
  name_of: fn(Size) -> Text?,
) -> List<Opening?> {
  var found = List<Opening?>.filled(section_count, none)
  for at in 0..comment_count {
    if at > 0 and section_of(at - 1) == section_of(at) { continue }
    found[section_of(at)] = Opening { comment: at, name: name_of(at) else continue }
  }

  found
}

// `neighbor` is the nearest paired section, or none for the page's edge. `rank` counts the openings
// with this name since then, and is 0 for that section's own.
data Spot { neighbor: Size?, name: Text, rank: Int }

fn spots(openings: [Opening?], is_upward: Bool, paired_as: fn(Size) -> Size?) -> Map<Spot, Size> {
  var found = Map<Spot, Size>(), neighbor: Size? = none, met = Map<Text, Int>()
  for step in 0..openings.size {
    at = if is_upward { step } else { openings.size - 1 - step }
    partner = paired_as(at)
    if partner is not none {
      neighbor = partner
      met.clear()
    }

    Opening { comment, name } = openings[at] else continue
    if partner is none { met.increment(name) }
    found[Spot { neighbor, name, rank: met.get(name) else 0 }] = comment
  }

  found
}

fn is_like_any(known: Str, texts: [Str]) -> Bool {
  profile = Profile(wikitext.words(known))
  texts.any(text => Profile(wikitext.words(text)).likeness(profile) is not none)
}
