// Works out which known section each one in a save is. A heading can be renamed or reused, so a
// section is known first by its comments, including those in its subsections.
import ./arrivals
import ./copies
import ./pairing { Pairing }
import ./state { CommentId, Page, Paste, SectionId, State }
import ./wikitext { Outline }

// A section in this save or the last, with those of its comments that aren't new.
pub data Group {
  heading: Text,
  level: Int,
  comments: Set<CommentId> = Set(),
  opener: CommentId? = none,
}

pub fn Group.has(self, comment: CommentId?) -> Bool { comment is some(id) and @comments.has(id) }

// `id` is the known section that one in the save is, or none if it's new.
pub data Match { id: SectionId?, paste: Paste? = none }

// `split` has the known sections whose copies on this page have become sections of their own.
pub data Matches { sections: List<Match> = [], split: Set<SectionId> = Set() }

// `known` has the known comment that each of the outline's is, if any.
pub fn identify(
  state: State,
  title: Str,
  editor: Str,
  earlier: Page,
  outline: Outline,
  known: [CommentId?],
) -> Matches {
  (written, here) = groups(earlier, outline, known)

  // The candidates are this page's sections, and then those that may have arrived.
  var pairing = Pairing(written.size), candidates = Map<SectionId, Size>()
  for at, standing in earlier.sections { candidates[standing.id] = at }
  pair_by_comments(edit pairing, state, written, here, second_copies(earlier, here))
  pair_with_empty(edit pairing, written, here)
  for offer in arrivals.offers(state, title, editor, written, pairing.free_items()) {
    next = candidates.size
    pairing.pair(offer.at, candidates.get_or_insert(offer.id, next))
  }

  // All of this section's comments have gone, but its heading has stayed.
  pair_by_heading(edit pairing, written, here)
  pair_with_parents(edit pairing, written, here)
  pair_by_position(edit pairing, written, here)

  candidate_ids = candidates.keys()
  var matches = Matches { sections: List.filled(written.size, Match { id: none }) }
  for at, partner in pairing.partners {
    candidate = partner else continue
    (id, comments) = (candidate_ids[candidate], written[at].comments)
    paste = copies.paste_of(state, id, title, editor, comments, earlier.sections.get(candidate))
    if paste is some(pasted) and copies.is_adrift(state, id, title, pasted, comments) {
      matches.split.add(id)
    } else {
      matches.sections[at] = Match { id, paste }
    }
  }

  restore_empty(edit matches, state, title, written)
  matches
}

// Pairs the outline's sections with the page's own that share their comments or their heading.
pub fn pair_in_place(
  state: State,
  earlier: Page,
  outline: Outline,
  known: [CommentId?],
) -> Pairing {
  (written, here) = groups(earlier, outline, known)
  var pairing = Pairing(written.size)
  pair_by_comments(edit pairing, state, written, here, second_copies(earlier, here))
  pair_by_heading(edit pairing, written, here)
  pairing
}

// This save's sections, and the last one's.
fn groups(earlier: Page, outline: Outline, known: [CommentId?]) -> (List<Group>, List<Group>) {
  written = group(outline.sections, known.size, at => (outline.comments[at].section, known[at]))
  here = group(earlier.sections.map(standing => standing.section), earlier.comments.size, at => {
    (earlier.comments[at].section, some(earlier.comments[at].id))
  })

  (written, here)
}

// A comment that's pasted all over a page says little about its sections, and weighing every copy
// against every other would take too long.
const max_copies_weighed = 3

fn group(
  sections: [wikitext.Section],
  comment_count: Size,
  comment_at: fn(Size) -> (Size, CommentId?),
) -> List<Group> {
  var groups = sections.map(section => Group { heading: section.heading, level: section.level })
  var copies = Map<CommentId, Int>()
  for position in 0..comment_count {
    (section, some(id)) = comment_at(position) else continue
    copies.increment(id)
    if copies[id] > max_copies_weighed { continue }
    for at in wikitext.enclosing(sections, section) {
      groups[at].comments.add(id)
      if groups[at].opener is none { groups[at].opener = id }
    }
  }

  groups
}

// The page's sections that open just as an older one on it does.
fn second_copies(earlier: Page, here: [Group]) -> Set<Size> {
  var openings = Set<(Int, CommentId)>(), found = Set<Size>()
  for at in List.filled_by(here.size, at => at).sorted_by(at => earlier.sections[at].id[..]) {
    if here[at].opener is some(first) and not openings.add((here[at].level, first)) {
      found.add(at)
    }
  }

  found
}

fn pair_by_comments(
  edit pairing: Pairing,
  state: State,
  written: [Group],
  here: [Group],
  second_copies: Set<Size>,
) {
  var holders = Map<CommentId, List<Size>>()
  for at, section in here {
    for id in section.comments { holders.get_or_insert(id, []).push(at) }
  }

  var shared = Map<(Size, Size), Int>()
  for item, section in written {
    for id in section.comments {
      for candidate in holders.get(id) else continue { shared.increment((item, candidate)) }
    }
  }

  var offers = shared.keys()
  offers.sort_by(((item, candidate)) => {
    (now, was) = (written[item], here[candidate])
    size_gap = (now.comments.size - was.comments.size).abs()
    count = shared[(item, candidate)]
    fit = (second_copies.has(candidate), size_gap, now.level != was.level)
    (now.heading != was.heading, now.opener != was.opener, -count, fit)
  })

  (were_empty, are_empty) = (empty_headings(here), empty_headings(written))
  openers = Set.of(here.filter_map(section => section.opener))
  for (item, candidate) in offers {
    (now, was) = (written[item], here[candidate])

    // If both headings are still there, and one was empty and now the other is, then the comments
    // were moved and nothing was renamed.
    if now.heading != was.heading and were_empty.has(now.heading) and are_empty.has(was.heading) {
      continue
    }

    // A section that opens as another one did has only taken some of this one's replies, unless
    // that was its own subsection.
    is_trimmed = now.heading == was.heading and now.level == was.level and was.has(now.opener)
    if not is_trimmed and not now.has(was.opener) and now.opener is some(first) {
      if openers.has(first) or (not holders.has(first) and opens_a_section(state, first)) {
        continue
      }
    }

    pairing.pair(item, candidate)
  }
}

fn opens_a_section(state: State, comment: Str) -> Bool {
  state.trace(comment).sections.any(id => state.section(id).opener == comment)
}

fn empty_headings(sections: [Group]) -> Set<Text> {
  var headings = Set<Text>()
  for section in sections {
    if section.comments.is_empty() { headings.add(section.heading) }
  }

  headings
}

// A section that had no comments is known by its heading. One that still has none goes first.
fn pair_with_empty(edit pairing: Pairing, written: [Group], here: [Group]) {
  for is_still_empty in [true, false] {
    pairing.pair_by_key(
      written,
      here,
      now => if now.comments.is_empty() == is_still_empty { some(copy now.heading) } else { none },
      was => if was.comments.is_empty() { [copy was.heading] } else { [] },
    )
  }
}

fn pair_by_heading(edit pairing: Pairing, written: [Group], here: [Group]) {
  pairing.pair_by_key(written, here, now => some(copy now.heading), was => [copy was.heading])
}

// A section that's renamed as it loses its opening now opens as one of its subsections did.
fn pair_with_parents(edit pairing: Pairing, written: [Group], here: [Group]) {
  pairing.pair_by_key(
    written,
    here,
    now => now.opener.map(first => (now.level, copy first)),
    was => was.comments.keys().map(id => (was.level, copy id)),
  )
}

// A section with no comments was renamed if a new heading has the same neighbor above or below.
fn pair_by_position(edit pairing: Pairing, written: [Group], here: [Group]) {
  for is_upward in [true, false] {
    written_neighbors = neighbors(written, is_upward, at => pairing.partners[at])
    here_neighbors = neighbors(here, is_upward, at => if pairing.is_taken(at) { at } else { none })
    pairing.pair_by_key(
      written_neighbors,
      here_neighbors,
      key => key,
      key => {
        if key is some(neighbor) { [neighbor] } else { [] }
      },
    )
  }
}

// For each section that has no comments, the nearest paired one, or -1 for the page's edge.
fn neighbors(sections: [Group], is_upward: Bool, paired_as: fn(Size) -> Size?) -> List<Int?> {
  var found = List<Int?>.filled(sections.size, none), nearest: Int = -1
  for step in 0..sections.size {
    at = if is_upward { step } else { sections.size - 1 - step }
    if sections[at].comments.is_empty() { found[at] = nearest }
    if paired_as(at) is some(candidate) { nearest = candidate }
  }

  found
}

// A section that had no comments when it was removed can only be known by its heading.
fn restore_empty(edit matches: Matches, state: State, title: Str, written: [Group]) {
  used = Set.of(matches.sections.filter_map(it => it.id)).union(matches.split)
  var removed = Map<Text, List<SectionId>>()  // by heading, with the oldest last
  for at, section in written {
    if matches.sections[at].id is not none { continue }
    edit waiting = removed.get_or_insert_by(section.heading, () => {
      rows = state.sections.all_with_key(it => it.empty, (title, section.heading))
      rows.reversed().keys().filter(id => not used.has(id))
    })

    matches.sections[at].id = waiting.pop()
  }
}
