// Works out which known sections may have been moved or restored to a page, from the comments that
// have come to it. Taking a few replies from a discussion that goes on doesn't count as moving it,
// but taking them all does, whatever is left in their place.
import ./cuts { Departure }
import ./section_matching { Group }
import ./state { CommentId, Emptying, Section, SectionId, State }

// The written section at this position may be the known one that has this id.
pub data Offer { at: Size, id: SectionId, fit: Fit }

// How well a known section fits a written one. Each field outweighs those below it, and more is
// better.
data Fit is Ordered {
  has_same_opener: Bool,
  has_own_comments: Bool,  // It hasn't just quoted or borrowed them.
  has_same_heading: Bool,
  shared_comments: Int,
  is_whole: Bool,  // It had no more comments than those.
  has_same_level: Bool,
}

// The known sections that the `free` written ones may be, with the likeliest first.
pub fn offers(
  state: State,
  title: Str,
  editor: Str,
  written: [Group],
  free: [Size],
) -> List<Offer> {
  var found = List<Offer>()
  for at in free {
    now = written[at]
    past = Past(state, now.comments, now.opener else continue, editor)
    for id, _ in past.shared {
      was = state.section(id)
      departure = Departure(state, id, was, past.emptied.get(id), editor, title)
      found.push(Offer { at, id, fit: past.fit(now, id, was, departure) else continue })
    }
  }

  found.sort_with((one, other) => {
    if one.fit == other.fit {
      (one.at, one.id[..]) < (other.at, other.id[..])
    } else {
      one.fit > other.fit
    }
  })

  found
}

// Where the comments of a written section have been.
data Past {
  shared: Map<SectionId, Int>,        // how many of them each section has had
  birthplaces: Set<SectionId>,        // the sections that they were first saved in
  emptied: Map<SectionId, Emptying>,  // those that they left empty, by this editor's cut if any
  opened: List<SectionId>,            // those that the first of them has opened
  origin: Section,                    // the one that it was first saved in
}

fn Past.new(state: State, comments: Set<CommentId>, opener: Str, editor: Str) -> Past {
  var shared = Map<SectionId, Int>(), birthplaces = Set<SectionId>()
  var emptied = Map<SectionId, Emptying>()
  for comment in comments {
    trace = state.trace(comment)
    for id in trace.sections { shared.increment(id) }
    for it in trace.emptied {
      if emptied.get(it.section)?.cut.editor != editor { emptied[it.section] = it }
    }

    birthplaces.extend(state.comment(comment).sections)
  }

  origin = state.section(state.comment(opener).sections[0])
  Past { shared, birthplaces, emptied, opened: state.trace(opener).opened, origin }
}

// Returns none if `now` has only taken some replies from the known section.
fn Past.fit(self, now: Group, id: Str, was: Section, departure: Departure) -> Fit? {
  has_same_heading = now.heading == was.heading
  has_same_opener = was.opener == now.opener or @opened.has(id) or departure.was_emptied
  if departure.goes_on and not (has_same_heading or has_same_opener or now.has(was.opener)) {
    return none
  }

  // Anyone can quote these comments in a section of their own, or make a copy open with one.
  is_quotation =
    not @birthplaces.has(id) and (was.page != @origin.page or not @origin.cuts.is_empty())
  is_displaced =
    departure.is_outer or (has_same_opener and was.opener != now.opener and not departure.is_stub)
  Fit {
    has_same_opener,
    has_own_comments: departure.was_cut or not (is_quotation or is_displaced),
    has_same_heading,
    shared_comments: @shared[id],
    is_whole: @shared[id] >= was.size,
    has_same_level: now.level == was.level,
  }
}
