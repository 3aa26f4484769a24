// Keeps how each comment and section was last seen, so that it's recognized wherever it turns up.
import ./copies
import ./state { CommentId, Page, Section, SectionId, Standing, State, Trace }
import ./wikitext

// Only a comment that's pasted far and wide reaches this, and the sections that it began in are
// kept.
const max_sections_traced = 50

// What a save shows of its comments and sections. `traces` and `originals` have only the rows that
// change, since most of a page seldom does.
pub data Sightings {
  traces: Map<CommentId, Trace> = Map(),
  originals: Map<SectionId, Section> = Map(),
  copies: Map<SectionId, Section> = Map(),
}

// `page` is this editor's save over `earlier`.
pub fn Sightings.new(
  state: State,
  title: Str,
  editor: Str,
  earlier: Page,
  page: Page,
) -> Sightings {
  outline = page.sections.map(standing => standing.section)
  var seen = Sightings {}, openers = Map<SectionId, CommentId>(), sizes = Map<SectionId, Int>()
  for standing in page.comments {
    around = wikitext.enclosing(outline, standing.section).map(at => page.sections[at].id)
    seen.add_comment(state, standing, around)
    for section in around {
      if not openers.has(section) { openers[section] = standing.id }
      sizes.increment(section)
    }
  }

  were_here = Set.of(earlier.sections.map(standing => standing.id))
  for standing in page.sections {
    (id, size) = (standing.id[..], sizes.get(standing.id) else 0)
    wikitext.Section { heading, level, .. } = standing.section
    here = Section { page: title, heading, level, opener: openers.get(id), size }
    match copies.as_original(state, id, here, editor, is_arrival: not were_here.has(id)) {
      some(row) => if state.sections.get(id) != row { seen.originals[id] = row }
      none => seen.copies[id] = here
    }
  }

  seen
}

// `sections` has the comment's, and those around that. A page may have a comment more than once.
fn Sightings.add_comment(edit self, state: State, standing: Standing, sections: [SectionId]) {
  Standing { id, fingerprint, place, .. } = standing
  last = @traces.get(id).map(it => copy it) else state.traces.get(id)
  var trace = Trace { ..(last else Trace { fingerprint, place }), fingerprint, place }
  for section in sections {
    if trace.sections.size < max_sections_traced { trace.sections.push_unique(section) }
  }

  if last != trace { @traces[id] = trace }
}

pub fn Sightings.record(take self, edit state: State) {
  for id, trace in take @traces { state.traces.put(id, trace) }
  for id, original in take @originals { state.sections.put(id, original) }
  for id, section in @copies { copies.note_opener(edit state, id, section) }
}
