// Works out, once, what an earlier release didn't record.
import server/rules
import ./layouts
import ./overlooked
import ./state { database, Section, SectionId, State }
import ./wikitext { Fingerprint }

const rows_per_change = 10_000

// Call this before any page is saved. If it's cut short, the next start does the rest.
pub fn run() {
  if database.state().is_upgraded { return }
  for batch in misplaced_originals(database.state()).chunks(rows_per_change) {
    database.change(rules.no_caller(), (state, _) => {
      for (id, original) in batch { state.sections.put(id, original) }
    })
  }

  for batch in overlooked_layouts(database.state()).chunks(rows_per_change) {
    database.change(rules.no_caller(), (state, _) => {
      for layout in batch { state.overlooked_layouts.put(layout, true) }
    })
  }

  database.change(rules.no_caller(), (state, _) => { state.is_upgraded = true })
}

// A section's row had whichever copy was saved last. Its original is on the page that got its first
// comment, if that still has it.
fn misplaced_originals(state: State) -> List<(SectionId, Section)> {
  var found = List<(SectionId, Section)>()
  for (id, last) in state.sections.all().to_list() {
    now_on = state.pages_with_section(id)
    if now_on == [last.page] { continue }
    first = state.comments.all_with_key(it => it.announced_in, id).limit(1).values()
    for title in first.map(comment => copy comment.page) + [last.page] + now_on {
      original = state.section_on(title, id) else continue
      if title != last.page { found.push((id, original)) }
      break
    }
  }

  found
}

// Line breaks were never an edit, so nobody knows who moved those that are on a page already. They
// keep their reading, or the next person to save one would become its author or its forger.
fn overlooked_layouts(state: State) -> List<Fingerprint> {
  var found = List<Fingerprint>()
  for row in state.pages.all() {
    parsed = overlooked.parse(state, row.value().text)
    for at, comment in layouts.tell_apart(state, parsed).comments {
      if comment.fingerprint != parsed.comments[at].fingerprint { found.push(comment.fingerprint) }
    }
  }

  found
}
