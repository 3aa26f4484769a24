// Works out, once, what an earlier release didn't record.
import server/rules
import ./state { database, Section, SectionId, State }

const rows_per_change = 10_000

// Call this before any page is saved. If it's cut short, the next start does the rest.
pub fn run() {
  if database.state().is_upgraded { return }
  for batch in misplaced_originals(database.state()).chunks(rows_per_change) {
    database.change(rules.no_caller(), (state, _) => {
      for (id, original) in batch { state.sections.put(id, original) }
    })
  }

  database.change(rules.no_caller(), (state, _) => { state.is_upgraded = true })
}

// A section's row had whichever copy was saved last. Its original is on the page that got its first
// comment, if that still has it.
fn misplaced_originals(state: State) -> List<(SectionId, Section)> {
  var found = List<(SectionId, Section)>()
  for (id, last) in state.sections.all().to_list() {
    now_on = state.pages_with_section(id)
    if now_on == [last.page] { continue }
    first = state.comments.all_with_key(it => it.announced_in, id).limit(1).values()
    for title in first.map(comment => copy comment.page) + [last.page] + now_on {
      original = state.section_on(title, id) else continue
      if title != last.page { found.push((id, original)) }
      break
    }
  }

  found
}
