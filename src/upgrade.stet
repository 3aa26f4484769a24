// Works out what earlier releases didn't record, as the server starts and before any page is saved.
import server/rules
import ./layouts
import ./old_tildes
import ./overlooked
import ./state { database, Section, SectionId, State }
import ./wikitext { Fingerprint }

// If it's cut short, the next start does the rest. The only order that matters is that overlooked
// lines come before layouts, which are read from pages that are parsed with those lines.
pub fn run() {
  // These find nothing in what this release saves, so they're safe at every start. And old tildes
  // can't wait on `is_upgraded`, which releases that stored them as text had already set.
  in_batches(
    overlooked.unrecorded(database.state()),
    (state, line) => state.overlooked.put(line, true),
  )
  in_batches(
    old_tildes.unrecorded(database.state()),
    (state, spot) => state.old_tildes.put(spot, true),
  )

  // These can't tell an earlier release's data from this one's, so they run once. A second run
  // would give a moved section back to its first page, and excuse line breaks that have been
  // flagged.
  if database.state().is_upgraded { return }
  in_batches(
    misplaced_originals(database.state()),
    (state, (id, original)) => state.sections.put(id, original),
  )
  in_batches(
    overlooked_layouts(database.state()),
    (state, layout) => state.overlooked_layouts.put(layout, true),
  )
  database.change(rules.no_caller(), (state, _) => { state.is_upgraded = true })
}

const rows_per_change = 10_000

fn in_batches<T>(rows: [T], put: fn(edit State, T)) {
  for batch in rows.chunks(rows_per_change) {
    database.change(rules.no_caller(), (state, _) => {
      for row in batch { put(edit state, row) }
    })
  }
}

// A section's row had whichever copy was saved last. Its original is on the page that got its first
// comment, if that still has it.
fn misplaced_originals(state: State) -> List<(SectionId, Section)> {
  var found = List<(SectionId, Section)>()
  for (id, last) in state.sections.all().to_list() {
    now_on = state.pages_with_section(id)
    if now_on == [last.page] { continue }
    first = state.comments.all_with_key(it => it.announced_in, id).limit(1).values()
    for title in first.map(comment => copy comment.page) + [last.page] + now_on {
      original = state.section_on(title, id) else continue
      if title != last.page { found.push((id, original)) }
      break
    }
  }

  found
}

// Line breaks were never an edit, so nobody knows who moved those that are on a page already. They
// keep their reading, or the next person to save one would become its author or its forger.
fn overlooked_layouts(state: State) -> List<Fingerprint> {
  var found = List<Fingerprint>()
  for row in state.pages.all() {
    parsed = overlooked.parse(state, row.value().text)
    for at, comment in layouts.tell_apart(state, parsed).comments {
      if comment.fingerprint != parsed.comments[at].fingerprint { found.push(comment.fingerprint) }
    }
  }

  found
}
