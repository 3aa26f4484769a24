// Tildes can sign the same words twice in a minute. Such twins are different comments with one
// text, so when that's moved, something else has to say which of them it is.
import sha256
import ./cuts
import ./edit_rule
import ./moves
import ./state { CommentId, Person, SectionId, Standing, State }
import ./wikitext { Fingerprint, Outline }

// For each of the save's sections, the one that its comments were first saved in, if any shows
// that.
pub type Homes { sections: List<SectionId?> }

// Goes by the comments whose texts only they have had.
pub fn Homes.new(state: State, outline: Outline) -> Homes {
  var homes = Homes { sections: List.filled(outline.sections.size, none) }
  for written in outline.comments {
    if written.has_tildes or homes.of(written) is not none { continue }
    [(_, id)] = state.wordings.all().under(written.fingerprint).limit(2).keys() else continue
    bare = state.wordings.all_by(it => it.words).under(written.fingerprint).limit(2).keys()
    if bare.all(key => key.1 == id) { homes.add(state, outline, written, id) }
  }

  homes
}

// Notes that the written comment is this known one.
pub fn Homes.add(edit self, state: State, outline: Outline, written: wikitext.Comment, id: Str) {
  born_in = state.comment(id).sections
  for step, section in wikitext.enclosing(outline.sections, written.section) {
    if @sections[section] is none and step < born_in.size { @sections[section] = born_in[step] }
  }
}

pub fn Homes.of(self, written: wikitext.Comment) -> SectionId? { @sections[written.section] }

// Given each comment's section, text and place, sums up each section that has any.
pub fn contents(comments: [(Size, Fingerprint, Fingerprint)]) -> Map<Size, Fingerprint> {
  var sums = Map<Size, Fingerprint>()
  for (section, text, place) in comments {
    edit sum = sums.get_or_insert(section, [0; 32])
    sum = sha256.sha256(concat([sum, text, place]))
  }

  sums
}

// The first `cut_together` of the ids account for the whole paste.
pub data Likeliest { ids: List<CommentId>, cut_together: Size }

// `texts` has the comments that a paste may be, each with the pasted texts that it has had. Returns
// them from the likeliest, which is the one that was last cut, by this editor or from this page, or
// else the oldest that's on a page.
pub fn likeliest(
  state: State,
  pasted: [Fingerprint],
  texts: Map<CommentId, List<Fingerprint>>,
  editor: Str,
  title: Str,
) -> Likeliest {
  var ranks = texts.map((id, had) => {
    Rank {
      cut: cuts.undone_save(state, id, editor, title),
      is_on_a_page: state.is_on_a_page(id),
      has_last_text: had.has(state.trace(id).fingerprint),
      id,
    }
  })

  ranks.sort_by(rank => rank.id[..])
  ranks.sort_with((one, other) => one.strength() > other.strength())

  // Several texts that were cut together, and come back together, need no other sign.
  last_cut = ranks.filter(rank => not rank.cut.is_empty() and rank.cut == ranks[0].cut)
  var unexplained = Map<Fingerprint, Int>()
  for text in pasted { unexplained.increment(text) }
  for rank in last_cut {
    for text in texts[rank.id] { unexplained[text] -= 1 }
  }

  is_whole_cut = pasted.size > 1
    and last_cut.any(rank => not rank.is_on_a_page)
    and unexplained.all((_, count) => count <= 0)
  Likeliest {
    ids: ranks.map(rank => copy rank.id),
    cut_together: if is_whole_cut { last_cut.size } else { 0 },
  }
}

data Rank { cut: Text, is_on_a_page: Bool, has_last_text: Bool, id: CommentId }

fn Rank.strength(self) -> (Str, Bool, Bool) { (@cut, @is_on_a_page, @has_last_text) }

// The twins of `holder` that have had its text below unsigned lines, which may have been left
// behind.
pub fn with_lines_above(state: State, text: Fingerprint, holder: Str) -> List<CommentId> {
  claim every id in result { has_words_of(state, id, (text, holder)) }

  keys = state.wordings.all_by(it => it.words).under(text).keys()
  keys.filter(key => key.0 != text and are_twins(state, key, (text, holder))).map(key => copy key.1)
}

pub spec fn has_words_of(state: State, id: Str, other: (Fingerprint, CommentId)) -> Bool {
  any text: Fingerprint { edit_rule.are_twins(state, (text, id), other) }
}

fn are_twins(state: State, one: (Fingerprint, CommentId), other: (Fingerprint, CommentId)) -> Bool {
  claim if result { edit_rule.are_twins(state, one, other) }

  (first, second) = (state.comment(one.1), state.comment(other.1))
  (a, b) = (state.wording(one.0, one.1), state.wording(other.0, other.1))
  first.saver == second.saver
    and first.is_forged() == second.is_forged()
    and a.saver == b.saver
    and a.text.words().list() == b.text.words().list()
}

// A paste may have been taken for the wrong twin, which only shows when the other is cut.
// Returns those of the `lost` comments, by their positions, that such a paste stands in for.
pub fn with_stand_ins(
  state: State,
  editor: Person,
  title: Str,
  earlier: [Standing],
  lost: [Size],
) -> Set<Size> {
  claim every at in result {
    at < earlier.size and edit_rule.has_stand_in(state, state, editor.id, title, earlier[at])
  }

  var found = Set<Size>(), spares = Map<Fingerprint, List<Spare>>()
  for at in lost {
    was = earlier[at]
    words = wikitext.fingerprint_of(state.wording(was.fingerprint, was.id).text)
    edit left = spares.get_or_insert_by(words, () => spares_of(state, editor, title, words))
    spare = left.last() else continue
    if spare.stands_in_for(state, editor, title, was) {
      found.add(at)
      _ = left.pop()
    }
  }

  found
}

// The entry for a paste, and a wording that its comment has had.
data Spare { entry: Text, wording: (Fingerprint, CommentId) }

fn Spare.stands_in_for(self, state: State, editor: Person, title: Str, was: Standing) -> Bool {
  claim if result { edit_rule.has_stand_in(state, state, editor.id, title, was) }

  entry = state.edits.get(@entry) else panic("an entry is never removed")
  entry.kind is :pasted
    and entry.editor.id == editor.id
    and entry.page != title
    and entry.comment == @wording.1
    and state.pages_with_comment(entry.comment).has(entry.page)
    and are_twins(state, @wording, (was.fingerprint, was.id))
}

// The editor's pastes of comments with these words that still stand on other pages. There's at most
// one for each paste that no cut has yet made into a move.
fn spares_of(state: State, editor: Person, title: Str, words: Fingerprint) -> List<Spare> {
  twins =
    Map.of(state.wordings.all_by(it => it.words).under(words).keys(), key => (copy key.1, key.0))
  if twins.size < 2 { return [] }
  var spares = List<Spare>(), unfinished = 0
  for id, text in twins {
    for (entry_id, entry) in state.edits.all_with_key(it => it.comment, id).to_list() {
      if entry.editor.id != editor.id { continue }
      if entry.kind is :moved { unfinished -= 1 }
      (:pasted, some(pasted)) = (entry.kind, entry.after) else continue
      unfinished += 1
      pages = state.pages.all_with_key(it => it.wording, (id, pasted)).from(entry.page)
      still_stands = entry.page != title and pages.limit(1).keys() == [entry.page]
      if still_stands and moves.is_kept_in(state, id, text, pasted) {
        spares.push(Spare { entry: entry_id, wording: (text, id) })
      }
    }
  }

  spares.last_items(max(unfinished, 0))
}
