// Tildes can sign the same words twice in a minute. Such twins are different comments with one
// text, so when that's moved, something else has to say which of them it is.
import sha256
import ./candidates { are_exact, Candidate, pair_texts }
import ./cuts
import ./edit_rule
import ./pairing { Pairing }
import ./state { CommentId, Page, SectionId, State }
import ./wikitext { Fingerprint, Outline }

// A section that's just as it was keeps its own twins. The candidates are the page's comments.
pub fn pair_unchanged(
  edit pairing: Pairing,
  earlier: Page,
  written: [wikitext.Comment],
  candidates: [Candidate],
) {
  claim if are_exact(old pairing, written, candidates) { are_exact(pairing, written, candidates) }

  if not has_twins(candidates) { return }
  before = contents(earlier.comments.map(it => (it.section, it.fingerprint, it.place)))
  after = contents(written.map(it => (it.section, it.fingerprint, it.place)))
  pair_texts(
    edit pairing,
    written,
    candidates,
    comment => after.get(comment.section).map(contents => copy contents),
    known => before[known.section else panic("it's on the page")],
  )
}

// Given each comment's section, text and place, sums up each section that has any.
fn contents(comments: [(Size, Fingerprint, Fingerprint)]) -> Map<Size, Fingerprint> {
  var sums = Map<Size, Fingerprint>()
  for (section, text, place) in comments {
    edit sum = sums.get_or_insert(section, [0; 32])
    sum = sha256.sha256(concat([sum, text, place]))
  }

  sums
}

// Where several candidates have the same "Done.", what's around each text breaks the tie.
pub fn pair_by_surroundings(
  edit pairing: Pairing,
  state: State,
  outline: Outline,
  candidates: [Candidate],
) {
  claim if are_exact(old pairing, outline.comments, candidates) {
    are_exact(pairing, outline.comments, candidates)
  }

  if not has_twins(candidates) { return }
  written = outline.comments[..]
  var homes = Homes(state, outline)
  for tiebreak in Tiebreak.all {
    tiebreak.pair(edit pairing, state, written, candidates, homes)

    // The comments that open a section then show whose its replies are.
    for at, partner in pairing.partners {
      if partner is some(other) and homes.of(written[at]) is none {
        homes.add(state, outline, written[at], candidates[other].id)
      }
    }
  }
}

fn has_twins(candidates: [Candidate]) -> Bool {
  var holders = Map<Fingerprint, CommentId>()
  for candidate in candidates {
    for text in candidate.fingerprints {
      if holders.get_or_insert(text, candidate.id) != candidate.id { return true }
    }
  }

  false
}

// What says which twin a text is, from the strongest sign to the weakest. A heading may be renamed.
table Tiebreak     | is_reply: Bool | needs_place: Bool | needs_home: Bool {
  heading_and_home | false          | true              | true
  home             | false          | false             | true
  heading          | false          | true              | false
  parent_and_home  | true           | true              | true
  parent           | true           | true              | false
  home_of_reply    | true           | false             | true
}

fn Tiebreak.pair(
  self,
  edit pairing: Pairing,
  state: State,
  written: [wikitext.Comment],
  candidates: [Candidate],
  homes: Homes,
) {
  claim if are_exact(old pairing, written, candidates) { are_exact(pairing, written, candidates) }

  pair_texts(
    edit pairing,
    written,
    candidates,
    comment => {
      if (comment.parent is not none) != @is_reply { return none }
      some(@key(@is_reply, comment.place, homes.of(comment)))
    },
    known => @key(known.is_reply, known.place, state.comment(known.id).sections[0]),
  )
}

fn Tiebreak.key(
  self,
  is_reply: Bool,
  place: Fingerprint,
  home: SectionId?,
) -> (Bool, Fingerprint?, SectionId?) {
  (is_reply, if @needs_place { place } else { none }, if @needs_home { home } else { none })
}

// For each of the save's sections, the one that its comments were first saved in, if any shows
// that.
pub type Homes { sections: List<SectionId?> }

// Goes by the comments whose texts only they have had.
pub fn Homes.new(state: State, outline: Outline) -> Homes {
  var homes = Homes { sections: List.filled(outline.sections.size, none) }
  for written in outline.comments {
    if written.has_tildes or homes.of(written) is not none { continue }
    [(_, id)] = state.wordings.all().under(written.fingerprint).limit(2).keys() else continue
    bare = state.wordings.all_by(it => it.words).under(written.fingerprint).limit(2).keys()
    if bare.all(key => key.1 == id) { homes.add(state, outline, written, id) }
  }

  homes
}

// Notes that the written comment is this known one.
fn Homes.add(edit self, state: State, outline: Outline, written: wikitext.Comment, id: Str) {
  born_in = state.comment(id).sections
  for step, section in wikitext.enclosing(outline.sections, written.section) {
    if @sections[section] is none and step < born_in.size { @sections[section] = born_in[step] }
  }
}

pub fn Homes.of(self, written: wikitext.Comment) -> SectionId? { @sections[written.section] }

// `texts` has the comments that a paste may be, each with the pasted texts that it has had. Returns
// them from the likeliest, which is the one that was last cut, by this editor or from this page, or
// else the oldest that's on a page. They come in two rounds. If one cut accounts for the whole
// paste, the first has just its comments.
pub fn likeliest(
  state: State,
  pasted: [Fingerprint],
  texts: Map<CommentId, List<Fingerprint>>,
  editor: Str,
  title: Str,
) -> List<List<CommentId>> {
  var ranks = texts.map((id, had) => {
    Rank {
      cut: cuts.undone_save(state, id, editor, title),
      is_on_a_page: state.is_on_a_page(id),
      has_last_text: had.has(state.trace(id).fingerprint),
      id,
    }
  })

  ranks.sort_by(rank => rank.id[..])
  ranks.sort_with((one, other) => one.strength() > other.strength())

  // Several texts that were cut together, and come back together, need no other sign.
  last_cut = ranks.filter(rank => not rank.cut.is_empty() and rank.cut == ranks[0].cut)
  var unexplained = Map<Fingerprint, Int>()
  for text in pasted { unexplained.increment(text) }
  for rank in last_cut {
    for text in texts[rank.id] { unexplained[text] -= 1 }
  }

  is_whole_cut = pasted.size > 1
    and last_cut.any(rank => not rank.is_on_a_page)
    and unexplained.all((_, count) => count <= 0)
  (ids, together) = (ranks.map(rank => copy rank.id), if is_whole_cut { last_cut.size } else { 0 })
  [ids[..together], ids[together..]]
}

data Rank { cut: Text, is_on_a_page: Bool, has_last_text: Bool, id: CommentId }

fn Rank.strength(self) -> (Str, Bool, Bool) { (@cut, @is_on_a_page, @has_last_text) }

// The twins of `holder` that have had its text below unsigned lines, which may have been left
// behind.
pub fn with_lines_above(state: State, text: Fingerprint, holder: Str) -> List<CommentId> {
  claim every id in result { has_words_of(state, id, (text, holder)) }

  keys = state.wordings.all_by(it => it.words).under(text).keys()
  keys.filter(key => key.0 != text and are_twins(state, key, (text, holder))).map(key => copy key.1)
}

pub spec fn has_words_of(state: State, id: Str, other: (Fingerprint, CommentId)) -> Bool {
  any text: Fingerprint { edit_rule.are_twins(state, (text, id), other) }
}

pub fn are_twins(
  state: State,
  one: (Fingerprint, CommentId),
  other: (Fingerprint, CommentId),
) -> Bool {
  claim if result { edit_rule.are_twins(state, one, other) }

  (first, second) = (state.comment(one.1), state.comment(other.1))
  (a, b) = (state.wording(one.0, one.1), state.wording(other.0, other.1))
  first.saver == second.saver
    and first.is_forged() == second.is_forged()
    and a.saver == b.saver
    and a.text.words().list() == b.text.words().list()
}
