// Helpers that write and save pages for tests.
import server/saved_state { Tx }
import ./attribution { Quote }
import ./layouts
import ./old_tildes
import ./overlooked
import ./saving
import ./signatures
import ./state { CommentId, Page, Person, SectionId, State }
import ./tildes
import ./wikitext { Outline }

// A signature from this many minutes after nine yesterday, so that anyone may save it.
pub fn signed(name: Str, minute: Int = 0) -> Text {
  (hours, minutes) = (9 + minute / 60, minute % 60)
  day = ["28 February", "1 March"][hours / 24]
  "{name} {(hours % 24).zero_pad(2)}:{minutes.zero_pad(2)}, {day} 2027 (UTC)"
}

// The minute at which a test's clock starts, as `signed` counts them.
pub const today = 24 * 60

// A wiki with no server around it. Each editor's id is their name.
pub data Wiki { state: State, tx: Tx }

// Its clock starts at the time of `signed(name, minute)`.
pub fn Wiki.new(minute: Int = today) -> Wiki {
  nine = wikitext.split(signed("Ann")).1.at
  Wiki { state: State {}, tx: saved_state.fake_tx("", nine + 1m * minute) }
}

// Saves these lines as the server would, with their tildes filled in, and returns the new comments.
pub fn Wiki.save(edit self, editor: Str, title: Str, lines: [Text]) -> List<CommentId> {
  (sent, signature) = (lines.join("\n"), signatures.write(editor, @tx.now))
  old_marks = old_tildes.marks_in(@state, title, sent)
  marks = tildes.find(sent).filter(mark => not old_marks.has(mark))
  text = tildes.fill(sent, marks, signature, Int.max_value()) else panic("there's no limit")
  outline = wikitext.with_tildes(overlooked.parse(@state, text), tildes.ends(marks, signature))
  @save_as(editor, title, text, layouts.tell_apart(@state, outline))
}

// Saves a text as if it parsed as this outline, as it may have for an earlier release.
pub fn Wiki.save_as(
  edit self,
  editor: Str,
  title: Str,
  text: Str,
  outline: Outline,
) -> List<CommentId> {
  draft = saving.Draft { title, base_revision: @page(title).revision, text, outline }
  saving.save(edit @state, edit @tx, Person { id: editor, name: editor }, draft).added
}

pub fn Wiki.page(self, title: Str) -> Page { @state.pages.get(title) else Page {} }

pub fn Wiki.ids(self, title: Str) -> List<CommentId> {
  @page(title).comments.map(standing => standing.id)
}

pub const tea = "== Tea =="
pub const question = "Should the milk go in first? {signed("Ann")}"
pub const answer = ":Only if the cup is cold. {signed("Bo", 1)}"

// A wiki whose page "Talk" has Ann's question and Bo's answer.
pub fn discussion() -> Wiki {
  var wiki = Wiki()
  _ = wiki.save("Ann", "Talk", [tea, question])
  _ = wiki.save("Bo", "Talk", [tea, question, answer])
  wiki
}

pub const stray = ":I am a teapot."

pub const long_stray =
  ":I have been wondering about this for years, and nobody in my family could tell me."

// The same, except that this editor had left an unsigned line, which Bo's answer then landed below.
pub fn with_stray_line(editor: Str, line: Str = stray) -> Wiki {
  var wiki = Wiki()
  _ = wiki.save("Ann", "Talk", [tea, question])
  _ = wiki.save(editor, "Talk", [tea, question, line])
  _ = wiki.save("Bo", "Talk", [tea, question, line, answer])
  wiki
}

pub fn Wiki.wait(edit self, time: Duration) { @tx = saved_state.fake_tx("", @tx.now + time) }

pub fn Wiki.section_ids(self, title: Str) -> List<SectionId> {
  @page(title).sections.map(standing => standing.id)
}

// The page's comments, as they're shown.
pub fn Wiki.quotes(self, title: Str) -> List<Quote> {
  @page(title).comments.map(standing => {
    wording = @state.wording(standing.fingerprint, standing.id)
    attribution.quote(@state.comment(standing.id), wording)
  })
}

pub fn Wiki.last_quote(self, title: Str) -> Quote {
  @quotes(title).last() else panic("the page has no comments")
}
