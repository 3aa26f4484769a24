// The routes that read and save pages.
import error
import format { Flat }
import json { Json }
import unicode
import server/http { Anyone, Request, Response, SignedIn, WithSlashes }
import server/verbs { Verbs }
import ./attribution { Quote }
import ./layouts
import ./mentions
import ./old_tildes
import ./overlooked
import ./saving
import ./signatures
import ./state { CommentId, database, Person, SectionId }
import ./tildes
import ./wikitext

const max_page_bytes = 2 << 20

pub fn add_routes(edit router: http.Router<Text>) {
  router.read("GET /pages/:title*", show)

  // JSON can take six bytes to spell one. The largest saves take about half a second.
  router.with(http.Options { max_body: 6 * max_page_bytes + 1024, cpu: 5s }, group => {
    group.write("PUT /pages/:title*", save)
  })
}

data PageView is Json { title: Text, revision: Int, text: Text, sections: List<SectionView> }

data SectionView is Json {
  id: SectionId,
  heading: Text,
  level: Int,
  comments: List<CommentView> = [],
}

// Anyone can move a comment under another, so `parent` only says where it stands. `reply_to` is
// what it answered when it was first saved, on `first_page`.
data CommentView {
  id: CommentId,
  quote: Flat<Quote>,
  depth: Int,
  parent: CommentId?,
  reply_to: CommentId?,
  first_page: Text,
}

CommentView is Json { writes_null = true }

fn show(_: Anyone, request: Request, title: WithSlashes) -> PageView {
  database.read(request, state => {
    page = error.found(state.pages.get(title.text))
    var sections = page.sections.map(standing => {
      SectionView {
        id: standing.id,
        heading: standing.section.heading,
        level: standing.section.level,
      }
    })

    for standing in page.comments {
      comment = state.comment(standing.id)
      sections[standing.section].comments.push(CommentView {
        id: standing.id,
        quote: Flat(attribution.quote(comment, state.wording(standing.fingerprint, standing.id))),
        depth: standing.depth,
        parent: standing.parent.map(at => page.comments[at].id),
        reply_to: comment.reply_to,
        first_page: comment.page,
      })
    }

    PageView { title: title.text, revision: page.revision, text: page.text, sections }
  })
}

type PageText = Text where it.size <= max_page_bytes
type BaseRevision = Int where it >= 0

// `base_revision` is the revision that the editor started from, or 0 for a new page.
data Save is Json { base_revision: BaseRevision, text: PageText }

data Saved is Json {
  revision: Int,
  signed: Int,
  new_comments: List<CommentId>,
  forged_comments: List<CommentId>,
  mentions: Flat<mentions.Report>,
}

fn is_valid_title(title: Str) -> Bool {
  if unicode.trim(title) != title or not (1 <= title.size <= 255) { return false }
  not title.chars.any(c => c.is_unsafe_to_print())
}

pub fn check_title(title: Str) {
  error.check(is_valid_title(title), "that isn't a valid title", code: "bad_title")
}

// Returns the page as it's to be stored, and where the signatures that were filled in end.
fn sign(request: Request, title: Str, sent: Str, signature: Str) -> (Text, Set<Size>) {
  claim if succeeds {
    is_signed(sent, result.0, signature) and result.0.size <= max_page_bytes
  }

  old_marks = database.read(request, state => old_tildes.marks_in(state, title, sent))
  marks = tildes.find(sent).filter(mark => not old_marks.has(mark))
  text = tildes.fill(sent, marks, signature, max_page_bytes)
    else fail wikitext.too_large("a page may have 2 MiB once it's signed")
  (text, tildes.ends(marks, signature))
}

// The two differ only where the signature stands for four tildes that ended a line.
spec fn is_signed(sent: Str, stored: Str, signature: Str) -> Bool {
  any marks: List<Size> {
    tildes.are_marks(sent, marks) and stored.bytes == tildes.replaced(sent, marks, signature)
  }
}

fn save(caller: SignedIn<Text>, request: Request, title: WithSlashes, form: Save) -> Response {
  // What's saved is what was sent, once it's signed, over the revision that its editor named.
  claim before saving.save(_, _, _, draft) {
    draft.title == title.text
      and draft.base_revision == form.base_revision
      and draft.text.size <= max_page_bytes
      and any written: Text { is_signed(form.text, draft.text, written) }
  }

  check_title(title.text)
  signer = database.members().get(caller.id) else panic("a member is never removed")
  signature = signatures.write(signer.name, Clock.now())
  (text, ends) = sign(request, title.text, form.text, signature)
  parsed = database.read(
    request,
    state => Frozen.of(wikitext.with_tildes(overlooked.parse(state, text), ends)),
  )
  database.write(request, caller, (state, tx) => {
    claim if succeeds { saving.save returned _ }

    member = tx.members.get(tx.user_id) else panic("a member is never removed")
    saver = Person { id: tx.user_id, name: member.name }
    outline = layouts.tell_apart(state, parsed)
    draft = saving.Draft { title: title.text, base_revision: form.base_revision, text, outline }
    saving.Outcome { added, mentions: report } = saving.save(edit state, edit tx, saver, draft)
    saved = Saved {
      revision: form.base_revision + 1,
      signed: ends.size,
      new_comments: added.filter(id => not state.comment(id).is_forged()),
      forged_comments: added.filter(id => state.comment(id).is_forged()),
      mentions: Flat(report),
    }

    http.json_of(200, saved)
  })
}
