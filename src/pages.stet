// The routes that read and save pages.
import error
import format { Flat }
import json { Json }
import unicode
import server/http { Anyone, Request, Response, SignedIn, WithSlashes }
import server/verbs { Verbs }
import ./attribution { Quote }
import ./layouts
import ./mentions
import ./old_tildes
import ./overlooked
import ./saving
import ./signatures
import ./state { CommentId, database, Person, SectionId, State }
import ./tildes
import ./wikitext { Outline }

const max_page_bytes = 2 << 20

pub fn add_routes(edit router: http.Router<Text>) {
  router.read("GET /pages/:title*", show)

  // JSON can take six bytes to spell one. The largest saves take about half a second.
  router.with(http.Options { max_body: 6 * max_page_bytes + 1024, cpu: 5s }, group => {
    group.write("PUT /pages/:title*", save)
  })
}

data PageView is Json { title: Text, revision: Int, text: Text, sections: List<SectionView> }

data SectionView is Json {
  id: SectionId,
  heading: Text,
  level: Int,
  comments: List<CommentView> = [],
}

// Anyone can move a comment under another, so `parent` only says where it stands. `reply_to` is
// what it answered when it was first saved, on `first_page`.
data CommentView {
  id: CommentId,
  quote: Flat<Quote>,
  depth: Int,
  parent: CommentId?,
  reply_to: CommentId?,
  first_page: Text,
}

CommentView is Json { writes_null = true }

fn show(_: Anyone, request: Request, title: WithSlashes) -> PageView {
  database.read(request, state => {
    page = error.found(state.pages.get(title.text))
    var sections = page.sections.map(standing => {
      SectionView {
        id: standing.id,
        heading: standing.section.heading,
        level: standing.section.level,
      }
    })

    for standing in page.comments {
      comment = state.comment(standing.id)
      sections[standing.section].comments.push(CommentView {
        id: standing.id,
        quote: Flat(attribution.quote(comment, state.wording(standing.fingerprint, standing.id))),
        depth: standing.depth,
        parent: standing.parent.map(at => page.comments[at].id),
        reply_to: comment.reply_to,
        first_page: comment.page,
      })
    }

    PageView { title: title.text, revision: page.revision, text: page.text, sections }
  })
}

type PageText = Text where it.size <= max_page_bytes
type BaseRevision = Int where it >= 0

// `base_revision` is the revision that the editor started from, or 0 for a new page.
data Save is Json { base_revision: BaseRevision, text: PageText }

data Saved is Json {
  revision: Int,
  signed: Int,
  new_comments: List<CommentId>,
  forged_comments: List<CommentId>,
  mentions: Flat<mentions.Report>,
}

fn is_valid_title(title: Str) -> Bool {
  if unicode.trim(title) != title or not (1 <= title.size <= 255) { return false }
  not title.chars.any(c => c.is_unsafe_to_print())
}

pub fn check_title(title: Str) {
  error.check(is_valid_title(title), "that isn't a valid title", code: "bad_title")
}

// A page with its `count` signatures filled in, and what it then parses as.
data Signed { text: Text, count: Int, outline: Outline }

fn sign(state: State, title: Str, sent: Str, signature: Str) -> Signed {
  marks = old_tildes.fresh_marks(state, title, sent)
  text = tildes.fill(sent, marks, signature, max_page_bytes)
    else fail wikitext.too_large("a page may have 2 MiB once it's signed")
  outline = overlooked.parse(state, text)
  Signed { text, count: marks.size, outline }
}

fn save(caller: SignedIn<Text>, request: Request, title: WithSlashes, form: Save) -> Response {
  // What's saved is what was sent, once it's signed, over the revision that its editor named.
  claim before saving.save(_, _, _, draft) {
    draft.title == title.text
      and draft.base_revision == form.base_revision
      and any signature: Text, marks: List<Size> {
        marks.all(at => tildes.find(form.text).has(at))
          and tildes.fill(form.text, marks, signature, max_page_bytes) == draft.text
      }
  }

  check_title(title.text)
  signer = database.members().get(caller.id) else panic("a member is never removed")
  signature = signatures.write(signer.name, Clock.now())
  signed = database.read(request, state => Frozen.of(sign(state, title.text, form.text, signature)))
  database.write(request, caller, (state, tx) => {
    claim if succeeds { saving.save returned _ }

    member = tx.members.get(tx.user_id) else panic("a member is never removed")
    saver = Person { id: tx.user_id, name: member.name }
    outline = layouts.tell_apart(state, signed.outline)
    draft = saving.Draft {
      title: title.text,
      base_revision: form.base_revision,
      text: signed.text,
      outline,
    }

    saving.Outcome { added, mentions: report } = saving.save(edit state, edit tx, saver, draft)
    saved = Saved {
      revision: form.base_revision + 1,
      signed: signed.count,
      new_comments: added.filter(id => not state.comment(id).is_forged()),
      forged_comments: added.filter(id => state.comment(id).is_forged()),
      mentions: Flat(report),
    }

    http.json_of(200, saved)
  })
}
