// Draws signatures of every make, and checks whose reply each one turns out to be.
import ./samples { question, signed, tea, Wiki }

type Who = ann | bo | mal

table Space    | prefix: Str              | rank: Int {
  user         | "User:"                  | 2
  shouted_user | "uSER:"                  | 2
  talk         | "User talk:"             | 1
  joined_talk  | "user_Talk:"             | 1
  other        | "Special:Contributions/" | 0
}

type Label = no_label | name(Who) | marked_up(Who) | bracketed | link_to(Who)

data Link { space: Space, who: Who, label: Label, has_anchor: Bool = false }

table Ornament | text: Str {
  space        | " "
  bold         | "'''"
  opening_tag  | `<span style="color: red">`
  closing_tag  | "</span>"
  link_in_tag  | `<abbr title="[[User:mal]]">`
  remark       | "<!-- [[User:mal]] -->"
  entity       | "&nbsp;"
  number       | "&#x2605;"
  dot          | "·"
  dash         | "—"
  emoji        | "🍵"
  open         | "("
  close        | ")"
}

type Part = link(Link) | ornament(Ornament)

// What comes last. Of these, only `plain_name` leaves a word that could be a member's name.
type Ending = link(Link) | tag | dash | ornament(Ornament) | plain_name(Who)

table Prose | text: Str {
  simple    | "Last."
  mention   | "As [[User:ann|Ann]] says."
  russian   | "[[User:ann]] права."
  number    | "[[User:ann]] ٣"
  unclosed  | "Type [[ or <b to begin."
}

fn Link.text(self) -> Text {
  label: Text = match @label {
    :no_label => ""
    :name(who) => "|{who.name}"
    :marked_up(who) => "|<b>User:{who.name}</b> the Great"
    :bracketed => "|[talk]"
    :link_to(who) => "|[[User:{who.name}|{who.name}]]"
  }

  "[[{@space.prefix}{@who.name}{if @has_anchor { "#mal" } else { "" }}{label}]]"
}

// Returns a signature without its time, and whom it names, if anyone.
fn draw(parts: [Part], ending: Ending) -> (Text, Who?) {
  var text = "", links = List<Link>()
  for part in parts {
    match part {
      :link(link) => {
        text.add(link.text())
        links.push(link)
      }
      :ornament(ornament) => text.add(ornament.text)
    }
  }

  match ending {
    :link(link) => {
      text.add(link.text())
      links.push(link)
    }
    :tag => text.add(" </b>")
    :dash => text.add(" --")
    :ornament(ornament) => {
      text.add(" {ornament.text}")

      // These two may leave the tag's `red">` as the last word, which could be a member's name.
      if ornament is :opening_tag | :space { text.add(" ★") }
    }
    :plain_name(who) => return ("{text} {who.name}", who)
  }

  signer = links.last_where(link => link.space.rank == 2)?.who
    else links.last_where(link => link.space.rank == 1)?.who
  (text, signer)
}

test "however a signature is decorated, it's announced for its signer and flagged for anyone else" (
  prose: Prose,
  first: Who,
  parts: List<Part>,
  ending: Ending,
) {
  // This link means that every signature names someone.
  opening = Link { space: :talk, who: first, label: :no_label }
  (signature, some(signer)) = draw([Part.link(opening)] + parts, ending) else panic("no signer")
  for saver in Who.all {
    var wiki = Wiki()
    _ = wiki.save("Ann", "Talk", [tea, question])
    added = wiki.save(saver.name, "Talk", [tea, question, ":{prose.text} {signed(signature, 5)}"])
    expect added.size == 1

    comment = wiki.state.comment(added[0])
    shown = quote(comment, wiki.state.wording(comment.fingerprint, added[0]))
    announced = wiki.state.comments.all_with_key(it => it.announced_in, comment.sections[0]).keys()
    expect shown.signed_as == signer.name
    if saver == signer {
      expect shown.author == saver.name and announced.has(added[0]) and wiki.state.edits.size() == 0
    } else {
      expect shown.flag is some(:forged) and not announced.has(added[0])
    }
  }
}
