// Works out whom a save's new comments mention.
import json { Json }
import server/members { Members }
import ./markup
import ./signatures { name_key }
import ./state { CommentId, Person }
import ./unsigned_lines { Strays }
import ./wikitext

const max_names = 50

// What the saver is told. It mustn't depend on who has muted them.
pub data Report {
  mentioned: List<Text> = [],
  unknown_names: List<Text> = [],
  too_many_mentions: Bool = false,
}

pub Report is Json

// `by_comment` has the ids of the members whom each written comment mentions.
pub data Mentions { report: Report = Report {}, by_comment: List<List<Text>> }

// `known` has the known comment that each written one is, if any.
pub fn find(
  everyone: Members,
  saver: Person,
  written: [wikitext.Comment],
  known: [CommentId?],
  strays: Strays,
) -> Mentions {
  nobody = Mentions { by_comment: List.filled(written.size, List<Text>()) }
  var found = copy nobody, ids = Map<Text, Text?>()  // by each name's key
  for at, comment in written {
    if known[at] is not none or not saver.is_named(comment.signature.name) { continue }
    for name in own_names(comment, strays) {
      if saver.is_named(name) { continue }
      key = name_key(name)
      if not ids.has(key) {
        if ids.size == max_names {
          return Mentions { ..nobody, report: Report { too_many_mentions: true } }
        }

        member = member_named(everyone, name)
        ids[key] = member?.id
        match member {
          some(person) => found.report.mentioned.push(person.name)
          none => found.report.unknown_names.push(name)
        }
      }

      if ids[key] is some(id) { found.by_comment[at].push_unique(id) }
    }
  }

  found
}

// Someone else may have left the unsigned lines above it.
fn own_names(comment: wikitext.Comment, strays: Strays) -> List<Text> {
  if not (comment.text.has('[') or comment.text.has('{')) { return [] }
  markup.names_in(unsigned_lines.split_new(comment, strays).1)
}

// The library ignores case in every script, and takes a name with an @ for an unconfirmed address.
// Here it's only a name.
pub fn member_named(everyone: Members, name: Str) -> Person? {
  member = try everyone.any_by_name(name)
  person = Person { id: member.id, name: member.name }
  if person.is_named(name) { person } else { none }
}
