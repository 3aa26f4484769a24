// Works out whom a save's new comments mention.
import json { Json }
import server/members { Members }
import ./markup
import ./ownership { Ownership }
import ./signatures { name_key }
import ./state { CommentId, Mention, Person, State }
import ./wikitext

const max_names = 50

// What the saver is told. It mustn't depend on who has muted them.
pub data Report {
  mentioned: List<Text> = [],
  unknown_names: List<Text> = [],
  too_many_mentions: Bool = false,
}

pub Report is Json

// `by_comment` has those whom each written comment mentions, as positions in `member_ids`.
pub data Mentions {
  report: Report = Report {},
  member_ids: List<Text> = [],
  by_comment: List<List<u8>>,
}

// `known` has the known comment that each written one is, if any.
pub fn find(
  everyone: Members,
  saver: Person,
  written: [wikitext.Comment],
  known: [CommentId?],
  ownership: Ownership,
) -> Mentions {
  nobody = Mentions { by_comment: List.filled(written.size, List<u8>()) }
  var found = copy nobody, numbers = Map<Text, u8?>()  // by each name's key
  for at, comment in written {
    if known[at] is not none or not saver.is_named(comment.signature.name) { continue }
    for name in own_names(comment, ownership) {
      if saver.is_named(name) { continue }
      key = name_key(name)
      if not numbers.has(key) {
        if numbers.size == max_names {
          return Mentions { ..nobody, report: Report { too_many_mentions: true } }
        }

        numbers[key] = found.add_name(everyone, name)
      }

      if numbers[key] is some(number) { found.by_comment[at].push_unique(number) }
    }
  }

  found
}

// Returns the name's number, if it's a member's.
fn Mentions.add_name(edit self, everyone: Members, name: Str) -> u8? {
  member = member_named(everyone, name) else {
    @report.unknown_names.push(name)
    return none
  }

  @report.mentioned.push(member.name)
  @member_ids.push(member.id)
  u8(@member_ids.size - 1)
}

// Lets each member find the comments that mention them. Those were `added` just after the id
// `start` was made.
pub fn Mentions.record(self, edit state: State, saver: Person, start: Str, added: [CommentId]) {
  through = added.last() else return
  for at, member in @member_ids {
    state.mentions.insert((member, start), Mention { writer: saver.name, through, number: u8(at) })
  }
}

// Someone else may have left the unsigned lines above it.
fn own_names(comment: wikitext.Comment, ownership: Ownership) -> List<Text> {
  if not (comment.text.has('[') or comment.text.has('{')) { return [] }
  markup.names_in(ownership.split_new(comment).1)
}

// The library ignores case in every script, and takes a name with an @ for an unconfirmed address.
// Here it's only a name.
pub fn member_named(everyone: Members, name: Str) -> Person? {
  member = try everyone.any_by_name(name)
  person = Person { id: member.id, name: member.name }
  if person.is_named(name) { person } else { none }
}
