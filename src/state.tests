// These tests break each rule in `State.rules` on purpose. The routes never do, so nothing else
// would notice if a rule were weakened or removed.
import ./toggle { Span }

// Returns whether the rules let `user_id` make this edit to `sample()`.
fn is_allowed(user_id: Str, make_edit: fn(edit State)) -> Bool {
  before = sample()
  var after = copy before, tx = saved_state.fake_tx(user_id, Moment.epoch())
  make_edit(edit after)
  saved_state.run_rules(before, after, edit tx)
  tx.broken_rule is none
}

fn sample() -> State {
  var state = State {}
  state.pages.put("Tea", page_at(1))
  state.comments.put("c1", comment_by("ann", [1; 32]))
  state.wordings.put(([1; 32], "c1"), wording_by("ann", "Hello."))
  state.traces.put("c1", Trace { fingerprint: [1; 32], place: [0; 32] })
  state.edits.put("e1", edit_by("bo", :removed))
  state.mentions.put(("bo", "c0"), Mention { writer: "ann", through: "c1", number: 0 })
  subscribe(edit state, "ann", 0)
  state
}

fn subscribe(edit state: State, member: Str, section: Int) {
  state.subscriptions.put((member, "s{section}"), Private(member, Toggle {}))
}

// A fake change has no members, so nobody has a name.
fn person(id: Str) -> Person { Person { id, name: "" } }

fn wording_by(id: Str, words: Str) -> Wording {
  Wording {
    text: "{words} ann 00:00, 1 January 1970 (UTC)",
    signature: Signature { name: "ann", at: Moment.epoch() },
    saver: person(id),
  }
}

// Stores a comment with its first wording.
fn add_comment(edit state: State, comment: Comment, wording: Wording) {
  state.comments.put("c2", comment)
  state.wordings.put((comment.fingerprint, "c2"), wording)
}

fn comment_by(id: Str, fingerprint: Fingerprint) -> Comment {
  Comment {
    signature: Signature { name: id, at: Moment.epoch() },
    saver: person(id),
    saved_at: Moment.epoch(),
    page: "Tea",
    fingerprint,
    reply_to: none,
    sections: [],
  }
}

fn edit_by(id: Str, kind: EditKind) -> Edit {
  (editor, at) = (person(id), Moment.epoch())
  Edit { kind, comment: "c1", before: none, after: none, editor, at, page: "Tea", revision: 1 }
}

fn page_at(revision: Int) -> Page { Page { revision } }

test "each save of a page is its next revision" {
  expect is_allowed("ann", state => state.pages.put("Tea", page_at(2)))
  expect is_allowed("ann", state => state.pages.put("Milk", page_at(1)))
  expect not is_allowed("ann", state => state.pages.put("Tea", page_at(3)))
  expect not is_allowed("ann", state => state.pages.remove("Tea"))
}

test "what was once saved is kept as it was" {
  expect not is_allowed("ann", state => state.comments.put("c1", comment_by("ann", [2; 32])))
  expect not is_allowed("ann", state => state.comments.remove("c1"))
  expect not is_allowed("ann", state => state.wordings.remove(([1; 32], "c1")))
  expect not is_allowed("ann", state => state.mentions.remove(("bo", "c0")))
}

test "a comment records who really saved it" {
  (comment, wording) = (comment_by("bo", [2; 32]), wording_by("bo", "Hi."))
  expect is_allowed("bo", state => add_comment(edit state, comment, wording))
  expect not is_allowed("bo", state => state.comments.put("c2", comment))
  for saver in [person("ann"), Person { id: "bo", name: "Ann" }] {
    expect not is_allowed(
      "bo",
      state => add_comment(edit state, Comment { ..comment, saver }, wording),
    )
  }
}

fn may_reword(user_id: Str, comment: Str, wording: Wording) -> Bool {
  is_allowed(user_id, state => state.wordings.put(([2; 32], comment), wording))
}

test "a wording records who really saved its words" {
  expect may_reword("bo", "c1", wording_by("bo", "I resign."))
  expect not may_reword("bo", "c1", wording_by("ann", "I resign."))
  misnamed = Wording { ..wording_by("bo", "I resign."), saver: Person { id: "bo", name: "Ann" } }
  expect not may_reword("bo", "c1", misnamed)

  // Ann's own words stay hers, but only in her own comment.
  expect may_reword("bo", "c1", wording_by("ann", "Hello."))
  expect not may_reword("bo", "c1", wording_by(each("bo", "cy"), each("Hello.", " Hello. ")))
  expect not may_reword("bo", "c2", wording_by("ann", "Hello."))
}

fn page_with(id: Str, fingerprint: Fingerprint) -> Page {
  standing = Standing { id, fingerprint, place: [0; 32], section: 0, depth: 0, parent: none }
  Page { revision: 2, comments: [standing] }
}

test "each text on a page is on record" {
  expect is_allowed("ann", state => state.pages.put("Tea", page_with("c1", [1; 32])))
  expect not is_allowed("ann", state => state.pages.put("Tea", page_with("c1", [2; 32])))
  expect not is_allowed("ann", state => state.pages.put("Tea", page_with("c2", [1; 32])))
}

test "a text that was saved before is new only if tildes signed it" {
  (comment, wording) = (comment_by("ann", [1; 32]), wording_by("ann", "Hello."))
  expect not is_allowed("ann", state => add_comment(edit state, comment, wording))
  fresh = Comment { ..comment, had_tildes: true }
  expect is_allowed("ann", state => add_comment(edit state, fresh, wording))
}

test "a member can change only their own subscriptions" {
  expect is_allowed("ann", state => state.subscriptions.remove(("ann", "s0")))
  expect not is_allowed("bo", state => state.subscriptions.remove(("ann", "s0")))
  expect not is_allowed("bo", state => subscribe(edit state, "ann", 1))
  anns = Private("ann", Toggle {})
  expect not is_allowed("bo", state => state.subscriptions.put(("bo", "s0"), anns))
}

// Adds `count` of the member's toggles, which are on or have ended.
fn add_toggles(edit toggles: Toggles, member: Str, count: Int, is_on: Bool = true) {
  toggle = Toggle { spans: [Span { after: "1", through: if is_on { none } else { "2" } }] }
  for i in 0..count {
    toggles.put((member, "{is_on} {i}"), Private(member, toggle))
  }
}

test "a member can change only their own watches" {
  expect is_allowed("ann", state => add_toggles(edit state.watches, "ann", 1))
  expect not is_allowed("bo", state => add_toggles(edit state.watches, "ann", 1))
}

test "a member has at most 5,000 watches at once" {
  expect not is_allowed("ann", state => add_toggles(edit state.watches, "ann", 5_001))
  expect is_allowed("ann", state => {
    for is_on in [true, false] { add_toggles(edit state.watches, "ann", 5_000, is_on) }
  })
}

test "a member can change only their own mutes" {
  expect is_allowed("ann", state => add_toggles(edit state.mutes, "ann", 1))
  expect not is_allowed("bo", state => add_toggles(edit state.mutes, "ann", 1))
}

test "a member has at most 5,000 mutes at once" {
  expect not is_allowed("ann", state => add_toggles(edit state.mutes, "ann", 5_001))
  expect is_allowed("ann", state => {
    for is_on in [true, false] { add_toggles(edit state.mutes, "ann", 5_000, is_on) }
  })
}

test "a member can clear only their own inbox" {
  expect is_allowed("ann", state => state.cleared.put("ann", Private("ann", "c1")))
  (member, owner) = each(("ann", "ann"), ("ann", "bo"), ("bo", "ann"))
  expect not is_allowed("bo", state => state.cleared.put(member, Private(owner, "c1")))
}

test "a member has at most 5,000 subscriptions" {
  expect is_allowed("ann", state => for i in 1..5_000 { subscribe(edit state, "ann", i) })
  expect not is_allowed("ann", state => for i in 1..5_001 { subscribe(edit state, "ann", i) })
}

test "a logged edit is kept, though its editor may complete a move" {
  expect is_allowed("bo", state => state.edits.put(each("e1", "e2"), edit_by("bo", :moved)))
  expect not is_allowed("ann", state => state.edits.put(each("e1", "e2"), edit_by("bo", :moved)))
  expect not is_allowed("bo", state => state.edits.put("e1", edit_by("ann", :moved)))
  expect not is_allowed("bo", state => state.edits.remove("e1"))
  misnamed = Edit { ..edit_by("bo", :removed), editor: Person { id: "bo", name: "Ann" } }
  expect not is_allowed("bo", state => state.edits.put("e2", misnamed))
}
