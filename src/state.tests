// These tests break each rule in `State.rules` on purpose. The routes never do, so nothing else
// would notice if a rule were weakened or removed.

// Returns whether the rules let `user_id` make this edit to `sample()`.
fn is_allowed(user_id: Str, make_edit: fn(edit State)) -> Bool {
  before = sample()
  var after = copy before, tx = saved_state.fake_tx(user_id, Moment.epoch())
  make_edit(edit after)
  saved_state.run_rules(before, after, edit tx)
  tx.broken_rule is none
}

fn sample() -> State {
  var state = State {}
  state.pages.put("Tea", page_at(1))
  state.comments.put("c1", comment_by("ann", [1; 32]))
  signature = state.comment("c1").signature
  text = "Hello. ann 00:00, 1 January 1970 (UTC)"
  state.wordings.put(([1; 32], "c1"), Wording { text, signature, saver: person("ann") })
  state.edits.put("e1", edit_by("bo", :removed))
  subscribe(edit state, "ann", 0)
  state
}

fn subscribe(edit state: State, member: Str, section: Int) {
  state.subscriptions.put((member, "s{section}"), Private(member, Subscription {}))
}

fn person(id: Str) -> Person { Person { id, name: id } }

fn comment_by(id: Str, fingerprint: Fingerprint) -> Comment {
  Comment {
    signature: Signature { name: id, at: Moment.epoch() },
    saver: person(id),
    saved_at: Moment.epoch(),
    page: "Tea",
    fingerprint,
    reply_to: none,
    sections: [],
  }
}

fn edit_by(id: Str, kind: EditKind) -> Edit {
  (editor, at) = (person(id), Moment.epoch())
  Edit { kind, comment: "c1", before: none, after: none, editor, at, page: "Tea", revision: 1 }
}

fn page_at(revision: Int) -> Page { Page { revision } }

test "each save of a page is its next revision" {
  expect is_allowed("ann", state => state.pages.put("Tea", page_at(2)))
  expect is_allowed("ann", state => state.pages.put("Milk", page_at(1)))
  expect not is_allowed("ann", state => state.pages.put("Tea", page_at(3)))
  expect not is_allowed("ann", state => state.pages.remove("Tea"))
}

test "what was once saved is kept as it was" {
  expect not is_allowed("ann", state => state.comments.put("c1", comment_by("ann", [2; 32])))
  expect not is_allowed("ann", state => state.comments.remove("c1"))
  expect not is_allowed("ann", state => state.wordings.remove(([1; 32], "c1")))
}

test "a comment records who really saved it" {
  expect is_allowed("bo", state => state.comments.put("c2", comment_by("bo", [2; 32])))
  expect not is_allowed("bo", state => state.comments.put("c2", comment_by("ann", [2; 32])))
}

test "a text that was saved before is never a new comment" {
  expect not is_allowed("ann", state => state.comments.put("c2", comment_by("ann", [1; 32])))
}

test "a member can change only their own subscriptions" {
  expect is_allowed("ann", state => state.subscriptions.remove(("ann", "s0")))
  expect not is_allowed("bo", state => state.subscriptions.remove(("ann", "s0")))
  expect not is_allowed("bo", state => subscribe(edit state, "ann", 1))
  anns = Private("ann", Subscription {})
  expect not is_allowed("bo", state => state.subscriptions.put(("bo", "s0"), anns))
}

test "a member has at most 5,000 subscriptions" {
  expect is_allowed("ann", state => for i in 1..5_000 { subscribe(edit state, "ann", i) })
  expect not is_allowed("ann", state => for i in 1..5_001 { subscribe(edit state, "ann", i) })
}

test "a logged edit is kept, though its editor may complete a move" {
  expect is_allowed("bo", state => state.edits.put(each("e1", "e2"), edit_by("bo", :moved)))
  expect not is_allowed("ann", state => state.edits.put(each("e1", "e2"), edit_by("bo", :moved)))
  expect not is_allowed("bo", state => state.edits.put("e1", edit_by("ann", :moved)))
  expect not is_allowed("bo", state => state.edits.remove("e1"))
}
