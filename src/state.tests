// These tests break each rule in `State.rules` on purpose. The routes never do, so nothing else
// would notice if a rule were weakened or removed.

// Returns whether the rules let `user_id` make this edit to `sample()`.
fn is_allowed(user_id: Str, make_edit: fn(edit State)) -> Bool {
  before = sample()
  var after = copy before, tx = saved_state.fake_tx(user_id, Moment.epoch())
  make_edit(edit after)
  saved_state.run_rules(before, after, edit tx)
  tx.broken_rule is none
}

fn sample() -> State {
  var state = State {}
  state.pages.put("Tea", page_at(1))
  state
}

fn page_at(revision: Int) -> Page { Page { revision, text: "" } }

test "each save of a page is its next revision" {
  expect is_allowed("ann", state => state.pages.put("Tea", page_at(2)))
  expect is_allowed("ann", state => state.pages.put("Milk", page_at(1)))
  expect not is_allowed("ann", state => state.pages.put("Tea", page_at(3)))
  expect not is_allowed("ann", state => state.pages.remove("Tea"))
}
