// The stored data, and the rules that every change to it follows.
import server/saved_state { Tx }
import server/store

pub data Page { revision: Int, text: Text }

pub type State {
  pub pages: store.Table<Text, Page> = store.Table(),  // by title
}

pub State is store.Tables

pub const database = saved_state.Database<State>.new()

pub State is saved_state.Stored {
  keeps_members = true

  fn rules(before: State, after: State, edit tx: Tx) {
    // A new table won't compile until it's listed here. Give it a rule, or write `name: _`.
    State { pages } = after

    in_order = pages.all_changes(before.pages, (_, earlier, later) => {
      later is some(page) and page.revision - 1 == (earlier?.revision else 0)
    })

    tx.guard_rule("each save of a page is its next revision", in_order)
  }
}
