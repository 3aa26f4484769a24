// The server starts on an earlier release's data.
import server/rules
import server/saved_state
import server/scenarios { kill, start }
import ../main
import ../samples { signed, tea }
import ../saving
import ../state { database, Page, Person }
import ../wikitext
import ./helpers {
  ann_has_asked, append, bos_reply, Cast, counts, edit_page, fields, filled, last_shown, opening,
  sign_up, text_of, with_server,
}

const dashed = ":I resign. {signed("[[User:Bo|Bo]] --", 5)}"

// Starts the server on a page from the release that didn't see that line's signature.
fn main_on_old_data() -> u8 {
  save_old_page() catch e { panic("the old page wasn't saved: {e}") }
  main.main()
}

fn save_old_page() {
  with saved_state.Store = database.open() {
    database.change(rules.no_caller(), (state, tx) => {
      if state.pages.has("Talk") { return }
      (text, saver) = ("{tea}\n{dashed}", Person { id: tx.user_id, name: "Mal" })
      outline = wikitext.parse_except(text, _ => true)
      draft = saving.Draft { title: "Talk", base_revision: 0, text, outline }
      _ = saving.save(edit state, edit tx, saver, draft)
    })
  }
}

test "a line that was saved as unsigned doesn't become the next editor's" with scenarios {
  scenarios.run(main_on_old_data, () => {
    editor = sign_up(each("Bo", "Cy"))
    expect counts(edit_page(editor, "Talk", [tea, dashed])) == (0, 0)
    _ = edit_page(editor, "Talk", [])
    kill()
    start([])
    expect counts(edit_page(editor, "Archive", [tea, dashed])) == (0, 0)
  })
}

const left_unsigned = "I resign. ~~~~"

// Starts the server on a page from the release that stored four tildes as text.
fn main_on_old_tildes() -> u8 {
  save_old_tildes() catch e { panic("the old page wasn't saved: {e}") }
  main.main()
}

fn save_old_tildes() {
  with saved_state.Store = database.open() {
    database.change(rules.no_caller(), (state, _) => {
      text = "{tea}\n{left_unsigned}"
      state.pages.put("P", Page { revision: 1, text, unsigned: "{left_unsigned}\n" })
    })
  }
}

test "tildes that an earlier release stored don't become the next editor's signature"
    with scenarios {
  title = each("P", "Archive")
  scenarios.run(main_on_old_tildes, () => {
    cy = sign_up("Cy")
    kept = edit_page(cy, title, [text_of("P")])
    expect kept.int_at("signed") == 0 and counts(kept) == (0, 0)

    saved = append(cy, title, ["Who does? ~~~~"])
    expect saved.int_at("signed") == 1 and counts(saved) == (1, 0)
    expect text_of(title) == "{tea}\n{left_unsigned}\nWho does? {filled("Cy")}"
    expect fields(cy.get("/pages/{title}"), "sections.0.comments", ["author", "text"])
      == ["Cy Who does? {filled("Cy")}"]
  })
}

test "a restart doesn't excuse a line break that this release has flagged" with scenarios {
  with_server(() => {
    Cast { bo, cy, mal, .. } = ann_has_asked()
    _ = append(mal, "P", [":I am a fool."])
    _ = append(bo, "P", [bos_reply])
    _ = edit_page(mal, "P", opening + [":I am a fool. {bos_reply[1..]}"])
    kill()
    start([])
    _ = append(cy, "P", [])
    expect last_shown(["flag", "saved_by"]) == "altered Mal"
  })
}
