// Saving and reading a page.
import tasks
import server/scenarios { anonymous, kill, start }
import ../samples { signed }
import ./helpers {
  ann_has_asked, asked_and, bos_reply, Cast, edit_page, fields, opening, save, sign_up, with_server,
}

test "a member saves a page, anyone reads it, and it survives a crash" with scenarios {
  with_server(() => {
    title = "Talk:Tea%2FArchive%201"
    expect anonymous().get("/pages/{title}").status() == 404
    expect save(anonymous(), title, 0, "Hello").status() == 401
    expect save(sign_up("Ann"), title, 0, "Hello").int_at("revision") == 1

    kill()
    start([])
    page = anonymous().get("/pages/{title}")
    expect page.text_at("title") == "Talk:Tea/Archive 1" and page.text_at("text") == "Hello"
  })
}

test "a bad title or base revision is refused" with scenarios {
  with_server(() => {
    ann = sign_up("Ann")
    for title in ["%20Tea", "t".repeat(256), "a%E2%80%AEb"] {
      expect save(ann, title, 0, "").status() == 400
    }

    expect save(ann, "Tea", -1, "").status() == 400
    expect save(ann, "Tea", 1, "").status() == 409
  })
}

test "of two saves from the same revision, one wins and the other is told" with scenarios {
  with_server(() => {
    editors = [sign_up("Ann"), sign_up("Bo")]
    statuses = simulate(only: [], () => {
      tasks.map_index(2, i => save(editors[i], "Tea", 0, editors[i].name).status())
    })

    expect statuses.sorted() == [200, 409]
    winner = editors[if statuses[0] == 200 { 0 } else { 1 }]
    expect anonymous().get("/pages/Tea").text_at("text") == winner.name
  })
}

test "a page shows who replied to whom, and flags words that aren't their signer's" with scenarios {
  with_server(() => {
    Cast { bo, mal, .. } = ann_has_asked()
    asked = anonymous().get("/pages/P").json_at("sections.0.comments.0.id")
    _ = edit_page(bo, "P", opening + [bos_reply])
    forgery = "::I resign. {signed("Ann", 2)}"
    saved =
      edit_page(mal, "P", [opening[0], opening[1].replace("last", "never"), bos_reply, forgery])
    expect saved.int_at("new_comments.size") == 0 and saved.int_at("forged_comments.size") == 1

    page = anonymous().get("/pages/P")
    expect fields(page, "sections.0.comments", ["author", "flag", "signed_as", "saved_by"])
      == ["null altered Ann Mal", "Bo null Bo Bo", "null forged Ann Mal"]
    expect page.json_at("sections.0.comments.1.reply_to") == asked

    // Ann's own words are hers again, whoever puts them back. Moving Bo's doesn't change what he
    // was answering.
    _ = edit_page(mal, "P", opening + [forgery[2..], bos_reply])
    moved = anonymous().get("/pages/P")
    expect moved.text_at("sections.0.comments.0.author") == "Ann"
    expect moved.json_at("sections.0.comments.2.reply_to") == asked
    expect moved.json_at("sections.0.comments.2.parent") == saved.json_at("forged_comments.0")
  })
}

test "copies of a comment that was saved with much spacing can't make a page unreadable"
    with scenarios {
  with_server(() => {
    Cast { ann, mal, .. } = ann_has_asked()
    _ = edit_page(mal, "Sandbox", ["a{" ".repeat(2_000_000)}b {signed("Mal")}"])
    copies = "\na b {signed("Mal")}".repeat(200)
    expect save(mal, "P", 1, asked_and([]) + copies).status() == 422
    expect ann.get("/pages/P").status() == 200
  })
}
