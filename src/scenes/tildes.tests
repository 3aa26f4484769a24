// Signing with four tildes.
import tasks
import server/scenarios
import ../samples { signed }
import ./helpers {
  ann_has_asked, append, asked_and, Cast, counts, edit_page, fields, filled, inbox_of, last_shown,
  log_in, logged_edits, named_in, names_nobody, opening, ping, save, text_of, told, turn_on,
  with_server,
}

test "a reply that's signed with four tildes is its saver's, and is announced" with scenarios {
  with_server(() => {
    Cast { ann, cy, .. } = ann_has_asked()
    scenarios.wait(5m)
    saved = append(log_in("bO"), "P", [":Last. ~~~~"])
    expect saved.int_at("signed") == 1 and counts(saved) == (1, 0)
    expect named_in(saved) == names_nobody
    expected = asked_and([":Last. {filled("Bo", 5)}"])
    expect text_of("P") == expected and last_shown(["author"]) == "Bo"
    expect fields(ann.get("/inbox"), "items", ["text", "why"])
      == ["Last. {filled("Bo", 5)} [reply]"]

    again = append(cy, "P", [])
    expect again.int_at("signed") == 0 and counts(again) == (0, 0) and text_of("P") == expected
  })
}

test "the spacing around four tildes is kept, and their comment may mention" with scenarios {
  with_server(() => {
    Cast { bo, cy, .. } = ann_has_asked()
    words = `:{{ping|Cy}} Last.`
    expect named_in(append(bo, "P", ["{words}~~~~  \r\n"])) == "[Cy] [] false"
    expect text_of("P") == asked_and(["{words}{filled("Bo")}  \r\n"])
    expect told(cy) == [`{{ping|Cy}} [mention]`]
  })
}

test "only four tildes that end a line are filled in" with scenarios {
  with_server(() => {
    Cast { bo, .. } = ann_has_asked()
    lines: List<Text> = [
      ":Three ~~~",
      ":Five ~~~~~",
      ":Type <nowiki>~~~~</nowiki>",
      ":~~~~ goes last.",
      "== About ~~~~ ==",
    ]
    saved = append(bo, "P", lines)
    expect saved.int_at("signed") == 0 and counts(saved) == (0, 0)
    expect text_of("P") == asked_and(lines)

    expect append(bo, "P", ["Type ~~~~ to sign. ~~~~"]).int_at("signed") == 1
    expect text_of("P") == asked_and(lines + ["Type ~~~~ to sign. {filled("Bo")}"])
  })
}

test "one save may sign several comments, which get one time" with scenarios {
  with_server(() => {
    Cast { ann, bo, cy, .. } = ann_has_asked()
    turn_on(cy, "/watches/P")
    saved = append(bo, "P", [":Last. ~~~~", "== Sugar ==", "One lump?", "~~~~"])
    expect saved.int_at("signed") == 2 and counts(saved) == (2, 0)
    expect fields(ann.get("/inbox"), "items", ["text"]) == ["Last. {filled("Bo")}"]
    expect cy.get("/inbox").text_at("items.0.text") == "One lump?\n{filled("Bo")}"
    expect told(cy) == ["One [watch]"]
  })
}

test "a comment that's signed again with four tildes isn't new" with scenarios {
  with_server(() => {
    Cast { ann, bo, .. } = ann_has_asked()
    words = ":Last, so that it doesn't scald."
    id = append(bo, "P", ["{words} {signed("Bo", 5)}"]).text_at("new_comments.0")
    saved = edit_page(bo, "P", opening + ["{words} ~~~~"])
    expect saved.int_at("signed") == 1 and counts(saved) == (0, 0)
    expect last_shown(["id", "author"]) == "{id} Bo"
    expect inbox_of(ann) == ["Last,"] and logged_edits() == []
  })
}

test "another's name before four tildes doesn't make the comment theirs" with scenarios {
  name = each("Bo ", "[[User:Bo]]", "[[User:Bo|")
  with_server(() => {
    Cast { ann, mal, .. } = ann_has_asked()
    _ = append(mal, "P", [":I give up. {name}~~~~"])
    expect last_shown(["author", "flag"]) == "Mal null"
    expect fields(ann.get("/inbox"), "items", ["author"]) == ["Mal"]
  })
}

test "a save that signing takes over 2 MiB, or that's stale, changes nothing" with scenarios {
  with_server(() => {
    Cast { ann, bo, .. } = ann_has_asked()
    fullest = "{"x".repeat(2_097_152 - 1 - filled("Bo").size)} ~~~~"
    expect save(bo, "Full", 0, fullest).status() == 200 and text_of("Full").size == 2_097_152
    refused = save(bo, "Over", 0, "x{fullest}")
    expect refused.status() == 413 and refused.text_at("error") == "page_too_large"
    expect bo.get("/pages/Over").status() == 404

    expect save(bo, "P", 0, asked_and([":Last. ~~~~"])).status() == 409
    expect save(bo, "P", 1, asked_and([":Last. ~~~~\n".repeat(5_000)])).status() == 413
    expect told(ann) == [] and text_of("P") == asked_and([])
  })
}

test "members who sign at the same time each get their own signature" with scenarios {
  with_server(() => {
    Cast { bo, cy, mal, .. } = ann_has_asked()
    (editors, text) = ([bo, cy], asked_and([":Last. ~~~~"]))
    statuses = simulate(only: [], () => {
      tasks.map_index(3, i => match i {
        2 => save(mal, "Q", 0, "Hello. ~~~~").status()
        else => save(editors[i], "P", 1, text).status()
      })
    })

    expect statuses.sorted() == [200, 200, 409]
    winner = editors[if statuses[0] == 200 { 0 } else { 1 }]
    expect text_of("P") == asked_and([":Last. {filled(winner.name)}"])
    expect text_of("Q") == "Hello. {filled("Mal")}"
  })
}
