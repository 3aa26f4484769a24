// What a page's watchers get.
import server/scenarios { anonymous }
import ../samples { signed }
import ./helpers {
  ann_has_asked, append, Cast, edit_page, followed_by, logged_edits, opening, sign_up, told,
  turn_off, turn_on, watched_by, with_server,
}

test "a watcher gets the first comment of each section that's opened on the page" with scenarios {
  with_server(() => {
    Cast { ann, bo, cy, di, .. } = ann_has_asked()
    archive = "Talk:Tea%2FArchive"
    for title in ["P", archive] { turn_on(cy, "/watches/{title}") }
    expect watched_by(cy) == ["P", "Talk:Tea/Archive"] and watched_by(bo) == []

    sugar: List<Text> = ["One lump? {signed("Bo", 10)}", ":Or two, perhaps. {signed("Bo", 11)}"]
    _ = append(bo, "P", ["== Sugar =="] + sugar)
    expect told(cy) == ["One [watch]"]
    cubes: List<Text> = ["=== Cubes ===", "Brown or white? {signed("Di", 12)}"]
    for line in cubes { _ = append(di, "P", [line]) }

    renamed = ["== Sweetening =="] + sugar + cubes
    _ = edit_page(ann, "P", opening + renamed)
    _ = edit_page(ann, "P", opening)
    _ = edit_page(ann, archive, renamed)
    _ = append(bo, archive, ["== Lemon ==", "A slice? {signed("Bo", 20)}"])

    turn_off(cy, "/watches/P")
    expect watched_by(cy) == ["Talk:Tea/Archive"] and followed_by(cy) == []
    _ = append(bo, "P", ["== Honey ==", "A spoon? {signed("Bo", 21)}"])
    turn_on(cy, "/watches/P")
    expect told(cy) == ["A [watch]", "Brown [watch]", "One [watch]"]
    expect cy.get("/inbox").text_at("items.0.heading") == "Lemon"
  })
}

test "a watcher gets no forgery, and none of their own comments" with scenarios {
  with_server(() => {
    Cast { bo, cy, mal, .. } = ann_has_asked()
    turn_on(cy, "/watches/P")
    _ = append(mal, "P", ["== Sugar ==", "Never. {signed("Bo", 10)}"])
    _ = append(bo, "P", ["That wasn't me. {signed("Bo", 11)}"])
    _ = append(cy, "P", ["== Lemon ==", "A slice? {signed("Cy", 12)}"])
    _ = edit_page(bo, "P", ["Welcome. {signed("Bo", 13)}"] + opening)
    expect told(cy) == ["Welcome. [watch]"]
  })
}

test "watches are for members, need a valid title, and are listed in parts" with scenarios {
  with_server(() => {
    (ann, nobody) = (sign_up("Ann"), anonymous())
    for reply in [
      nobody.get("/watches"),
      nobody.put("/watches/P", ""),
      nobody.delete("/watches/P"),
    ] {
      expect reply.status() == 401
    }

    for title in ["%20Tea", "t".repeat(256), "a%E2%80%AEb"] {
      for reply in [ann.put("/watches/{title}", ""), ann.delete("/watches/{title}")] {
        expect reply.status() == 400 and reply.text_at("error") == "bad_title"
      }
    }

    for title in ["A", "B", "a", "A"] { turn_on(ann, "/watches/{title}") }
    for _ in 0..2 { turn_off(ann, "/watches/B") }
    expect watched_by(ann, "?limit=1") == ["A"]
    expect watched_by(ann, "?from={ann.get("/watches?limit=1").text_at("next")}") == ["a"]
  })
}

test "a watcher gets a comment that's put at the top of a section, but not at its foot"
    with scenarios {
  with_server(() => {
    Cast { ann, bo, cy, di, .. } = ann_has_asked()
    turn_on(cy, "/watches/P")
    _ = edit_page(bo, "P", [opening[0], "Summary: undecided. ~~~~", opening[1]])
    _ = append(di, "P", ["Also, sugar? ~~~~"])
    expect told(cy) == ["Summary: [watch]"] and told(ann) == [] and logged_edits() == []
  })
}
