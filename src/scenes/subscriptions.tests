// What a subscriber gets, as a section is renamed, moved and copied.
import json
import server/scenarios
import ../samples { answer, signed }
import ./helpers {
  ann_has_asked, append, bos_reply, Cast, counts, edit_page, fields, followed_by, inbox_of,
  logged_edits, opening, section_of, subscribe, text_of, told, with_server,
}

test "a subscription follows its section's heading and page, until it's ended" with scenarios {
  with_server(() => {
    Cast { ann, bo, .. } = ann_has_asked()
    expect ann.put("/subscriptions/nothing", "").status() == 404
    section = section_of("P")
    for _ in 0..2 { subscribe(ann, section) }

    _ = edit_page(bo, "P", [])
    _ = edit_page(bo, "Archive", ["== Pouring ==", opening[1]])
    expect fields(ann.get("/subscriptions"), "items", ["heading", "now_on"])
      == ["Pouring [Archive]"]
    expect bo.get("/subscriptions").int_at("items.size") == 0

    for _ in 0..2 {
      expect ann.delete("/subscriptions/{section}").status() == 204
    }

    expect ann.get("/subscriptions").int_at("items.size") == 0
  })
}

test "an inbox has what came while its owner subscribed, until it's cleared" with scenarios {
  with_server(() => {
    Cast { ann, bo, .. } = ann_has_asked()
    section = section_of("P")
    subscribe(ann, section)
    var lines = opening + ["=== Part ==="]
    for minute, word in ["a", "b", "missed", "c", "d"] {
      lines.push("{word} {signed("Bo", minute)}")
      saved = edit_page(bo, "P", lines)
      if word == "b" { _ = ann.delete("/subscriptions/{section}") }
      if word == "missed" { subscribe(ann, section) }
      if word == "c" { subscribe(ann, ann.get("/pages/P").text_at("sections.1.id")) }

      expect saved.int_at("new_comments.size") == 1
    }

    expect inbox_of(ann) == ["d", "c", "b", "a"] and inbox_of(ann, "?limit=3") == ["d", "c", "b"]
    next = ann.get("/inbox?limit=3").text_at("next")
    expect inbox_of(ann, "?from={next}") == ["a"]
    expect inbox_of(ann, "?from={ann.get("/inbox?limit=2").text_at("next")}") == ["b", "a"]
    expect ann.get("/inbox?limit=4").json_at("next") == "null"

    expect ann.post("/inbox/clear", `{"through":"z"}`).status() == 404
    expect ann.post("/inbox/clear", json.object().put("through", next).finish()).status() == 204
    expect inbox_of(ann) == ["d", "c"]
  })
}

test "a subscriber gets each real reply once, through renaming, archiving and restoring"
    with scenarios {
  with_server(() => {
    Cast { ann, bo, mal, .. } = ann_has_asked()
    subscribe(ann, section_of("P"))
    var lines: List<Text> = ["== Pouring ==", opening[1], answer]
    _ = edit_page(bo, "P", lines)
    _ = edit_page(mal, "P", lines + [":Forged {signed("Bo", 2)}"])
    _ = edit_page(bo, "Archive", lines)
    _ = edit_page(bo, "P", [])
    _ = edit_page(bo, "Archive", [])
    lines[2] = answer.replace("Only", "Never")
    _ = edit_page(mal, "P", lines + ["::Quite {signed("Mal", 3)}"])
    _ = edit_page(ann, "P", lines + ["::Thanks {signed("Ann", 4)}"])

    expect inbox_of(ann) == ["Quite", "Only"] and inbox_of(bo) == ["Thanks", "Quite"]
    expect fields(ann.get("/inbox"), "items", ["author", "is_reply_to_you", "heading", "now_on"])
      == ["Mal false Pouring []", "Bo true Pouring [P]"]
  })
}

test "a section that's renamed as its only comment is signed again keeps its subscribers"
    with scenarios {
  with_server(() => {
    Cast { ann, bo, cy, .. } = ann_has_asked()
    subscribe(cy, section_of("P"))
    renamed: List<Text> = ["== Pouring ==", "First or last? {signed("Ann", 2)}"]
    expect counts(edit_page(ann, "P", renamed)) == (0, 0) and followed_by(cy) == ["Pouring [P]"]
    _ = edit_page(bo, "P", renamed + [bos_reply])
    expect inbox_of(cy) == ["Last."]
  })
}

test "but unlike words under the new heading are a new section" with scenarios {
  with_server(() => {
    Cast { ann, cy, .. } = ann_has_asked()
    subscribe(cy, section_of("P"))
    saved = edit_page(ann, "P", ["== Sugar ==", "One lump or two? {signed("Ann", 2)}"])
    expect counts(saved) == (1, 0) and followed_by(cy) == ["Milk []"]
  })
}

test "a subscription follows a discussion that's moved, and leaves a signed note" with scenarios {
  (cuts_first, heading) = (each(true, false), each("== Pouring ==", "== Milk =="))
  with_server(() => {
    Cast { bo, cy, di, mal, .. } = ann_has_asked()
    _ = append(bo, "P", [":Last. ~~~~"])
    subscribe(cy, section_of("P"))
    moved = text_of("P").replace("== Milk ==", heading)
    for title in if cuts_first { ["P", "Q"] } else { ["Q", "P"] } {
      _ = edit_page(di, title, [
        if title == "P" { "== Milk ==\nMoved to [[Q]]. ~~~~" } else { moved },
      ])
    }

    _ = append(mal, "Q", [":First. ~~~~"])
    expect told(cy) == ["First. [subscription]", "Moved [subscription]"]
    expect fields(cy.get("/subscriptions"), "items", ["now_on"]) == ["[P,Q]"]
    expect logged_edits() == []
  })
}

test "a copy that loses the comments it came with doesn't take their subscribers" with scenarios {
  with_server(() => {
    Cast { ann, bo, cy, mal, .. } = ann_has_asked()
    subscribe(cy, section_of("P"))
    note = ":Remember this. {signed("Mal", 3)}"
    _ = edit_page(mal, "Sandbox", opening + [note])
    _ = edit_page(mal, "Sandbox", ["== Notes ==", note])
    expect section_of("Sandbox") != section_of("P") and followed_by(cy) == ["Milk [P]"]
    _ = edit_page(mal, "Sandbox", ["== Notes ==", note, ":Buy eggs. {signed("Mal", 4)}"])

    for title in each(["P", "Archive"], ["Archive", "P"]) {
      _ = edit_page(ann, title, if title == "P" { [] } else { opening })
    }

    _ = edit_page(bo, "Archive", opening + [bos_reply])
    expect inbox_of(cy) == ["Last.", "Remember"] and followed_by(cy) == ["Milk [Archive]"]
  })
}

test "a subscription doesn't keep the heading of a copy that has gone" with scenarios {
  with_server(() => {
    Cast { cy, mal, .. } = ann_has_asked()
    subscribe(cy, section_of("P"))
    _ = edit_page(mal, "Sandbox", ["== Notes ==", opening[1]])
    _ = edit_page(mal, "Sandbox", [])
    expect followed_by(cy) == ["Milk [P]"]
  })
}

test "a section that's on many pages is announced once, and only 20 are named" with scenarios {
  with_server(() => {
    Cast { bo, cy, di, .. } = ann_has_asked()
    subscribe(cy, section_of("P"))
    _ = append(bo, "P", [":Last. ~~~~"])
    titles = List.filled_by(25, at => "C{(at + 1).zero_pad(2)}")
    for title in titles { _ = edit_page(di, title, [text_of("P")]) }

    named = "[{titles[..20].join(",")}]"
    expect fields(cy.get("/inbox"), "items", ["now_on"]) == [named]
    expect followed_by(cy) == ["Milk {named}"] and logged_edits() == []
  })
}

test "a subscription is quiet while its section is merged into another" with scenarios {
  with_server(() => {
    Cast { ann, bo, cy, di, mal } = ann_has_asked()
    _ = append(bo, "P", ["== Sugar ==", "One lump? ~~~~"])
    subscribe(cy, cy.get("/pages/P").text_at("sections.1.id"))
    _ = edit_page(di, "P", [text_of("P").replace("== Sugar ==\n", "")])
    _ = append(mal, "P", [":Two. ~~~~"])
    expect told(bo) == ["Two. [reply]"] and told(cy) == [] and followed_by(cy) == ["Sugar []"]

    _ = edit_page(di, "P", [text_of("P").replace("One lump?", "== Sugar ==\nOne lump?")])
    _ = append(ann, "P", [":None. ~~~~"])
    expect told(cy) == ["None. [subscription]"] and followed_by(cy) == ["Sugar [P]"]
    expect logged_edits() == []
  })
}
