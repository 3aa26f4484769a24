// Comments that are alike or identical, and are signed in the same minute.
import tasks
import server/scenarios
import ./helpers {
  ann_has_asked, append, Cast, counts, edit_page, fields, filled, logged_edits, only_new, ping,
  received, save, section_of, subscribe, text_of, with_server,
}

// Ann and Cy have each asked something on the page "P", and Bo has answered Ann.
fn bo_is_done_with_ann() -> (Cast, Text) {
  cast = ann_has_asked()
  _ = append(cast.cy, "P", ["== Sugar ==", "One lump? ~~~~"])
  answered = text_of("P").replace("== Sugar", ":Done. ~~~~\n== Sugar")
  (cast, only_new(edit_page(cast.bo, "P", [answered])))
}

test "a second comment in a minute is new, though it has the same words" with scenarios {
  with_server(() => {
    (Cast { ann, bo, cy, .. }, first) = bo_is_done_with_ann()
    expect only_new(append(bo, "P", [":Done. ~~~~"])) != first
    for member in [ann, cy] { expect received(member) == ["Done. {filled("Bo")} [reply]"] }
  })
}

test "but not if it's pasted, or if it replaces the first" with scenarios {
  done = ":Done. {filled("Bo")}"
  replacement: Text? = each(none, ":Done. ~~~~", ":Done now. ~~~~")
  with_server(() => {
    (Cast { ann, bo, cy, .. }, _) = bo_is_done_with_ann()
    text = replacement.map(line => text_of("P").replace(done, line)) else "{text_of("P")}\n{done}"
    expect counts(edit_page(bo, "P", [text])) == (0, 0)
    expect received(ann).size == 1 and received(cy) == []
  })
}

test "like notices on two pages each reach their member, and don't share subscribers"
    with scenarios {
  with_server(() => {
    Cast { ann, bo, cy, di, .. } = ann_has_asked()
    for (title, member, article) in [("Q", ann, "Tea"), ("R", cy, "Milk")] {
      words = "{ping([member.name])} I reverted your edit to {article}, please discuss it."
      _ = only_new(edit_page(bo, title, ["== Your edit ==", "{words} ~~~~"]))
      expect received(member) == ["{words} {filled("Bo")} [mention]"]
    }

    expect section_of("Q") != section_of("R")
    subscribe(di, section_of("Q"))
    _ = append(cy, "R", [":Why? ~~~~"])
    expect received(di) == []
  })
}

test "identical notices are two comments, and moving one is only a move" with scenarios {
  (from, cuts_first) = (each("Q", "R"), each(true, false))
  with_server(() => {
    Cast { bo, cy, di, .. } = ann_has_asked()
    for title in ["Q", "R"] {
      _ = only_new(edit_page(bo, title, ["== Meetup ==", "{ping(["Cy"])} Come along. ~~~~"]))
    }

    section = text_of(from)
    for title in if cuts_first { [from, "Archive"] } else { ["Archive", from] } {
      expect counts(edit_page(di, title, if title == from { [] } else { [section] })) == (0, 0)
    }

    expect received(cy).size == 2 and logged_edits() == []
  })
}

test "identical notices that are saved at the same time are each announced" with scenarios {
  with_server(() => {
    Cast { bo, cy, .. } = ann_has_asked()
    notice = "== Meetup ==\n{ping(["Cy"])} Come along. ~~~~"
    ids = simulate(only: [], () => tasks.map_index(3, i => only_new(save(bo, "Q{i}", 0, notice))))
    expect fields(cy.get("/inbox"), "items", ["id"]).sorted() == ids.sorted()
  })
}
