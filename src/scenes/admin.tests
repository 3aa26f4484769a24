// What the administrators see.
import server/scenarios { anonymous, kill, start }
import ../samples { signed }
import ./helpers {
  ann_has_asked, append, bos_reply, Cast, edit_page, fields, log_in, logged_edits, opening,
  section_of, subscribe, told, with_server,
}

test "only administrators see the edits to other people's words" with scenarios {
  with_server(() => {
    (Cast { ann, mal, .. }, root) = (ann_has_asked(), log_in("Root"))
    subscribe(ann, section_of("P"))
    altered = opening[1].replace("last", "never")
    _ = edit_page(mal, "P", [opening[0], altered, bos_reply])
    _ = edit_page(mal, "P", [])
    _ = edit_page(mal, "Archive", [opening[0], altered])

    edits = root.get("/admin/edits")
    expect fields(edits, "items", ["editor", "kind", "page", "revision", "now_on"])
      == ["Mal removed P 3 []", "Mal forged P 2 []", "Mal reworded P 2 [Archive]"]
    expect edits.text_at("items.2.before.text") == opening[1]
    expect edits.text_at("items.2.after.text") == altered
    next = root.get("/admin/edits?limit=2").text_at("next")
    expect fields(root.get("/admin/edits?from={next}"), "items", ["kind"]) == ["reworded"]
    expect fields(root.get("/admin/moves"), "items", ["kind"]) == ["pasted", "moved"]

    for path in ["/admin/edits", "/admin/moves"] {
      expect ann.get(path).status() == 403 and anonymous().get(path).status() == 401
    }
  })
}

test "a removal isn't a move because another page has the comment in unlike words" with scenarios {
  with_server(() => {
    Cast { bo, mal, .. } = ann_has_asked()
    rewritten = "First, as the source that Mal gave is false. {signed("Bo", 5)}"
    _ = edit_page(bo, "P", opening + [bos_reply])
    _ = edit_page(mal, "Sandbox", [bos_reply])
    _ = edit_page(bo, "P", opening + [":{rewritten}"])
    _ = edit_page(mal, "P", opening)
    expect fields(log_in("Root").get("/admin/edits"), "items", ["kind", "editor", "before.text"])
      == ["removed Mal {rewritten}"]
  })
}

test "changing or removing an unsigned line isn't listed" with scenarios {
  with_server(() => {
    Cast { ann, bo, mal, .. } = ann_has_asked()
    _ = append(bo, "P", [":Note to self."])
    _ = edit_page(mal, "P", opening + [":Nonsense."])
    _ = edit_page(mal, "P", opening)
    expect logged_edits() == [] and log_in("Root").get("/admin/moves").int_at("items.size") == 0
    expect told(ann) == []
  })
}

test "starting with another ADMIN_NAME adds an administrator" with scenarios {
  with_server(() => {
    Cast { ann, .. } = ann_has_asked()
    kill()
    start(["ADMIN_NAME=Second"])
    for name in ["Root", "Second"] { expect log_in(name).get("/admin/edits").status() == 200 }
    expect ann.get("/admin/edits").status() == 403
  })
}
