// What the administrators see.
import server/scenarios { anonymous }
import ../samples { signed }
import ./helpers {
  ann_has_asked, bos_reply, Cast, edit_page, fields, log_in, opening, section_of, subscribe,
  with_server,
}

test "only administrators see the edits to other people's words" with scenarios {
  with_server(() => {
    (Cast { ann, mal, .. }, root) = (ann_has_asked(), log_in("Root"))
    subscribe(ann, section_of("P"))
    altered = opening[1].replace("last", "never")
    _ = edit_page(mal, "P", [opening[0], altered, bos_reply])
    _ = edit_page(mal, "P", [])
    _ = edit_page(mal, "Archive", [opening[0], altered])

    edits = root.get("/admin/edits")
    expect fields(edits, "items", ["editor", "kind", "page", "revision", "now_on"])
      == ["Mal removed P 3 []", "Mal forged P 2 []", "Mal reworded P 2 [Archive]"]
    expect edits.text_at("items.2.before.text") == opening[1]
    expect edits.text_at("items.2.after.text") == altered
    next = root.get("/admin/edits?limit=2").text_at("next")
    expect fields(root.get("/admin/edits?from={next}"), "items", ["kind"]) == ["reworded"]
    expect fields(root.get("/admin/moves"), "items", ["kind"]) == ["pasted", "moved"]

    for path in ["/admin/edits", "/admin/moves"] {
      expect ann.get(path).status() == 403 and anonymous().get(path).status() == 401
    }
  })
}

test "a removal isn't a move because another page has the comment in unlike words" with scenarios {
  with_server(() => {
    Cast { bo, mal, .. } = ann_has_asked()
    rewritten = "First, as the source that Mal gave is false. {signed("Bo", 5)}"
    _ = edit_page(bo, "P", opening + [bos_reply])
    _ = edit_page(mal, "Sandbox", [bos_reply])
    _ = edit_page(bo, "P", opening + [":{rewritten}"])
    _ = edit_page(mal, "P", opening)
    expect fields(log_in("Root").get("/admin/edits"), "items", ["kind", "editor", "before.text"])
      == ["removed Mal {rewritten}"]
  })
}
