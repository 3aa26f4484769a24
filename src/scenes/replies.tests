// Whom a reply reaches, and how an inbox is read and cleared.
import tasks
import server/scenarios { kill, start }
import ../samples { signed }
import ./helpers {
  ann_has_asked, append, asked_and, bos_reply, Cast, clear_through, edit_page, fields, filled,
  inbox_of, only_new, ping, received, save, section_of, subscribe, text_of, told, turn_on,
  watched_by, with_server,
}

test "a reply reaches the member whom it answers, once" with scenarios {
  with_server(() => {
    Cast { ann, bo, cy, di, .. } = ann_has_asked()
    _ = append(bo, "P", [bos_reply])
    _ = append(cy, "P", ["::Why? {signed("Cy", 6)}"])
    _ = append(bo, "P", [":::It scalds. {signed("Bo", 7)}"])
    _ = append(bo, "P", ["::::Or so I hear. {signed("Bo", 8)}"])
    expected = [["Last. [reply]"], ["Why? [reply]"], ["It [reply]"], []]
    expect [told(ann), told(bo), told(cy), told(di)] == expected

    renamed: List<Text> = [di.get("/pages/P").text_at("text").replace("Milk", "Pouring")]
    _ = edit_page(di, "P", renamed)
    for (from, to) in [("P", "Archive"), ("Archive", "P")] {
      _ = edit_page(di, from, [])
      _ = edit_page(di, to, renamed)
    }

    expect [told(ann), told(bo), told(cy), told(di)] == expected
  })
}

test "a forged reply reaches nobody, and nor does an answer to it" with scenarios {
  with_server(() => {
    Cast { ann, bo, cy, mal, .. } = ann_has_asked()
    _ = append(mal, "P", [bos_reply])
    _ = append(cy, "P", ["::Why? {signed("Cy", 6)}"])
    expect [ann, bo, cy, mal].all(member => told(member) == [])
  })
}

test "an answer to a forgery isn't a reply to the person it names" with scenarios {
  with_server(() => {
    Cast { ann, bo, .. } = ann_has_asked()
    subscribe(ann, section_of("P"))
    _ = append(bo, "P", ["I resign. {signed("Ann", 1)}", bos_reply])
    expect fields(ann.get("/inbox"), "items", ["author", "is_reply_to_you"]) == ["Bo false"]
  })
}

test "a reply keeps its reasons whatever is subscribed to later, and stays cleared" with scenarios {
  with_server(() => {
    Cast { ann, bo, .. } = ann_has_asked()
    first = append(bo, "P", [bos_reply]).text_at("new_comments.0")
    subscribe(ann, section_of("P"))
    second = append(bo, "P", [":Always. {signed("Bo", 6)}"]).text_at("new_comments.0")
    _ = ann.delete("/subscriptions/{section_of("P")}")
    _ = append(bo, "P", [":Truly. {signed("Bo", 7)}"])
    expect told(ann) == ["Truly. [reply]", "Always. [reply,subscription]", "Last. [reply]"]

    for id in [second, first] { clear_through(ann, id) }
    expect told(ann) == ["Truly. [reply]"]
  })
}

test "whatever fails, an acknowledged reply is announced, and a retry isn't announced again"
    with scenarios {
  with_server(() => {
    Cast { ann, bo, cy, .. } = ann_has_asked()
    subscribe(ann, section_of("P"))
    editors = [bo, cy]
    replies = editors[..].map(editor => "\n:{editor.name} agrees. {signed(editor.name, 1)}")
    saves = simulate(() => {
      tasks.map_index(2, i => save(editors[i], "P", 1, asked_and([]) + replies[i]))
    })

    for i, editor in editors {
      if saves[i].end is :status(200) { expect inbox_of(ann).has(editor.name) }
    }

    for i, editor in editors {
      text = editor.get("/pages/P").text_at("text")
      _ = edit_page(editor, "P", [text.replace(replies[i], "") + replies[i]])
    }

    expect inbox_of(ann).sorted() == ["Bo", "Cy"]
  })
}

test "an inbox is one list, whatever brought its comments, and is cleared as one" with scenarios {
  with_server(() => {
    Cast { ann, bo, cy, .. } = ann_has_asked()
    _ = edit_page(cy, "Q", ["== Cups ==", "China? {signed("Cy", 1)}"])
    turn_on(ann, "/watches/P")
    subscribe(ann, section_of("Q"))
    _ = append(bo, "P", [bos_reply])
    mention = edit_page(bo, "R", ["Ask [[User:Ann]]. {signed("Bo", 6)}"]).text_at("new_comments.0")
    _ = append(bo, "P", ["== Sugar ==", "One lump? {signed("Bo", 7)}"])
    _ = append(bo, "Q", [":Glass. {signed("Bo", 8)}"])

    all: List<Text> = ["Glass. [subscription]", "One [watch]", "Ask [mention]", "Last. [reply]"]
    var from = ""
    for item in all {
      expect told(ann, "?limit=1&from={from}") == [item]
      from = ann.get("/inbox?limit=1&from={from}").json_at("next").replace("\"", "")
    }

    expect from == "null"
    clear_through(ann, mention)
    expect told(ann) == all[..2]
    kill()
    start([])
    expect told(ann) == all[..2] and watched_by(ann) == ["P"]
  })
}

test "a part of an inbox ends once it has 4 MiB of text" with scenarios {
  set_time_limit(120s)
  with_server(() => {
    Cast { bo, cy, .. } = ann_has_asked()
    ids = ["a", "b", "c", "d"][..].map(letter => {
      only_new(save(bo, letter, 0, "{ping(["Cy"])} {letter.repeat(1_500_000)} ~~~~"))
    })

    first = cy.get("/inbox")
    expect fields(first, "items", ["id"]) == ids[1..].reversed()
    second = cy.get("/inbox?from={first.text_at("next")}")
    expect fields(second, "items", ["id"]) == ids[..1] and second.json_at("next") == "null"
  })
}

test "a part of an inbox has 50 items, unless it's given a limit from 1 to 200" with scenarios {
  with_server(() => {
    Cast { ann, bo, .. } = ann_has_asked()
    _ = append(bo, "P", List.filled_by(51, at => ":No. {at + 1} ~~~~"))
    newest_first = List.filled_by(51, at => "No. {51 - at} {filled("Bo")} [reply]")
    expect received(ann) == newest_first[..50]
    expect received(ann, "?from={ann.get("/inbox").text_at("next")}") == newest_first[50..]
    expect received(ann, "?limit=200") == newest_first
    for limit in [0, 201] { expect ann.get("/inbox?limit={limit}").status() == 400 }
  })
}

test "a comment keeps its first page when it's archived" with scenarios {
  with_server(() => {
    Cast { ann, bo, cy, di, .. } = ann_has_asked()
    _ = append(bo, "P", [":Last. ~~~~"])
    text = text_of("P")
    _ = edit_page(di, "P", [])
    _ = edit_page(di, "Archive", [text])
    _ = append(cy, "Archive", ["::Why? ~~~~"])
    expect fields(cy.get("/pages/Archive"), "sections.0.comments", ["first_page"])
      == ["P", "P", "Archive"]
    expect fields(ann.get("/inbox"), "items", ["first_page", "now_on"]) == ["P [Archive]"]
    expect fields(bo.get("/inbox"), "items", ["first_page", "now_on"]) == ["Archive [Archive]"]
  })
}
