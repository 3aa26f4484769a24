// What a mute keeps out.
import tasks
import server/scenarios { anonymous, TestClient }
import ../samples { signed }
import ./helpers {
  ann_has_asked, append, bos_reply, Cast, clear_through, edit_page, fields, inbox_of, named_in,
  opening, ping, section_of, sign_up, subscribe, told, turn_off, turn_on, with_server,
}

fn muted_by(member: TestClient, query: Str = "") -> List<Text> {
  fields(member.get("/mutes{query}"), "items", ["name"])
}

test "a muted member gets through only by a subscription" with scenarios {
  with_server(() => {
    Cast { ann, mal, .. } = ann_has_asked()
    turn_on(ann, "/watches/P")
    var lines = opening + [":Neither. {signed("Mal", 5)}"]
    _ = edit_page(mal, "P", lines)
    turn_on(ann, "/mutes/mal")
    expect muted_by(ann) == ["Mal"] and muted_by(mal) == []

    lines.push(":{ping(["Ann"])} Answer me. {signed("Mal", 6)}")
    expect named_in(edit_page(mal, "P", lines)) == "[Ann] [] false"
    topic: List<Text> = ["== Manners ==", "She ignores me. {signed("Mal", 7)}"]
    _ = edit_page(mal, "P", lines + topic)
    expect told(ann) == ["Neither. [reply]"]

    subscribe(ann, section_of("P"))
    lines.push(":{ping(["Ann"])} Still waiting for you. {signed("Mal", 8)}")
    _ = edit_page(mal, "P", lines + topic)
    expected: List<Text> = ["{ping(["Ann"])} [subscription]", "Neither. [reply]"]
    expect told(ann) == expected and ann.get("/inbox").json_at("items.0.is_reply_to_you") == "true"

    turn_off(ann, "/mutes/MAL")
    expect told(ann) == expected and muted_by(ann) == []
    _ = append(mal, "P", [":Sorry, [[User:Ann]]. {signed("Mal", 9)}"])
    expect told(ann) == ["Sorry, [mention]"] + expected
  })
}

test "clearing part of an inbox doesn't let in what a mute kept out" with scenarios {
  with_server(() => {
    Cast { ann, bo, mal, .. } = ann_has_asked()
    turn_on(ann, "/mutes/Mal")
    _ = append(mal, "P", [":Neither. {signed("Mal", 4)}"])
    reply = append(bo, "P", [bos_reply]).text_at("new_comments.0")
    _ = append(mal, "P", [":Never. {signed("Mal", 6)}"])
    turn_off(ann, "/mutes/Mal")
    later = append(bo, "P", [":Always. {signed("Bo", 7)}"]).text_at("new_comments.0")
    clear_through(ann, reply)
    expect inbox_of(ann) == ["Always."]
    for id in [later, reply] { clear_through(ann, id) }
    expect inbox_of(ann) == []
  })
}

test "mutes are for members, need another member's name, and are listed in parts" with scenarios {
  with_server(() => {
    (Cast { ann, .. }, nobody) = (ann_has_asked(), anonymous())
    for name in ["José", "di@example.com"] { _ = sign_up(name) }
    expect nobody.get("/mutes").status() == 401
    refusals = [(nobody, "Mal", 401), (ann, "Zed", 404), (ann, "JOS%C3%89", 404), (ann, "aNN", 400)]
    for (caller, name, status) in refusals {
      expect caller.put("/mutes/{name}", "").status() == status
      expect caller.delete("/mutes/{name}").status() == status
    }

    for name in ["JOS%C3%A9", "DI@example.com", "bo", "Bo", "Cy"] { turn_on(ann, "/mutes/{name}") }
    for _ in 0..2 { turn_off(ann, "/mutes/Cy") }
    expect muted_by(ann, "?limit=2") == ["Bo", "José"]
    next = ann.get("/mutes?limit=2").text_at("next")
    expect muted_by(ann, "?from={next}") == ["di@example.com"]
  })
}

test "a comment that's saved as its reader mutes, watches or clears is settled for good"
    with scenarios {
  with_server(() => {
    Cast { ann, bo, mal, .. } = ann_has_asked()
    read = append(bo, "P", [bos_reply]).text_at("new_comments.0")
    _ = simulate(only: [], () => {
      tasks.map_index(5, i => match i {
        0 => _ = edit_page(mal, "Q", ["Hey, [[User:Ann]]. {signed("Mal", 6)}"])
        1 => _ = edit_page(bo, "R", ["Look, [[User:Ann]]. {signed("Bo", 6)}"])
        2 => turn_on(ann, "/mutes/Mal")
        3 => turn_on(ann, "/watches/R")
        else => clear_through(ann, read)
      })
    })

    settled = told(ann)
    [from_bo] = settled.filter(item => item != "Hey, [mention]") else panic("Bo's arrives once")
    expect from_bo is "Look, [mention]" | "Look, [mention,watch]" and settled.size <= 2
    for path in ["/mutes/Mal", "/watches/R"] { turn_off(ann, path) }
    expect told(ann) == settled
  })
}
