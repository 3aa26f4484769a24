// Which of the lines above a signature are its comment's.
import server/scenarios { kill, start }
import ./helpers {
  ann_has_asked, append, bos_reply, Cast, edit_page, fields, filled, inbox_of, last_shown, log_in,
  logged_edits, named_in, names_nobody, opening, ping, received, section_of, subscribe, text_of,
  told, turn_on, with_server,
}

test "an invisible character doesn't put someone's line into the reply below it" with scenarios {
  with_server(() => {
    Cast { ann, bo, cy, di, mal } = ann_has_asked()
    turn_on(cy, "/mutes/Mal")
    line = ":\u{feff}{ping(["Cy"])} I am a fraud."
    _ = append(mal, "P", [line])
    expect named_in(append(bo, "P", [":Last. ~~~~"])) == names_nobody
    if each(false, true) { _ = append(di, "P", [""]) }
    expect last_shown(["text", "author", "flag"]) == "Last. {filled("Bo")} Bo null"
    expect received(ann) == ["Last. {filled("Bo")} [reply]"] and received(cy) == []
    expect logged_edits() == [] and text_of("P").contains(line)
  })
}

test "signing a list doesn't make the item above the signer's" with scenarios {
  marker = each("#", "*", ":")
  with_server(() => {
    Cast { ann, bo, cy, mal, .. } = ann_has_asked()
    turn_on(cy, "/mutes/Mal")
    _ = append(mal, "P", ["{marker} {ping(["Cy"])} You are a liar and I quit."])
    expect named_in(append(bo, "P", ["{marker} ~~~~"])) == names_nobody
    expect last_shown(["text", "author"]) == "{filled("Bo")} Bo"
    expect received(ann) == ["{filled("Bo")} [reply]"] and received(cy) == []
    expect logged_edits() == []
  })
}

test "someone who signs late gets their own lines, after other saves and a restart" with scenarios {
  gap = each(" ", "\n:")
  with_server(() => {
    Cast { bo, cy, di, .. } = ann_has_asked()
    _ = append(bo, "P", [":{ping(["Cy"])} One.", ":Two."])
    _ = edit_page(di, "P", ["Be kind.", text_of("P")])
    kill()
    start([])
    _ = edit_page(bo, "P", ["{text_of("P")}{gap}~~~~"])
    expect told(cy) == ["{ping(["Cy"])} [mention]"]
    expect cy.get("/inbox").text_at("items.0.text")
      == "{ping(["Cy"])} One.\nTwo.{gap.replace(":", "")}{filled("Bo")}"
  })
}

test "a reply between two paragraphs doesn't take the first" with scenarios {
  with_server(() => {
    Cast { ann, bo, cy, di, .. } = ann_has_asked()
    _ = append(bo, "P", [":{ping(["Di"])} Milk scalds.", ":So pour it last. ~~~~"])
    saved = edit_page(cy, "P", [text_of("P").replace(":So", ":Nonsense. ~~~~\n:So")])
    expect named_in(saved) == names_nobody
    expect received(ann)[0] == "Nonsense. {filled("Cy")} [reply]"
    expect fields(di.get("/inbox"), "items", ["author"]) == ["Bo"]
    expect fields(cy.get("/pages/P"), "sections.0.comments", ["text", "flag"])[1..]
      == ["Nonsense. {filled("Cy")} null", "So pour it last. {filled("Bo")} altered"]
    expect logged_edits() == ["reworded Cy"]
  })
}

test "joining an unsigned line onto a signed one alters it, until it's put back" with scenarios {
  with_server(() => {
    Cast { bo, cy, mal, .. } = ann_has_asked()
    subscribe(cy, section_of("P"))
    _ = edit_page(mal, "P", opening + [":I am a fool."])
    _ = edit_page(bo, "P", opening + [":I am a fool.", bos_reply])
    _ = edit_page(mal, "P", opening + [":I am a fool. {bos_reply[1..]}"])
    expect last_shown(["flag", "author", "saved_by"]) == "altered null Mal"
    expect fields(log_in("Root").get("/admin/edits"), "items", ["kind", "editor", "before.text"])
      == ["reworded Mal {bos_reply[1..]}"]

    _ = edit_page(mal, "P", opening + [":I am a fool.", bos_reply])
    expect last_shown(["flag", "author"]) == "null Bo" and inbox_of(cy) == ["Last."]
  })
}
