// Whose comment a typed signature makes it, and what a forger can do with one.
import server/scenarios
import ../samples { signed, today }
import ./helpers {
  ann_has_asked, append, Cast, counts, edit_page, fields, inbox_of, last_shown, log_in,
  logged_edits, opening, save, section_of, subscribe, with_server,
}

test "a reply with a decorated signature reaches the subscriber as its signer's" with scenarios {
  line = each(
    ":Last. [[User:Bo|Bo]] ([[User talk:Bo|talk]] · [[Special:Contributions/Bo|contribs]])",
    ":Last. <b>[[User:Bo|Bo]]</b>&nbsp;<sup>[[User talk:Bo|talk]]</sup>",
    ":Last. '''[[User:Bo|Bo]]'''",
    `:Last. <span style="color: red">[[user:Bo|B]]</span> [[User_talk:Bo|talk]]`,
    ":As [[User:Ann|Ann]] says. [[User talk:Bo|Bo]]",
    ":Thanks, <b>[[User:Ann|Ann]]</b> Bo",
  )
  with_server(() => {
    Cast { ann, bo, .. } = ann_has_asked()
    subscribe(ann, section_of("P"))
    saved = append(bo, "P", [signed(line, 5)])
    expect counts(saved) == (1, 0) and logged_edits() == []
    expect fields(ann.get("/inbox"), "items", ["author", "signed_as", "flag", "is_reply_to_you"])
      == ["Bo Bo null true"]
  })
}

test "a signature that ends in an ornament or links to an anchor is its signer's" with scenarios {
  signature = each(
    "[[User:Bo]] ★",
    "( [[User:Bo|Bo]] )",
    "[[User:Bo|Bo]] &nbsp;",
    "[[User talk:Bo#top|talk]]",
  )
  by_bo = each(true, false)
  with_server(() => {
    Cast { bo, cy, mal, .. } = ann_has_asked()
    subscribe(cy, section_of("P"))
    _ = edit_page(if by_bo { bo } else { mal }, "P", opening + [":Last. {signed(signature, 5)}"])
    expect last_shown(["signed_as", "flag"]) == if by_bo { "Bo null" } else { "Bo forged" }
    expect inbox_of(cy).size == if by_bo { 1 } else { 0 }
  })
}

test "a signature whose links don't name its saver is forged" with scenarios {
  (editor, line, signed_as) = each(
    ("Mal", ":Last. <b>[[User:Bo|Bo]]</b> <sup>[[User talk:Mal|talk]]</sup>", "Bo"),
    ("Bo", ":Last. [[Milk|see here]]", "here]]"),
  )
  with_server(() => {
    Cast { ann, .. } = ann_has_asked()
    subscribe(ann, section_of("P"))
    saved = append(log_in(editor), "P", [signed(line, 5)])
    expect counts(saved) == (0, 1) and inbox_of(ann) == []
    page = ann.get("/pages/P")
    expect fields(page, "sections.0.comments", ["author", "flag", "signed_as", "saved_by"])[1]
      == "null forged {signed_as} {editor}"
    expect logged_edits() == ["forged {editor}"]
  })
}

test "a reply with a decorated signature isn't new when it's corrected or archived" with scenarios {
  with_server(() => {
    line = ":Last, so that it doesn't scald. '''[[User:Bo|Bo]]'''"
    Cast { ann, bo, cy, .. } = ann_has_asked()
    subscribe(ann, section_of("P"))
    _ = append(bo, "P", [signed(line, 5)])
    corrected = opening + [signed(line.replace("scald", "burn"), 5)]
    expect counts(edit_page(cy, "P", corrected)) == (0, 0)
    for title in each(["P", "Archive"], ["Archive", "P"]) {
      expect counts(edit_page(cy, title, if title == "P" { [] } else { corrected })) == (0, 0)
    }

    expect inbox_of(ann) == ["Last,"] and logged_edits() == ["reworded Cy"]
  })
}

test "breaking one's own line so that it ends in another's link forges it" with scenarios {
  with_server(() => {
    Cast { cy, mal, .. } = ann_has_asked()
    subscribe(cy, section_of("P"))
    (own, link) = (":I am a fool. [[User:Mal]]", signed("[[User talk:Bo|Bo]]", 5))
    expect counts(edit_page(mal, "P", opening + ["{own} {link}"])) == (1, 0)
    _ = edit_page(mal, "P", opening + [own, ":{link}"])
    expect last_shown(["signed_as", "flag", "author"]) == "Bo forged null"
    expect logged_edits() == ["forged Mal"] and inbox_of(cy) == ["I"]
  })
}

test "another's signature can't be given a time that's still to come" with scenarios {
  with_server(() => {
    Cast { ann, bo, cy, mal, .. } = ann_has_asked()
    subscribe(cy, section_of("P"))
    refused = save(mal, "Sandbox", 0, "Support. {signed("Bo", today + 60)}")
    expect refused.status() == 422 and mal.get("/pages/Sandbox").status() == 404
    expect refused.text_at("message").contains(signed("Bo", today + 60))
    expect refused.text_at("error") == "future_signature"
    expect save(mal, "P", 1, "== Milk ==\nFirst or last? {signed("Ann", today + 60)}").status()
      == 422
    expect counts(edit_page(mal, "Sandbox", ["Support. {signed("Bo", today + 2)}"])) == (0, 1)

    lines = opening + [":Support. {signed("Bo", today + 60)}"]
    expect counts(edit_page(bo, "P", lines)) == (1, 0)
    _ = edit_page(ann, "P", [])
    expect counts(edit_page(ann, "Archive", lines)) == (0, 0) and inbox_of(cy) == ["Support."]
  })
}

test "what's planted under a signature doesn't get its signer's replies refused" with scenarios {
  set_time_limit(120s)
  with_server(() => {
    Cast { bo, cy, mal, .. } = ann_has_asked()
    subscribe(cy, section_of("P"))
    _ = edit_page(mal, "Sandbox", List.filled_by(4_000, at => "No.{at} {signed("Bo", 5)}"))
    replies = List.filled_by(70, at => ":Done, {at}. {signed("Bo", 5)}")
    expect counts(edit_page(bo, "P", opening + replies)) == (70, 0)
    expect inbox_of(cy, "?limit=200").size == 70
  })
}
