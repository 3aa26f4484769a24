// Whom a comment mentions, and what its saver is told of that.
import server/scenarios
import ../samples { signed }
import ./helpers {
  all_told, ann_has_asked, append, Cast, clear_through, counts, edit_page, fields, inbox_of,
  named_in, names_nobody, opening, ping, section_of, sign_up, subscribe, told, with_server,
}

test "a mention reaches those who are members as it's first saved" with scenarios {
  with_server(() => {
    Cast { ann, bo, cy, di, .. } = ann_has_asked()
    subscribe(ann, section_of("P"))
    line = `:{{Ping| cy |Zed|ann|label=Di}} See [[User:Cy#top|Cy]]. ` + signed("[[User:Bo|Bo]]", 5)
    expect named_in(append(bo, "P", [line])) == "[Cy,Ann] [Zed] false"
    expect fields(ann.get("/inbox"), "items", ["why"]) == ["[reply,mention,subscription]"]
    expect fields(cy.get("/inbox"), "items", ["why", "is_reply_to_you"]) == ["[mention] false"]
    expect told(di) == [] and told(sign_up("Zed")) == [] and told(bo) == []

    expect named_in(edit_page(bo, "P", opening + [line.replace("Zed", "Di")])) == names_nobody
    expect told(di) == []
  })
}

test "a name that's hidden, in someone else's line or in a forgery tells nobody" with scenarios {
  with_server(() => {
    Cast { ann, bo, cy, di, mal } = ann_has_asked()
    hidden = `:Type <nowiki>{{ping|Cy}}</nowiki>, <!-- [[User:Cy]] --> as [[User:Cy/Tips]] and `
    expect named_in(append(bo, "P", ["{hidden}[[User talk:Cy]] say. {signed("Bo", 5)}"]))
      == names_nobody
    _ = append(mal, "P", [`:{{ping|Cy}} is a fool.`])
    expect named_in(append(bo, "P", [":Last, I think. {signed("Bo", 6)}"])) == names_nobody
    forged = append(mal, "P", [`:{{ping|Cy}} I give up. ` + signed("Di", 7)])
    expect counts(forged) == (0, 1) and named_in(forged) == names_nobody
    expect told(cy) == [] and told(di) == [] and inbox_of(ann) == ["Last,", "Type"]

    _ = append(bo, "P", [`:An open <nowiki> and {{reply to|Cy}} here. ` + signed("Bo", 8)])
    expect told(cy) == ["An [mention]"]
  })
}

test "someone else's unsigned line can't hide a mention" with scenarios {
  with_server(() => {
    Cast { bo, cy, mal, .. } = ann_has_asked()
    _ = append(mal, "P", [":<!--"])
    _ = append(bo, "P", [":Ask [[User:Cy]].", ":--> Last. {signed("Bo", 5)}"])
    expect told(cy) == ["Ask [mention]"]
  })
}

fn numbered(first: Int, last: Int) -> List<Text> {
  List.filled_by(last - first + 1, at => "N{first + at}")
}

test "a save that has over 50 names mentions nobody" with scenarios {
  with_server(() => {
    Cast { ann, bo, cy, di, .. } = ann_has_asked()
    fifty = ping(["Cy"] + numbered(1, 49) + ["Bo", "CY", "n1"])
    expect named_in(append(bo, "P", [":Fifty {fifty} {signed("Bo", 5)}"]))
      == "[Cy] [{numbered(1, 49).join(",")}] false"

    saved = append(bo, "P", [
      ":Some {ping(["Di"] + numbered(1, 25))} {signed("Bo", 6)}",
      ":Others {ping(numbered(26, 50))} {signed("Bo", 7)}",
    ])
    expect named_in(saved) == "[] [] true" and told(di) == [] and told(cy) == ["Fifty [mention]"]
    expect told(ann) == ["Others [reply]", "Some [reply]", "Fifty [reply]"]
  })
}

test "of the comments in one save, each reaches just those whom it names" with scenarios {
  with_server(() => {
    Cast { bo, cy, mal, .. } = ann_has_asked()
    saves = ["a:Cy b:Zed c:Mal|Cy d:Mal", "e:Ann", "f:Mal g:Cy"]
    for minute, comments in saves {
      _ = append(bo, "P", comments.words().map(comment => {
        ":{comment[..1]} {ping([comment[2..]])} {signed("Bo", minute)}"
      }))
    }

    expect all_told(cy) == ["g [mention]", "c [mention]", "a [mention]"]
    expect all_told(mal) == ["f [mention]", "d [mention]", "c [mention]"]
    expect inbox_of(cy, "?from={mal.get("/inbox?limit=2").text_at("next")}") == ["c", "a"]
    expect inbox_of(cy, "?from={"z".repeat(20_000)}") == ["g", "c", "a"]
    clear_through(mal, mal.get("/inbox").text_at("items.2.id"))
    expect inbox_of(mal) == ["f", "d"]
  })
}

test "any member can be mentioned, and only ASCII case is ignored" with scenarios {
  with_server(() => {
    Cast { bo, .. } = ann_has_asked()
    (jose, mailed, long) = (sign_up("José"), sign_up("di@example.com"), "x".repeat(40_000))
    names = ping(["JOSÉ", "JOSé", "DI@example.com", "root", long])
    expect named_in(append(bo, "P", [":Look {names} {signed("Bo", 5)}"]))
      == "[José,di@example.com,Root] [JOSÉ,{long}] false"
    expect told(jose) == ["Look [mention]"] and told(mailed) == ["Look [mention]"]
  })
}
