// Who may join, and under which names.
import server/scenarios { anonymous }
import ../samples { signed }
import ../signatures
import ./helpers {
  ann_has_asked, append, Cast, counts, credentials, edit_page, fields, log_in, named_in,
  names_nobody, sign_up, with_admin, with_server,
}

test "nobody joins under a name that can't sign, or that signs as someone else" with scenarios {
  with_server(() => {
    _ = sign_up("Ann")
    expect anonymous().post("/join", credentials("ANN")).status() == 409
    expect anonymous().post("/join", credentials("Not Ann")).status() == 400
  })
}

test "a word could be a member's name just when someone can join under it" with scenarios {
  with_server(() => {
    words =
      "a#b &a;b </b> &nbsp; · ''' ) . .. ... a/b a\\b a]] -a key:a a\u{200b} a\u{a0}b ❤\u{fe0f} राम"
    for word in words.words().map(word => copy word) + ["", "é".repeat(32), "a".repeat(65)] {
      has_joined = anonymous().post("/join", credentials(word)).status() == 200
      expect signatures.could_be_member(word) == has_joined
    }
  })
}

test "a name needs a letter or a digit outside any entity, and has no #" with scenarios {
  with_server(() => {
    for name in ["★", "&nbsp;", "Bo#top"] {
      refused = anonymous().post("/join", credentials(name))
      expect refused.status() == 400 and refused.text_at("error") == "bad_name"
    }

    for name in ["José", "田中", "Bo★", "7"] {
      expect anonymous().post("/join", credentials(name)).status() == 200
    }
  })
}

// An administrator's name doesn't go through sign-up, so it stands in for an earlier member's.
test "a member whose name is now refused can still log in, and sign with it" with scenarios {
  name = each("★", "Bo#top")
  with_admin(name, () => {
    expect counts(edit_page(log_in(name), "P", ["Hello. {signed(name, 0)}"])) == (1, 0)
  })
}

test "a member whose name is now refused can sign with four tildes" with scenarios {
  name = each("★", "Bo#top")
  with_admin(name, () => {
    Cast { ann, .. } = ann_has_asked()
    expect named_in(append(log_in(name), "P", [":Last.~~~~"])) == names_nobody
    expect fields(ann.get("/inbox"), "items", ["author"]) == [name]
  })
}
