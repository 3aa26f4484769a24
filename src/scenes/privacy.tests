// What members can do to each other's inboxes, or learn of them.
import json
import server/access_test { Customer }
import server/request_search
import server/scenarios { anonymous }
import server/two_worlds
import ../samples { signed, tea }
import ./helpers {
  ann_has_asked, append, Cast, edit_page, log_in, section_of, sign_up, subscribe, turn_on,
  with_server,
}

fn set_up_customer(name: Str) -> Customer {
  (owner, spare) = (sign_up(name), log_in(name))
  (title, friend) = ("Talk:{name}", "friend.of.{name}")
  asked: List<Text> = [tea, "Is it ready? {signed(name)}"]
  _ = edit_page(owner, title, asked)
  subscribe(owner, section_of(title))
  turn_on(owner, "/watches/{title}")
  _ = edit_page(sign_up(friend), title, asked + [":Yes, {name}. {signed(friend)}"])
  turn_on(owner, "/mutes/{friend}")
  Customer {
    people: [owner],
    staff: [log_in("Root")],
    staff_only: ["/admin/*"],
    leavers: [(spare, spare.new_request("POST", "/logout", ""))],
  }
}

test "each route keeps members apart, except that pages, sections and names are everyone's"
    with scenarios {
  set_time_limit(5m)
  access_test.run(with_server, set_up_customer, [
    :shared("/pages/*"),
    :shared_input("PUT /subscriptions/:section", "section"),
    :shared_input("DELETE /subscriptions/:section", "section"),
    :shared_input("POST /inbox/clear", "through"),
    :shared_input("PUT /mutes/:name", "name"),
    :shared_input("DELETE /mutes/:name", "name"),
  ])
}

test "no sequence of requests breaks a rule" (seed: request_search.Seed) with scenarios {
  request_search.run(with_server, seed, set_up_customer)
}

test "nobody else can tell that Ann subscribes" with scenarios {
  two_worlds.run(with_server, worlds => {
    (ann, bo) = (set_up_customer("ann").people[0], set_up_customer("bo").people[0])
    section = section_of("Talk:bo")
    _ = worlds.secretly(
      owner: ann,
      outsiders: [bo, anonymous()],
      () => ann.put("/subscriptions/{section}", ""),
    )
  })
}

test "nor can an administrator, or anyone tell that she stops or clears her inbox" with scenarios {
  set_time_limit(120s)
  secret = each("start", "stop", "clear")
  two_worlds.run(with_server, worlds => {
    (ann, bo) = (set_up_customer("ann").people[0], set_up_customer("bo").people[0])
    (anns, bos) = (section_of("Talk:ann"), section_of("Talk:bo"))
    clear = json.object().put("through", ann.get("/inbox").text_at("items.0.id")).finish()
    _ = worlds.secretly(owner: ann, outsiders: [bo, log_in("Root")], () => match secret {
      "start" => ann.put("/subscriptions/{bos}", "")
      "stop" => ann.delete("/subscriptions/{anns}")
      else => ann.post("/inbox/clear", clear)
    })
  })
}

// The others go on saving after her change, since a save's answer could give it away.
test "nobody else can tell what Ann watches, or whom she has muted" with scenarios {
  set_time_limit(5m)
  (method, path) = each(
    ("PUT", "/watches/P"),
    ("DELETE", "/watches/Q"),
    ("PUT", "/mutes/Mal"),
    ("DELETE", "/mutes/Bo"),
  )
  two_worlds.run(with_server, worlds => {
    Cast { ann, bo, mal, .. } = ann_has_asked()
    for earlier in ["/watches/Q", "/mutes/Bo"] { turn_on(ann, earlier) }
    outsiders = [bo, mal, log_in("Root")]
    _ = worlds.secretly(owner: ann, outsiders, () => {
      if method == "PUT" { ann.put(path, "") } else { ann.delete(path) }
    })

    for editor in [bo, mal] {
      line = "Well, [[User:Ann]]? {signed(editor.name, 5)}"
      _ = append(editor, "P", [":{line}", "== {editor.name} ==", "Again. {line}"])
    }

    _ = edit_page(mal, "Q", ["Hello. {signed("Mal", 6)}"])
    for outsider in outsiders {
      for name in ["Ann", "Bo", "Mal"] { _ = outsider.delete("/mutes/{name}") }
    }
  })
}
