test "subscribing twice keeps the first start, and a span that nothing came in is dropped" {
  var subscription = Toggle {}
  for now in ["2", "3"] { subscription.start(now) }
  expect subscription.spans == [Span { after: "2" }]
  subscription.stop(each(none, some("1")))
  expect subscription.spans == []
}

test "clearing drops what has arrived, and keeps the subscription" {
  var subscription = Toggle {}
  subscription.start("1")
  subscription.stop("4")
  subscription.start("6")
  subscription.clear("2")
  expect subscription.spans == [Span { after: "2", through: "4" }, Span { after: "6" }]
  subscription.clear("7")
  expect subscription.spans == [Span { after: "7" }]
}

test "it covers the ids that were made while it was on" {
  toggle = Toggle { spans: [Span { after: "1", through: "3" }, Span { after: "5" }] }
  expect "1 2 3 4 5 6".words().filter(id => toggle.covers(id)).join(" ") == "2 3 6"
}
