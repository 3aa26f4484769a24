import error
import ./samples { signed, Wiki }

type Minute = Int where 0 <= it <= 12

// Mal writes words of his own, or gives Bo's old comment a new time.
data Plant { waits: Bool, ahead: Minute, retimes: Bool, is_decorated: Bool }

test "whatever was planted over five minutes before, a reply is its signer's" (
  plants: List<Plant>,
) {
  var wiki = Wiki(60), now = 60
  _ = wiki.save("Bo", "Old", ["Support. {signed("Bo", 0)}"])
  for plant in plants.first_items(50) {
    if plant.waits {
      now += 1
      wiki.wait(1m)
    }

    name: Str = if plant.is_decorated { "<b>[[user:bo]]</b>" } else { "Bo" }
    (title, line) = (if plant.retimes { "Old" } else { "Sandbox" }, signed(name, now + plant.ahead))
    var trial = copy wiki
    _ = trial.save("Mal", title, ["Support. {line}"]) catch e {
      expect plant.ahead > 5 and e is error.Error { status: 422, .. }
      continue
    }

    wiki = trial
  }

  wiki.wait(6m)
  added = wiki.save("Bo", "Talk", ["I support. {signed("Bo", now + 6)}"])
  expect added.size == 1 and not wiki.state.comment(added[0]).is_forged()
}

test "five minutes ahead is allowed, and so is any time that its signer has saved" {
  var wiki = Wiki(0)
  expect wiki.save("Mal", "Sandbox", ["Support. {signed("Bo", 5)}"]).size == 1
  expect wiki.save("Bo", "Talk", ["Suport. {signed("bO", 60)}"]).size == 1
  expect wiki.save("Cy", "Talk", ["Support. {signed("Bo", 60)}"]) == []
  expect wiki.save("Mal", "Other", ["No. {signed("Bo", 6)}"]) fails error.Error { status: 422, .. }
}
