fn are_alike(a: Str, b: Str) -> Bool { Profile(a).likeness(Profile(b)) is not none }

test "typos, an added clause and a note above leave a comment alike" {
  expect are_alike("Teh plan", "The plan")
  expect are_alike("Teh milk should go in first, I thnik", "The milk should go in first, I think")
  expect are_alike("The milk goes first.", "The milk goes first. It's only polite.")
  expect are_alike("Yes.", "This was moved here from the village pump.\nYes.")
}

test "different comments aren't alike" {
  expect not are_alike("Support.", "Oppose.")
  expect not are_alike("I think that the milk goes first.", "I have added a source for the date.")
  expect not are_alike(".", "A guess at how a comment ends isn't enough.")
}

test "likeness is the same both ways, and a text is most like itself" (a: Text, b: Text) {
  expect Profile(a).likeness(Profile(b)) == Profile(b).likeness(Profile(a))
  expect Profile(a).likeness(Profile(a)) == 100 and (Profile(a).likeness(Profile(b)) else 0) <= 100
}

test "a line break doesn't hide a correction" {
  expect Profile("Only\nif cool.").likeness(Profile("Only if cold.")) is not none
}
