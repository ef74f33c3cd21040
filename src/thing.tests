fn answers_to(noun: Str, name: Str) -> Bool {
  Thing { article: "a", noun }.outline().answers_to(Thing { article: "", noun: name }.key())
}

test "a thing answers to its kind, with or without its trimmings" {
  name = each("palace", "Palaces", "golden palace", "palace of ice", "golden palace of ice")
  expect answers_to("golden palace of ice", name)
}

test "a thing doesn't answer to its trimmings alone" {
  expect not answers_to("golden palace of ice", each("ice", "golden", "marble palace"))
  expect not answers_to("palace guard", "palace")
  expect not answers_to("cape", "cap")
}

expect answers_to("gold and silver", each("gold", "silver", "gold and silver"))

test "plurals match their singulars" {
  expect answers_to("rubies", "ruby") and answers_to("fox", "foxes")
  expect answers_to("glass", "glasses") and answers_to("horse", "horses")
  expect answers_to("monkeys", "monkey") and answers_to("peach", "peaches")
}
