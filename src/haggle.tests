import ./helpers { book_of, ledger_of }

fn haggle_over(lines: [Str]) -> Haggle {
  Haggle(ledger_of(lines[..lines.size - 1]), book_of(lines))
}

test "the cheapest offer comes first, and they go round" {
  var haggle = haggle_over(["I wish for a cat", "refuse this wish if there is a cat"])
  free = "Will you withdraw wish 2? It would cost you nothing that I've granted."

  expect haggle.question() == free
  expect haggle.decline().last()
    == "Will you withdraw wish 1? It would cost you wish 1, and so a cat."
  expect haggle.proposed() == 0
  expect haggle.decline().last() == free
}

test "a wish that sets a liar loose can be withdrawn in its place" {
  haggle = haggle_over(["cancel 2", "refuse this wish", "cancel 1"])
  expect haggle.circle == [1]
  expect haggle.offers.map(each => each.wish) == [2, 1]
}

test "an offer says when a paradox would remain" {
  var haggle =
    haggle_over(["I wish for a cat", "I wish for a cat", "refuse this wish if there is a cat"])
  expect haggle.decline().last()
    == "Will you withdraw wish 2? It won't end the matter, but it's a start."
}
