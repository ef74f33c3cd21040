expect Words("  There’s a Palace,\tisn't there?! ").text() == "there is a Palace, is not there"
expect Words("1,000 camels").text() == "1,000 camels"
expect Words("a \u{1b}[2J").text() == "a \u{fffd}[2J"

test "phrases match whole words, in any case" {
  var words = Words("I WISH for wishes, please")
  expect words.choose(["i want", "i wish"]) == 1
  expect not words.contains(["wish"])
  expect words.drop_last([", please"])
  expect words.take_until(["wishes"]).text() == "for"
  expect words.eat(["wishes"]) and words.is_finished()
}

test "an attempt that finds nothing reads nothing" {
  var words = Words("wish #12 x")
  expect words.attempt(rest => if rest.eat(["wish #12"]) { rest.eat_digits() } else { none })
    is none
  expect words.attempt(rest => if rest.eat(["wish"]) { rest.eat_digits() } else { none }) == "12"
}
