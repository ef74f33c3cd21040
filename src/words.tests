expect Words("  There’s a Palace,\tisn't there?! ").text() == "there is a Palace, is not there"
expect Words("1,000 camels").text() == "1,000 camels"
expect Words("a \u{1b}[2J").text() == "a \u{fffd}[2J"

test "phrases match whole words, in any case" {
  var words = Words("I WISH for wishes, please")
  expect words.choose(["i want", "i wish"]) == 1
  expect not words.contains(["wish"])
  expect words.drop_last([", please"])
  expect words.take_until(["wishes"]).text() == "for"
  expect words.eat(["wishes"]) and words.is_finished()
}

test "an attempt that finds nothing reads nothing" {
  var words = Words("wish #12 x")
  expect words.attempt(rest => if rest.eat(["wish #12"]) { rest.eat_digits() } else { none })
    is none
  expect words.attempt(rest => if rest.eat(["wish"]) { rest.eat_digits() } else { none }) == "12"
}

table Gap     | text: Str {
  space       | " "
  tab         | "\t"
  no_break    | "\u{a0}"
  comma       | ","
  stop        | ". "
  exclamation | "! "
  ellipsis    | "… "
  cut_off     | "?!,"
}

test "whatever comes between two words, they're the same words" (gaps: List<Gap>) {
  between = gaps.map(gap => gap.text).join("") + each(" ", ",")
  commas = List<Text>.filled(between.count(","), ",")
  expect Words("palace{between}camel{between}").typed == ["palace"] + commas + ["camel"] + commas
}

test "only a comma between digits stays inside a word" {
  expect Words("1,000,1, 2 ,3,a,4").typed == ["1,000,1", ",", "2", ",", "3", ",", "a", ",", "4"]
}
