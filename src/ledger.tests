import ./helpers { ledger_of }

fn world_of(lines: [Str]) -> List<Text> { ledger_of(lines).world().map(thing => thing.text()) }

test "palaces appear and vanish" {
  lines: [Str] = ["I wish for a palace and a cat", "cancel 1", "cancel 2", "banish the palace"]
  expect world_of(lines[..each(1, 3)]) == ["a palace", "a cat"]
  expect world_of(lines[..each(2, 4)]) == []
}

test "a license is banished by the words that it was wished in" {
  deed = each("fly again", "fly as well", "fly, too")
  expect world_of(["I wish I could {deed}", "banish the license to {deed}"]) == []
}

test "a wish that depends on the next one waits for it" {
  first = "I wish for a palace if the next wish is {each("granted", "refused")}"
  expect world_of([first]) == []
}

test "of two wishes that cancel each other, the earlier grant is kept" {
  ledger = ledger_of(["I wish for tea", "cancel the next wish", "cancel the previous wish"])
  expect ledger.granted() == [0, 1]
  expect ledger.either_way() == [1, 2]
}

test "withdrawing a wish can set a paradox loose" {
  ledger = ledger_of(["cancel the next wish", "refuse this wish"])
  var book = copy ledger.book
  book.withdraw(0)
  expect ledger.settle(book) is none
}
