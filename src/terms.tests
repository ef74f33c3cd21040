import ./search

fn palace() -> Thing { Thing { article: "a", noun: "palace" } }
fn for_palace() -> Wish { Wish { ask: :things([palace()]) } }
fn cancel(wish: Size) -> Wish { Wish { ask: :cancel([:one(wish)]) } }
fn endorse(wish: Size) -> Wish { Wish { ask: :endorse([:one(wish)]) } }

fn outcome(wishes: [Wish], withdrawn: [Int] = []) -> List<Bool>? {
  var book = Book()
  for wish in wishes { book.add(wish) }
  search.gentlest(rules_among(book, book.active.filter(wish => not withdrawn.has(wish))), [])
}

test "a cancellation holds until it's canceled or withdrawn" {
  expect outcome([for_palace(), cancel(0)]) == [false, true]
  expect outcome([for_palace(), cancel(0), cancel(1)]) == [true, false, true]
  expect outcome([for_palace(), cancel(0)], withdrawn: [1]) == [true, false]
}

test "the liar is a paradox, unless another wish cancels it" {
  expect outcome([cancel(0)]) is none
  expect outcome([cancel(0), cancel(0)]) == [false, true]
}

test "an endorsement that has come true can't be canceled" {
  expect outcome([for_palace(), endorse(0), cancel(1)]) == [true, true, false]
  expect outcome([endorse(1), cancel(0)]) is none
}

test "a banishment reaches earlier and later wishes" {
  banish = Wish { ask: :banish([palace()]) }
  expect outcome([for_palace(), banish, for_palace()]) == [false, true, false]
  expect outcome([Wish { ..for_palace(), condition: :exists(palace(), false) }]) is none
}

test "a span leaves out a withdrawn wish, which otherwise counts as refused" {
  if_all = Wish { ..for_palace(), condition: :each_in(:earlier, true) }
  if_refused = Wish { ..for_palace(), condition: :verdict(0, false) }
  expect outcome([for_palace(), if_all, if_refused], withdrawn: [0]) == [false, true, true]
}
