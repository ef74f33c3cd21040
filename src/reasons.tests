import ./helpers { book_of }
import ./search

fn reasons_in(lines: [Str]) -> List<Text> {
  book = book_of(lines)
  grants = search.gentlest(terms.rules_in(book), []) else panic("a paradox")
  book.active.map(wish => reason(terms.terms_in(book), wish, grants.map(grant => some(grant))))
}

test "reasons that come from other wishes" {
  expect reasons_in(["I wish for a cat", "cancel 1", "cancel 2"]) == [
    "wish 2, which would cancel it, is refused",
    "wish 3 cancels it",
    "nothing stands in its way",
  ]
  expect reasons_in(["I wish for a cat", "banish cats"])[0] == "wish 2 allows no cats"
  expect reasons_in(["I wish for a cat", "grant 1", "cancel 2"])[1..]
    == ["wish 1 is granted", "wish 2 has come true, and is past canceling"]
}

test "only the deciding part of a condition is given" {
  expect reasons_in([
    "I wish for a cat",
    "I wish for tea if there is a dog or a cat",
    "I wish for jam if there is a cat and a dog",
    "I wish for a hat if 1 is granted and 3 is refused",
    "I wish for a bat if the next is refused",
  ])[1..]
    == [
      "you have a cat",
      "you have no dog",
      "wish 1 is granted and wish 3 is refused",
      "wish 6 hasn't been made yet",
    ]
}
