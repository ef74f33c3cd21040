import ./helpers { book_of }

fn walk_around(lines: [Str]) -> Text {
  book = book_of(lines)
  walk(book, book.active).join("\n")
}

test "a liar that a cat sets off" {
  expect walk_around(["I wish for a cat", "refuse this wish if there is a cat"]) == """
    We know wish 1 must be granted, because nothing stands in its way.
    Suppose I grant wish 2.
      But then wish 2 must be refused, because it demands its own refusal.
    So suppose I refuse wish 2.
      But then wish 2 must be granted, because you have a cat and its refusal is just what it asked for.
    """
}

test "a circle of three" {
  expect walk_around(["cancel 2", "cancel 3", "cancel 1"]) == """
    Suppose I grant wish 3.
      Then wish 1 must be refused, because wish 3 cancels it.
      Then wish 2 must be granted, because wish 1, which would cancel it, is refused.
      But then wish 3 must be refused, because wish 2 cancels it.
    So suppose I refuse wish 3.
      Then wish 1 must be granted, because wish 3, which would cancel it, is refused.
      Then wish 2 must be refused, because wish 1 cancels it.
      But then wish 3 must be granted, because wish 2, which would cancel it, is refused.
    """
}

test "a paradox that takes one supposition inside another" {
  lines: [Str] = [
    "I wish for a cat if there is a cat",
    "refuse this wish if 1 is granted or 1 is refused",
  ]
  expect walk_around(lines) == """
    Suppose I grant wish 2.
      But then wish 2 must be refused, because it demands its own refusal.
    So suppose I refuse wish 2.
      Suppose I grant wish 1.
        But then wish 2 must be granted, because wish 1 is granted and its refusal is just what it asked for.
      So suppose I refuse wish 1.
        But then wish 2 must be granted, because wish 1 is refused and its refusal is just what it asked for.
    """
}
