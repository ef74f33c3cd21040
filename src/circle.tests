import random { Rng }
import ./helpers { book_of }

// The circle that the last line closes, when the lines before it were consistent.
fn circle_in(lines: [Str]) -> List<Size> {
  earlier =
    search.gentlest(terms.rules_in(book_of(lines[..lines.size - 1])), []) else panic("a paradox")
  find(book_of(lines), earlier)
}

test "bystanders aren't listed" {
  lines: [Str] = [
    "cancel 3",
    "I wish for tea",
    "cancel 5",
    "I wish for jam if 1 is granted",
    "cancel 1",
  ]
  expect circle_in(lines) == [0, 2, 4]
}

test "a wish that sets the paradox off is listed" {
  expect circle_in(["refuse this wish if there is a cat", "I wish for tea", "I wish for a cat"])
    == [0, 2]
}

test "of two wishes that would each set it off, only one is listed" {
  expect circle_in(["I wish for a cat", "I wish for a cat", "refuse this wish if there is a cat"])
    == [1, 2]
}

test "a liar that's kept quiet isn't blamed for another's paradox" {
  expect circle_in(["cancel 2", "refuse this wish", "refuse this wish"]) == [2]
  expect circle_in(["cancel 2", "refuse this wish", "refuse this wish if 2 is refused"]) == [2]
  expect circle_in([
    "refuse this wish if there is a cat",
    "cancel 3",
    "refuse this wish",
    "I wish for a cat",
  ]) == [0, 3]
}

test "a liar that's set loose is listed without the wishes that held and freed it" {
  expect circle_in(["cancel 2", "refuse this wish", "cancel 1"]) == [1]
}

test "a wish that would only be a paradox without the others isn't blamed" {
  expect circle_in([
    "cancel 4",
    "I wish for tea",
    "I wish for a cat if there is no cat or there is tea",
    "grant 1",
  ]) == [0, 3]
}

test "a liar that's made during a haggle, and is kept quiet, isn't blamed" {
  expect find(book_of(["cancel 3", "refuse this wish", "refuse this wish"]), [true]) == [1]
}

// Draws a wish that's only about these things and itself.
fn draw_wish(edit rng: Rng, things: [Str]) -> Text {
  [thing, first, second] =
    List.filled_by(3, _ => things[rng.below(things.size)]) else panic("three were drawn")
  asks: [Str] = ["I wish for a {thing}", "I want a {thing}", "Banish the {thing}", "Refuse this"]
  conditions: [Str] = [
    "",
    "if there is a {first}",
    "if there is no {first}",
    "if there is no {first} or there is a {second}",
  ]

  "{asks[rng.below(asks.size)]} {conditions[rng.below(conditions.size)]}"
}

test "wishes that stand together, and have nothing to do with a paradox, are never blamed" {
  var rng = random.new(1), paradoxes = 0
  for _ in 0..5000 {
    is_pet = List.filled_by(8, _ => rng.chance(0.5))
    lines =
      is_pet.map(each => draw_wish(edit rng, if each { ["cat", "dog"] } else { ["fig", "yam"] }))
    book = book_of(lines.map(line => line[..]))
    pets = book.active.filter(wish => is_pet[wish])
    if is_stuck(book, pets) or not is_stuck(book, book.active) { continue }

    paradoxes += 1
    expect not find(book, []).any(wish => is_pet[wish])
  }

  expect paradoxes >= 500
}
