import ./parse { Place }
import ./words { Words }

expect names([0]) == "wish 1"
expect names([0, 1, 2]) == "wishes 1, 2 and 3"
expect names([0, 2, 3, 4, 5, 9]) == "wishes 1, 3 to 6 and 10"
expect capitalized("wish") == "Wish" and capitalized("élan") == "élan"

fn reading_of(line: Str) -> Text {
  reading(parse.parse(Words(line), Place { own: 2, next: 3, previous: 1 }), 2)
}

test "a wish is read back as the genie understood it" {
  expect reading_of("I want a cat, a dog, and some hay") == "for a cat, a dog and some hay"
  expect reading_of("banish the palace") == "for no palace"
  expect reading_of("cancel 3 and the next") == "that this wish and wish 4 be refused"
  expect reading_of("grant all later wishes unless there is a cat")
    == "that every later wish be granted, if you have no cat"
  expect reading_of("I wish for tea if 1 or 2 is granted and this wish is refused")
    == "for tea, if (wish 1 is granted or wish 2 is granted) and this wish is refused"
}

test "any wish number is read back as it was typed" (wish: Size, shift: u8) {
  // Shifting it gives numbers of every length. Wish 3 would be read back as "this wish".
  number = (wish >> (Int(shift) % 57)) + 1
  named = if number == 3 { "this wish" } else { "wish {number}" }
  expect reading_of("cancel {number}") == "that {named} be refused"
  expect reading_of("grant #{number} unless {number} is granted")
    == "that {named} be granted, if {named} is refused"
  expect names([number - 1, number + 1]) == "wishes {number} and {number + 2}"
}
