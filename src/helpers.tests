// Helpers that tests of several modules share.
import ./book { Book }
import ./command { next_place }
import ./genie { Genie }
import ./ledger { Ledger }
import ./parse
import ./words { Words }

pub const turned_away =
  "I don't follow, and I never guess at a wish. Say \"help\" for the forms I know."

// His whole answer to a line.
pub fn answer(edit genie: Genie, line: Str) -> Text { genie.hear(line).join("\n") }

pub fn genie_after(lines: [Str]) -> Genie {
  var genie = Genie()
  for line in lines { _ = genie.hear(line) }
  genie
}

// What he says that I wish, when the line is the first on his ledger.
pub fn understood_as(line: Str) -> Text {
  var genie = Genie()
  genie.hear(line)[0].trim_prefix("Wish 1: you wish ")
}

pub fn book_of(lines: [Str]) -> Book {
  var book = Book()
  for line in lines { book.add(parse.parse(Words(line), next_place(book))) }
  book
}

// Settles the ledger after each wish in turn.
pub fn ledger_of(lines: [Str]) -> Ledger {
  var ledger = Ledger()
  for count in 1..=lines.size {
    ledger = ledger.settle(book_of(lines[..count])) else panic("a paradox")
  }

  ledger
}
