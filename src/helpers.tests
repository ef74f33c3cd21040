import ./ledger { Book }
import ./parse { Place }
import ./words { Words }

pub fn book_of(lines: [Str]) -> Book {
  var book = Book {}
  for line in lines {
    book.add(parse.parse(Words(line), Place {
      own: book.wishes.size,
      previous: book.active.last(),
    }))
  }

  book
}
