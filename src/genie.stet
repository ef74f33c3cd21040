// The conversation: the genie hears a line, and answers with some.
import ./haggle { Haggle }
import ./ledger { Book, Ledger }
import ./parse { Place, Problem }
import ./report
import ./words { Words }

pub const greeting: List<Text> = [
  "The lamp coughs, and out comes a genie with a ledger under his arm.",
  "\"Your wishes are unlimited. I ask only that they be consistent.",
  "Try: I wish for a palace. Then: cancel wish 1. Or ask me for help.\"",
]

pub const farewell = "He blots the ledger, bows, and pours himself back into the lamp."

pub type Genie { pub readonly ledger: Ledger }

pub fn Genie.new() -> Genie { Genie { ledger: Ledger() } }

pub fn Genie.hear(edit self, line: Str) -> List<Text> {
  words = Words(line)
  if words.is_finished() { return [] }

  var book = copy @ledger.book
  place = Place { own: book.wishes.size, previous: book.active.last() }
  wish = parse.parse(words, place) catch problem { return [apology(problem)] }
  book.add(wish)
  [report.entry(book, place.own)] + @consider(book)
}

// Adopts a changed book if it can be settled.
fn Genie.consider(edit self, book: Book) -> List<Text> {
  settled = @ledger.settle(book) else return Haggle(@ledger, book).opening()
  before = replace(edit @ledger, settled)
  report.outcome(before, @ledger)
}

table apology(problem: Problem) -> Str {
  :unclear     => "I don't follow, and I never guess at a wish. Say \"help\" for the forms I know."
  :no_previous => "There is no previous wish in the ledger."
  :bad_number  => "No wish will ever have that number. The ledger starts at 1, and my arm gets tired."
  :more_wishes => "You have unlimited wishes already. People never read the lamp."
}
