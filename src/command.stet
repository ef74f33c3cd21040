// Tells the things that can be said to the genie apart.
import ./book { Book }
import ./parse { Naming, Place, Problem, Reference }
import ./wish { Condition, Wish }
import ./words { Words }

pub type Command =
  | wish(Wish)
  | withdraw(List<Size>, Naming)  // With the vaguest way in which any of them was named.
  | restore(Size)
  | yes
  | no
  | never_mind
  | why(List<Size>)  // With no wishes, it asks about the paradox or else the latest wish.
  | outcomes(Condition)
  | choose(Size)  // The place of a letter in the alphabet, from 0.
  | choose_where(Condition)
  | ledger
  | world
  | help
  | quit
  | silence

// `book` is what "the previous wish" and the like refer to.
pub fn read_command(line: Str, book: Book) -> Command {
  var words = Words(line)
  if words.is_finished() { return :silence }

  words.drop_courtesies()
  if fixed_command(words.text().lower_ascii()) is some(command) { return command }

  if words.eat(["withdraw", "i withdraw", "i wish to withdraw", "no , withdraw"]) {
    references = read_references(words, book)
    return :withdraw(wishes_in(references), vaguest_naming(references))
  }

  if is_wish_to_restore(words) { words.eat(["i wish to"]) }
  if words.eat(["restore"]) {
    wish = parse.parse_numbered(edit words) else fail Problem.unclear
    return if words.is_finished() { :restore(wish) } else { fail Problem.unclear }
  }

  if words.eat(["why is", "why was", "why not", "why", "explain"]) {
    words.drop_last(["granted", "refused"])
    return :why(wishes_in(read_references(words, book)))
  }

  if words.eat(["outcomes"]) { return :outcomes(where_clause(words, book)) }

  if words.eat(["choose a world"]) { return :choose_where(where_clause(words, book)) }
  if words.eat(["choose"]) {
    [letter] = words.text().lower_ascii().bytes else fail Problem.unclear
    return if letter.is_letter() { :choose(letter - 'a') } else { fail Problem.unclear }
  }

  :wish(parse.parse(words, next_place(book)))
}

pub fn next_place(book: Book) -> Place {
  Place {
    own: book.wishes.size,
    next: book.wishes.size + 1,
    previous: book.active.last(),
    asked_for: book.things_of(book.active),
  }
}

table fixed_command(text: Str) -> Command? {
  "yes" or "y" or "ok" or "fine" or "deal" or "very well" or "withdraw it" => :yes
  "no" or "n" or "never" or "no deal"    => :no
  "never mind" or "nevermind"            => :never_mind
  "why" or "explain"                     => :why([])
  "outcomes"                             => :outcomes(:all_of([]))
  "ledger" or "list"                     => :ledger
  "world" or "look"                      => :world
  "help"                                 => :help
  "quit" or "exit" or "bye" or "goodbye" => :quit
  else                                   => none
}

// "I wish to restore 2" is about wish 2, but "I wish to restore 2 paintings" asks for a license.
fn is_wish_to_restore(take words: Words) -> Bool {
  words.eat(["i wish to restore"])
    and parse.eat_number(edit words) is not none
    and words.is_finished()
}

// Reads "where there is a dog".
fn where_clause(take words: Words, book: Book) -> Condition {
  words.eat_courtesies()
  if not words.eat(["where"]) { fail Problem.unclear }
  parse.parse_where(words, book.active.last())
}

// Reads "1, 2 and the last". No new wish is being made, so "this wish" is the one that was last
// made or restored.
fn read_references(take words: Words, book: Book) -> List<Reference> {
  if book.latest is none and parse.has_this(words) { fail Problem.no_previous }
  place = Place { own: book.latest, next: book.wishes.size, previous: book.active.last() }

  var references = List<Reference>()
  loop {
    references.push(parse.parse_reference(edit words, place) else fail Problem.unclear)
    if words.is_finished() { return references }
    if not words.eat([", and", ",", "and"]) { fail Problem.unclear }
  }
}

// They're in order, and each comes once.
fn wishes_in(references: [Reference]) -> List<Size> {
  var wishes = references.map(reference => reference.wish).sorted()
  wishes.dedup()
  wishes
}

// A place is in doubt throughout a haggle, and "this" only at times.
fn vaguest_naming(references: [Reference]) -> Naming {
  if references.any(each => each.naming is :by_place) { return :by_place }
  if references.any(each => each.naming is :as_this) { :as_this } else { :by_number }
}
