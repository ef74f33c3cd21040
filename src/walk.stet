// Walks around a paradox: tries each verdict in turn, and follows it until it contradicts itself.
import ./book { Book }
import ./logic { Rule }
import ./phrases { name, verdict }
import ./reasons { reason }
import ./terms { Terms }

// Returns the argument a line at a time, indented under each supposition. `circle` has to be a
// paradox by itself.
pub fn walk(book: Book, circle: [Size]) -> List<Text> {
  walker = Walker { terms: Terms(book, circle), rules: terms.rules_among(book, circle) }

  var known = List<Bool?>.filled(book.wishes.size, false)
  for wish in circle { known[wish] = none }

  var lines = List<Text>()
  walker.argue(known, "", edit lines)
  lines
}

type Walker { terms: Terms, rules: List<Rule> }

// A verdict that a wish's rule forces. It's a clash if the wish already has the other one.
type Step { wish: Size, is_granted: Bool, is_clash: Bool }

fn Walker.argue(self, take known: List<Bool?>, indent: Str, edit lines: List<Text>) {
  while @next_step(known) is some(step) {
    opening = if step.is_clash {
      "But then"
    } else if indent.is_empty() {
      "We know"
    } else {
      "Then"
    }

    because = reason(@terms, step.wish, known)
    lines.push(
      "{indent}{opening} {name(step.wish)} must be {verdict(step.is_granted)}, because {because}."
    )
    if step.is_clash { return }
    known[step.wish] = step.is_granted
  }

  pivot = @pivot(known)
  for is_granted in [true, false] {
    lines.push(
      "{indent}{if is_granted { "Suppose I grant" } else { "So suppose I refuse" }} {name(pivot)}."
    )
    known[pivot] = is_granted
    @argue(copy known, "{indent}  ", edit lines)
  }
}

// A clash comes before any other step, so that the walk stops as soon as it can.
fn Walker.next_step(self, known: [Bool?]) -> Step? {
  var first: Step? = none
  for wish in @terms.active {
    is_granted = @rules[wish].answer(known) else continue
    if known[wish] == (not is_granted) { return Step { wish, is_granted, is_clash: true } }
    if known[wish] is none and first is none { first = Step { wish, is_granted, is_clash: false } }
  }

  first
}

// Picks the wish to make suppositions about: the newest of those that leave the fewest loose ends.
fn Walker.pivot(self, known: [Bool?]) -> Size {
  var best: Size? = none, most_clashes = -1
  for wish in reverse @terms.active {
    if known[wish] is not none { continue }
    clashes = [true, false].count(is_granted => @leads_to_clash(known, wish, is_granted))
    if clashes == 2 { return wish }
    if clashes > most_clashes {
      best = wish
      most_clashes = clashes
    }
  }

  best else panic("a paradox can't have every verdict decided without a clash")
}

fn Walker.leads_to_clash(self, given: [Bool?], wish: Size, is_granted: Bool) -> Bool {
  var known = copy given
  known[wish] = is_granted
  while @next_step(known) is some(step) {
    if step.is_clash { return true }
    known[step.wish] = step.is_granted
  }

  false
}
