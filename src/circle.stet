// Cuts a paradox down to the wishes that are needed to produce it.
import ./ledger { Book }
import ./meaning { has_fair_outcome, no_wishes_no_paradox }
import ./search
import ./terms { rules_among }
import ./wish { Wish }

// These wishes are a paradox by themselves, and aren't if any one of them is left out.
pub spec fn is_circle(book: Book, circle: [Size]) -> Bool {
  (every wish in circle { book.active.has(wish) })
    and not has_fair_outcome(book.wishes, circle)
    and every wish in circle { has_fair_outcome(book.wishes, without(circle, [wish])) }
}

// The wishes of a paradox that it couldn't do without: withdrawing any one of them would end it.
spec fn ways_out(wishes: [Wish], active: [Size]) -> List<Size> {
  active.filter(wish => has_fair_outcome(wishes, without(active, [wish])))
}

// `earlier` has the last verdicts that were consistent.
pub fn find(book: Book, earlier: [Bool]) -> List<Size> {
  proved require not has_fair_outcome(book.wishes, book.active)
  claim is_circle(book, result)

  // A wish that the others keep quiet is a circle too, but it's not the one that's in my way.
  claim if not has_fair_outcome(book.wishes, ways_out(book.wishes, book.active)) {
    every wish in result { has_fair_outcome(book.wishes, without(book.active, [wish])) }
  }

  claim result.size > 0 by { no_wishes_no_paradox(book.wishes) }

  // Refused wishes go first. One of them may be a liar that a granted wish keeps quiet, and it
  // would take the blame if that wish were left out before it.
  refused = book.active.filter(wish => earlier.get(wish) == false)
  var circle = thin_out(book.wishes, book.active, refused)
  circle = thin_out(book.wishes, circle, copy circle)

  // Leaving one wish out can make another needless, even one that was needed before.
  loop {
    invariant every wish in circle { book.active.has(wish) }

    spare =
      circle.first_where(wish => is_stuck(book.wishes, without(circle, [wish]))) else return circle
    circle = without(circle, [spare])
  }
}

// Leaves out as many of the candidates as it easily can: all at once, or else a half at a time.
fn thin_out(wishes: [Wish], circle: [Size], candidates: [Size]) -> List<Size> {
  proved require not has_fair_outcome(wishes, circle)
  claim every wish in result { circle.has(wish) }
  claim not has_fair_outcome(wishes, result)

  rest = without(circle, candidates)
  if is_stuck(wishes, rest) { return rest }
  if candidates.size <= 1 { return copy circle }

  half = candidates.size / 2
  thin_out(wishes, thin_out(wishes, circle, candidates[..half]), candidates[half..])
}

fn is_stuck(wishes: [Wish], active: [Size]) -> Bool {
  claim result == not has_fair_outcome(wishes, active)

  search.gentlest(rules_among(wishes, active), []) is none
}

fn without(circle: [Size], left_out: [Size]) -> List<Size> {
  claim result == circle.filter(wish => not left_out.has(wish))

  lookup = Set.of(left_out)
  circle.filter(wish => not lookup.has(wish))
}
