// Cuts a paradox down to the wishes that are needed to produce it.
import graph
import ./book { Book }
import ./meaning { has_fair_outcome, no_wishes_no_paradox }
import ./search
import ./terms { rules_among }

// These wishes are a paradox by themselves, and aren't if any one of them is left out.
pub spec fn is_circle(book: Book, circle: [Size]) -> Bool {
  (every wish in circle { book.active.has(wish) })
    and not has_fair_outcome(book.wishes, circle)
    and every wish in circle { has_fair_outcome(book.wishes, without(circle, [wish])) }
}

// `earlier` has the last verdicts that were consistent.
pub fn find(book: Book, earlier: [Bool]) -> List<Size> {
  proved require not has_fair_outcome(book.wishes, book.active)
  claim is_circle(book, result)

  // A wish that the others keep quiet is a circle too, but it's not the one that's in my way.
  claim if not has_fair_outcome(book.wishes, ways_out(book, book.active)) {
    every wish in result { has_fair_outcome(book.wishes, without(book.active, [wish])) }
  }

  claim result.size > 0 by { no_wishes_no_paradox(book.wishes) }

  // The first circle that's found is nearly always right, and that's cheap to see.
  circle = cut_down(book, book.active, earlier)
  if circle.all(wish => not is_stuck(book, without(book.active, [wish]))) { return circle }
  cut_down(book, suspects(book, book.active), earlier)
}

// Narrows a paradox to where the trouble is, without setting loose a wish that's kept quiet.
fn suspects(book: Book, active: [Size]) -> List<Size> {
  proved require not has_fair_outcome(book.wishes, active)
  claim every wish in result { active.has(wish) }
  claim not has_fair_outcome(book.wishes, result)
  claim if not has_fair_outcome(book.wishes, ways_out(book, active)) {
    result == ways_out(book, active)
  }

  needed = ways_out(book, active)
  if is_stuck(book, needed) { return needed }

  // There's more than one paradox, or more than one wish could play the same part in it.
  group = unrelated_groups(book, active).last_where(each => is_stuck(book, each))
    else panic("unrelated groups that are each consistent are consistent together")
  if group.size < active.size { suspects(book, group) } else { group }
}

// The wishes that a paradox couldn't do without: withdrawing any one of them would end it.
fn ways_out(book: Book, active: [Size]) -> List<Size> {
  claim result == active.filter(wish => has_fair_outcome(book.wishes, without(active, [wish])))

  active.filter(wish => not is_stuck(book, without(active, [wish])))
}

// Divides the wishes so that no verdict in one group depends on a wish in another.
fn unrelated_groups(book: Book, active: [Size]) -> List<List<Size>> {
  claim every group in result {
    every wish in group { active.has(wish) }
  }

  var known = List<Bool?>.filled(book.wishes.size, false), links = graph.UnionFind.new()
  for wish in active { known[wish] = none }
  for wish, rule in rules_among(book, active) {
    for other in rule.waits_on(known) { _ = links.union(wish, other) }
  }

  labels = links.labels(book.wishes.size)
  Set.of(active.map(wish => labels[wish]))
    .map(label => active.filter(wish => labels[wish] == label))
}

// Leaves wishes out until each one that remains is needed.
fn cut_down(book: Book, active: [Size], earlier: [Bool]) -> List<Size> {
  proved require not has_fair_outcome(book.wishes, active)
  claim every wish in result {
    active.has(wish) and has_fair_outcome(book.wishes, without(result, [wish]))
  }

  claim not has_fair_outcome(book.wishes, result)

  // Refused wishes go first. One of them may be a liar that a granted wish keeps quiet, and it
  // would take the blame if that wish were left out before it.
  refused = active.filter(wish => earlier.get(wish) == false)
  var circle = thin_out(book, active, refused)
  circle = thin_out(book, circle, copy circle)

  // Leaving one wish out can make another needless, even one that was needed before.
  loop {
    invariant every wish in circle { active.has(wish) }

    spare = circle.first_where(wish => is_stuck(book, without(circle, [wish]))) else return circle
    circle = without(circle, [spare])
  }
}

// Leaves out as many of the candidates as it easily can: all at once, or else a half at a time.
fn thin_out(book: Book, circle: [Size], candidates: [Size]) -> List<Size> {
  proved require not has_fair_outcome(book.wishes, circle)
  claim every wish in result { circle.has(wish) }
  claim not has_fair_outcome(book.wishes, result)

  rest = without(circle, candidates)
  if is_stuck(book, rest) { return rest }
  if candidates.size <= 1 { return copy circle }

  half = candidates.size / 2
  thin_out(book, thin_out(book, circle, candidates[..half]), candidates[half..])
}

fn is_stuck(book: Book, active: [Size]) -> Bool {
  claim result == not has_fair_outcome(book.wishes, active)

  search.gentlest(rules_among(book, active), []) is none
}

fn without(circle: [Size], left_out: [Size]) -> List<Size> {
  claim result == circle.filter(wish => not left_out.has(wish))

  lookup = Set.of(left_out)
  circle.filter(wish => not lookup.has(wish))
}
