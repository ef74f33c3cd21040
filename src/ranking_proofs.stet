// The terms and lemmas behind the claims in ranking.stet.
part of search

// A list is cut off after `count` outcomes, and at the first whose loss in `scope` reaches `limit`.
spec data Cutoff { scope: [Int], earlier: [Bool], count: Int, limit: Int }

spec fn Cutoff.loss(self, grants: [Bool]) -> Int { loss_among(@scope, grants, @earlier) }

// The list has each outcome once, in order of loss, and doesn't run past the cutoff.
spec fn Cutoff.fits(self, list: [List<Bool>]) -> Bool {
  list.size <= @count
    and list.all_distinct(each => each)
    and (every each in list { @loss(each) < @limit })
    and every later in 0..list.size {
      every at in 0..later { @loss(list[at]) <= @loss(list[later]) }
    }
}

// The outcome is on the list, or past the cutoff.
spec fn Cutoff.covers(self, list: [List<Bool>], grants: List<Bool>) -> Bool {
  list.has(grants)
    or @loss(grants) >= @limit
    or (list.size == @count and every each in list { @loss(each) <= @loss(grants) })
}

spec fn Search.are_firsts(self, list: [List<Bool>], known: [Bool?], cutoff: Cutoff) -> Bool {
  cutoff.fits(list)
    and (every each in list { @allows(each, cutoff.scope, known) })
    and every other: List<Bool> {
      if @allows(other, cutoff.scope, known) { cutoff.covers(list, other) }
    }
}

// Each wish that's undecided is in `scope`.
spec fn Search.is_whole(self, scope: [Int], known: [Bool?]) -> Bool {
  @is_in_range(scope, known)
    and every wish in 0..known.size { known[wish] is not none or scope.has(wish) }
}

// Whether a wish in `scope` obeys its rule depends only on the verdicts on its own side.
spec fn Search.is_divided(self, scope: [Int], known: [Bool?], is_inside: [Bool]) -> Bool {
  is_inside.size == known.size and every wish in scope {
    every one: List<Bool> {
      every other: List<Bool> {
        if agrees(one, known)
            and agrees(other, known)
            and is_alike(one, other, is_inside, is_inside.get(wish) == true) {
          obeys(one, @rules, wish) == obeys(other, @rules, wish)
        }
      }
    }
  }
}

spec fn is_alike(one: [Bool], other: [Bool], is_inside: [Bool], side: Bool) -> Bool {
  every wish in 0..is_inside.size { is_inside[wish] != side or one.get(wish) == other.get(wish) }
}

spec fn is_set_aside(decided: [Bool?], known: [Bool?], wishes: [Int]) -> Bool {
  decided.size == known.size and every wish in 0..known.size {
    decided[wish] == if wishes.has(wish) { some(known[wish] else true) } else { known[wish] }
  }
}

spec fn blend(first: [Bool], second: [Bool], wishes: [Int]) -> List<Bool> {
  range_list(0, first.size)
    .map(wish => if wishes.has(wish) { second.get(wish) == true } else { first[wish] })
}

// A list that covers the whole of another also covers whatever that one does.
proof fn covers_in_turn(cutoff: Cutoff, list: [List<Bool>], other: [List<Bool>]) {
  require list.size <= cutoff.count and other.all_distinct(each => each)
  require every each in other { cutoff.covers(list, each) }
  claim every grants: List<Bool> {
    if cutoff.covers(other, grants) { cutoff.covers(list, grants) }
  }

  if every each in other { list.has(each) } { pigeonhole(other, each => each, list) }
}

spec fn padded(grants: [Bool], extra: Int) -> List<Bool> {
  range_list(0, grants.size + extra).map(wish => grants.get(wish) != false)
}

// The added wishes can all be granted exactly when the demands are met.
proof fn demands_are_wishes(
  search: Search,
  rules: [Rule],
  demands: [Rule],
  known: [Bool?],
  grants: [Bool],
) {
  require search.rules.size == known.size == rules.size + demands.size and agrees(grants, known)
  require every wish in rules.size..known.size { known[wish] == true }
  require every wish in 0..known.size {
    meets(grants, search.rules[wish]) == meets(grants[..rules.size], (rules + demands)[wish])
  }

  claim grants == padded(grants[..rules.size], demands.size)
  claim search.allows(grants, range_list(0, known.size), known)
    == (is_consistent(grants[..rules.size], rules) and meets_all(grants[..rules.size], demands))

  prove every at in 0..demands.size {
    obeys(grants, search.rules, rules.size + at) == meets(grants[..rules.size], demands[at])
  }
}

proof fn padding_loses_nothing(grants: [Bool], earlier: [Bool], size: Int) {
  require 0 <= size <= grants.size and every wish in size..grants.size { grants[wish] }
  claim disturbance(grants, earlier) == disturbance(grants[..size], earlier)

  prove loss_among(range_list(size, grants.size), grants, earlier) == 0
}

// A scope that's divided in two. `inner` is what's known while the inside is searched, and `outer`
// while the outside is.
spec data Halves {
  scope: [Int],
  known: [Bool?],
  is_inside: [Bool],
  inside: [Int],
  outside: [Int],
  inner: [Bool?],
  outer: [Bool?],
}

spec fn Search.has_halves(self, halves: Halves) -> Bool {
  @is_whole(halves.scope, halves.known)
    and @is_divided(halves.scope, halves.known, halves.is_inside)
    and halves.inside == halves.scope.filter(wish => halves.is_inside.get(wish) == true)
    and halves.outside == halves.scope.filter(wish => halves.is_inside.get(wish) == false)
    and is_set_aside(halves.inner, halves.known, halves.outside)
    and is_set_aside(halves.outer, halves.known, halves.inside)
    and every grants: List<Bool> {
      loss_among(halves.scope, grants, @earlier)
        == loss_among(halves.inside, grants, @earlier)
          + loss_among(halves.outside, grants, @earlier)
    }
}

// What's left of an outcome when some wishes are set aside, as they are in `decided`.
spec fn part_of(grants: [Bool], decided: [Bool?]) -> List<Bool> {
  range_list(0, grants.size)
    .map(wish => if decided.get(wish) is some(some(verdict)) { verdict } else { grants[wish] })
}

// An outcome of the whole is made of an outcome of each half.
proof fn comes_apart(search: Search, halves: Halves, grants: List<Bool>) {
  require search.has_halves(halves) and search.allows(grants, halves.scope, halves.known)

  spec first = part_of(grants, halves.inner)
  spec second = part_of(grants, halves.outer)
  claim search.allows(first, halves.inside, halves.inner)
  claim search.allows(second, halves.outside, halves.outer)
  claim blend(first, second, halves.outside) == grants
  claim loss_among(halves.inside, first, search.earlier)
    == loss_among(halves.inside, grants, search.earlier)
  claim loss_among(halves.outside, second, search.earlier)
    == loss_among(halves.outside, grants, search.earlier)

  prove agrees(first, halves.known) and is_alike(first, grants, halves.is_inside, true)
  prove agrees(second, halves.known) and is_alike(second, grants, halves.is_inside, false)
  prove every wish in halves.inside { halves.scope.has(wish) and obeys(first, search.rules, wish) }
  prove every wish in halves.outside {
    halves.scope.has(wish) and obeys(second, search.rules, wish)
  }
}

// Any outcome of one half goes with any outcome of the other, and their losses add up.
proof fn goes_together(search: Search, halves: Halves, first: List<Bool>, second: List<Bool>) {
  require search.has_halves(halves)
  require search.allows(first, halves.inside, halves.inner)
    and search.allows(second, halves.outside, halves.outer)

  spec whole = blend(first, second, halves.outside)
  claim search.allows(whole, halves.scope, halves.known)
  claim part_of(whole, halves.inner) == first and part_of(whole, halves.outer) == second
  claim loss_among(halves.scope, whole, search.earlier)
    == loss_among(halves.inside, first, search.earlier)
      + loss_among(halves.outside, second, search.earlier)

  prove agrees(first, halves.known) and agrees(second, halves.known) and agrees(whole, halves.known)
  prove is_alike(whole, first, halves.is_inside, true)
    and is_alike(whole, second, halves.is_inside, false)
  prove every wish in halves.inside { obeys(whole, search.rules, wish) }
  prove every wish in halves.outside { obeys(whole, search.rules, wish) }
  prove loss_among(halves.inside, whole, search.earlier)
    == loss_among(halves.inside, first, search.earlier)
  prove loss_among(halves.outside, whole, search.earlier)
    == loss_among(halves.outside, second, search.earlier)
}

// If one half of an outcome was cut off a full list, then each outcome on that list makes a whole
// that's no worse, when it's put with the best of the other half.
proof fn covers_the_whole(
  search: Search,
  halves: Halves,
  cutoff: Cutoff,
  spent: Int,
  insides: [List<Bool>],
  outsides: [List<Bool>],
  firsts: [List<Bool>],
  grants: List<Bool>,
) {
  require search.has_halves(halves)
    and cutoff.scope == halves.scope
    and cutoff.earlier == search.earlier
  require search.allows(grants, halves.scope, halves.known)
    and spent <= loss_among(halves.outside, grants, search.earlier)
  require insides.size > 0 and firsts.size <= cutoff.count

  spec inner = Cutoff { ..cutoff, scope: halves.inside, limit: cutoff.limit - spent }
  spec outer = Cutoff {
    ..cutoff,
    scope: halves.outside,
    limit: cutoff.limit - inner.loss(insides[0]),
  }

  require search.are_firsts(insides, halves.inner, inner)
    and search.are_firsts(outsides, halves.outer, outer)
  require every first in insides {
    every second in outsides { cutoff.covers(firsts, blend(first, second, halves.outside)) }
  }

  claim cutoff.covers(firsts, grants)

  if cutoff.loss(grants) >= cutoff.limit { return }
  comes_apart(search, halves, grants)
  spec first = part_of(grants, halves.inner)
  spec second = part_of(grants, halves.outer)
  prove cutoff.loss(grants) == inner.loss(first) + outer.loss(second)
  prove inner.covers(insides, first) and inner.loss(insides[0]) <= inner.loss(first)
  prove outer.covers(outsides, second)
    and outsides.size > 0
    and outer.loss(outsides[0]) <= outer.loss(second)
  if not insides.has(first) {
    spec row = insides.map(each => blend(each, outsides[0], halves.outside))
    prove every at in 0..row.size {
      part_of(row[at], halves.inner) == insides[at] and cutoff.loss(row[at]) <= cutoff.loss(grants)
    } by {
      goes_together(search, halves, insides[at], outsides[0])
    }

    covers_in_turn(cutoff, firsts, row)
  } else if not outsides.has(second) {
    spec row = outsides.map(each => blend(insides[0], each, halves.outside))
    prove every at in 0..row.size {
      part_of(row[at], halves.outer) == outsides[at] and cutoff.loss(row[at]) <= cutoff.loss(grants)
    } by {
      goes_together(search, halves, insides[0], outsides[at])
    }

    covers_in_turn(cutoff, firsts, row)
  }
}
