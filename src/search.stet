// Finds a consistent set of grants. That's as hard as satisfiability, so the search starts from
// the outcome that it would like, and only guesses where that breaks a rule.
part ranking, ranking_proofs

import graph
import ./logic { Rule, agrees, is_consistent, is_paradox, meets, meets_all, narrows, obeys }

// How many of the earlier grants an outcome takes back.
pub spec fn disturbance(grants: [Bool], earlier: [Bool]) -> Int {
  loss_among(range_list(0, grants.size), grants, earlier)
}

spec fn loss_among(scope: [Int], grants: [Bool], earlier: [Bool]) -> Int {
  scope.count(wish => earlier.get(wish) == true and grants.get(wish) == false)
}

// Returns a consistent outcome that takes back the fewest of the `earlier` grants, or none if the
// rules are a paradox. A new wish is one that's beyond the end of `earlier`. Ties go to the
// `favored` verdicts, and most of all to the first.
pub fn gentlest(rules: [Rule], earlier: [Bool], favored: [(Int, Bool)] = []) -> List<Bool>? {
  require every each in favored { 0 <= each.0 < rules.size }
  claim (result is none) == is_paradox(rules)
  claim if result is some(grants) { is_consistent(grants, rules) }
  claim every other: List<Bool> {
    if result is some(grants) and is_consistent(other, rules) {
      disturbance(grants, earlier) <= disturbance(other, earlier)
    }
  }

  claim every other: List<Bool> {
    if result is some(grants)
        and is_consistent(other, rules)
        and is_preferred(other, grants, favored) {
      disturbance(grants, earlier) < disturbance(other, earlier)
    }
  }

  if rules.is_empty() { return [] }

  hoped = List.filled_by(rules.size, wish => earlier.get(wish) else true)
  search = Search { rules, hoped, earlier }
  known = List<Bool?>.filled(rules.size, none)

  // With nothing else to favor, this grants a new wish unless that costs something.
  newest = rules.size - 1
  hunches = if favored.is_empty() { [(newest, hoped[newest])].list() } else { favored.list() }
  search.guess(all_wishes(rules), known, rules.size + 1, hunches)
}

// Of the two outcomes, only `other` has the first of the favored verdicts.
pub spec fn is_preferred(other: [Bool], grants: [Bool], favored: [(Int, Bool)]) -> Bool {
  favored.first() is some((wish, verdict))
    and other.get(wish) == verdict
    and grants.get(wish) != verdict
}

pub spec fn could_differ(grants: [Bool], rules: [Rule], wish: Int) -> Bool {
  any other: List<Bool> {
    is_consistent(other, rules) and other.get(wish) != grants.get(wish)
  }
}

// Returns a consistent outcome that has the opposite verdict on `wish`, if there is one.
pub fn alternative(rules: [Rule], grants: [Bool], wish: Size) -> List<Bool>? {
  require grants.size == rules.size and wish < rules.size
  claim (result is not none) == could_differ(grants, rules, wish)
  claim if result is some(other) { is_consistent(other, rules) and other[wish] != grants[wish] }

  var known = List<Bool?>.filled(rules.size, none)
  known[wish] = not grants[wish]
  Search { rules, hoped: grants, earlier: [] }.best(all_wishes(rules), known, 1)
}

// Says of each wish whether some consistent outcome gives it the opposite verdict.
pub fn either_way(rules: [Rule], grants: [Bool]) -> List<Bool> {
  proved require is_consistent(grants, rules)
  claim result.size == rules.size
  claim every wish in 0..rules.size { result[wish] == could_differ(grants, rules, wish) }

  search = Search { rules, hoped: grants, earlier: [] }
  forced = search.deduce(all_wishes(rules), List<Bool?>.filled(rules.size, none))
    else panic("the grants are consistent")

  var is_open = List.filled(rules.size, false)
  for wish in 0..rules.size {
    invariant is_open.size == rules.size
    invariant every each in 0..rules.size {
      if is_open[each] { could_differ(grants, rules, each) }
    }

    invariant every each in 0..wish { is_open[each] or not could_differ(grants, rules, each) }

    if forced[wish] is not none or is_open[wish] { continue }
    other = alternative(rules, grants, wish) else continue
    is_open = List.filled_by(rules.size, each => is_open[each] or other[each] != grants[each])
  }

  is_open
}

fn all_wishes(rules: [Rule]) -> List<Int> {
  claim result == range_list(0, rules.size)

  List.filled_by(rules.size, wish => wish)
}

// `hoped` is the outcome to try first, and `earlier` has the grants that it costs to take back.
type Search { rules: [Rule], hoped: [Bool], earlier: [Bool] }
  claim @hoped.size == @rules.size
  claim every wish in 0..@hoped.size { @hoped[wish] or @earlier.get(wish) != true }

// A call of the search answers for the wishes in `scope`: it obeys their rules and counts their
// losses, and ignores the rest.
spec fn Search.is_in_range(self, scope: [Int], known: [Bool?]) -> Bool {
  known.size == @rules.size and every wish in scope { 0 <= wish < @rules.size }
}

spec fn Search.allows(self, grants: [Bool], scope: [Int], known: [Bool?]) -> Bool {
  agrees(grants, known) and every wish in scope { obeys(grants, @rules, wish) }
}

// `found` is an allowed outcome with the least loss, or none if they all lose `limit` or more.
spec fn Search.is_best(self, found: List<Bool>?, scope: [Int], known: [Bool?], limit: Int) -> Bool {
  least = if found is some(grants) { loss_among(scope, grants, @earlier) } else { limit }
  (if found is some(grants) { @allows(grants, scope, known) and least < limit })
    and every other: List<Bool> {
      if @allows(other, scope, known) { least <= loss_among(scope, other, @earlier) }
    }
}

fn Search.loss(self, scope: [Int], grants: [Bool]) -> Int {
  claim result == loss_among(scope, grants, @earlier)

  loss(scope, grants, @earlier)
}

fn loss(scope: [Int], grants: [Bool], earlier: [Bool]) -> Int {
  claim result == loss_among(scope, grants, earlier)

  scope.count(wish => earlier.get(wish) == true and grants.get(wish) == false)
}

fn Search.best(self, scope: [Int], given: [Bool?], limit: Int) -> List<Bool>? {
  proved require @is_in_range(scope, given)
  claim @is_best(result, scope, given, limit)

  known = try @deduce(scope, given)
  draft = @draft(scope, known)
  if @loss(scope, draft) >= limit { return none }

  broken = @first_broken(scope, draft) else return draft

  // Separate tangles are solved separately, so that their costs add up and don't multiply.
  tangle = @tangle_around(broken, scope, known)
  inside = scope.filter(wish => tangle[wish])
  outside = scope.filter(wish => not tangle[wish])
  if not outside.is_empty() {
    prove every grants: List<Bool> { @splits(grants, scope, inside, outside, known) }

    first = try @best(inside, known, limit - @loss(outside, draft))
    second = try @best(outside, known, limit - @loss(inside, first))
    joined =
      List.filled_by(known.size, wish => if tangle[wish] { first[wish] } else { second[wish] })

    // This holds whenever the parts really are separate. Testing it means that a wrong split
    // could only cost time.
    least = @loss(inside, first) + @loss(outside, second)
    if @first_broken(scope, joined) is none and @loss(scope, joined) == least { return joined }
  }

  wish = @busiest(inside, known)
  @guess(scope, known, limit, [(wish, @rules[wish].is_met(draft))])
}

spec fn Search.splits(
  self,
  grants: [Bool],
  scope: [Int],
  inside: [Int],
  outside: [Int],
  known: [Bool?],
) -> Bool {
  loss_among(scope, grants, @earlier)
      == loss_among(inside, grants, @earlier) + loss_among(outside, grants, @earlier)
    and if @allows(grants, scope, known) {
      @allows(grants, inside, known) and @allows(grants, outside, known)
    }
}

// Marks the wishes that are linked to `start` through verdicts that aren't decided yet.
fn Search.tangle_around(self, start: Int, scope: [Int], known: [Bool?]) -> List<Bool> {
  claim result.size == known.size

  labels = @tangle_labels(scope, known)
  List.filled_by(known.size, wish => labels[wish] == labels[start])
}

// Gives each wish a label, which is the same for those that are linked.
fn Search.tangle_labels(self, scope: [Int], known: [Bool?]) -> List<Size> {
  claim result.size == known.size

  var tangles = graph.UnionFind.new()
  for wish in scope {
    for other in @rules[wish].waits_on(known) { _ = tangles.union(wish, other) }
  }

  tangles.labels(known.size)
}

// Tries both verdicts on each wish in `hunches`. The one that's given goes first, and the other has
// to do better.
fn Search.guess(
  self,
  scope: [Int],
  known: [Bool?],
  limit: Int,
  hunches: [(Int, Bool)],
) -> List<Bool>? {
  proved require @is_in_range(scope, known) and every each in hunches { 0 <= each.0 < known.size }
  claim @is_best(result, scope, known, limit)
  claim every other: List<Bool> {
    if result is some(grants)
        and @allows(other, scope, known)
        and is_preferred(other, grants, hunches) {
      loss_among(scope, grants, @earlier) < loss_among(scope, other, @earlier)
    }
  }

  (wish, first) = hunches.first() else return @best(scope, known, limit)
  if known[wish] is not none { return @guess(scope, known, limit, hunches[1..]) }

  var supposed = copy known
  supposed[wish] = first
  found = @guess(scope, supposed, limit, hunches[1..])

  supposed[wish] = not first
  to_beat = if found is some(grants) { @loss(scope, grants) } else { limit }
  @guess(scope, supposed, to_beat, hunches[1..]) else found
}

spec fn Search.follows(self, known: [Bool?], given: [Bool?], scope: [Int]) -> Bool {
  narrows(known, given) and every grants: List<Bool> {
    if @allows(grants, scope, given) { agrees(grants, known) }
  }
}

// Adds every verdict that follows without a guess. Returns none if one contradicts what's known.
fn Search.deduce(self, scope: [Int], given: [Bool?]) -> List<Bool?>? {
  proved require @is_in_range(scope, given)
  claim if result is some(known) {
    @follows(known, given, scope)
  } else {
    every grants: List<Bool> { not @allows(grants, scope, given) }
  }

  var known = copy given, open = copy scope
  loop {
    invariant @follows(known, given, scope) and every wish in open { scope.has(wish) }

    // Each pass runs the opposite way to the last, so a long chain is quick in either direction.
    var still_open = List<Int>(), has_added = false
    for wish in reverse open {
      if @rules[wish].answer(known) is some(verdict) {
        if known[wish] == (not verdict) { return none }
        known[wish] = verdict
      } else {
        still_open.push(wish)
        if known[wish] is some(wanted) and @rules[wish].insist(wanted, edit known) {
          has_added = true
        }
      }
    }

    if still_open.size == open.size and not has_added { return known }
    open = still_open
  }
}

// Fills in the undecided wishes as we hoped. That may break rules, but nothing else loses less.
fn Search.draft(self, scope: [Int], known: [Bool?]) -> List<Bool> {
  proved require known.size == @rules.size
  claim agrees(result, known)
  claim every other: List<Bool> {
    if agrees(other, known) {
      loss_among(scope, result, @earlier) <= loss_among(scope, other, @earlier)
    }
  }

  List.filled_by(known.size, wish => known[wish] else @hoped[wish])
}

fn Search.first_broken(self, scope: [Int], grants: [Bool]) -> Int? {
  claim (result is none) == every wish in scope { obeys(grants, @rules, wish) }

  for wish in scope {
    if @rules[wish].is_met(grants) != grants[wish] { return wish }
  }

  none
}

// Picks the undecided wish that the most rules are waiting on, since deciding it deduces the most.
fn Search.busiest(self, scope: [Int], known: [Bool?]) -> Int {
  claim 0 <= result < known.size and known[result] is none

  var weights = List.filled(known.size, 0)
  for wish in scope {
    // A decided wish's rule is the nearest to breaking, so it counts for more.
    weight = if known[wish] is none { 1 } else { 4 }
    for other in @rules[wish].waits_on(known) { weights[other] += weight }
  }

  scope.filter(wish => known[wish] is none).max_by(wish => weights[wish])
    else panic("a rule that waits on nothing was already deduced")
}
