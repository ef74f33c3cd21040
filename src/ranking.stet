// Lists the first few consistent outcomes, of which there may be far too many to visit. Those that
// take back the fewest earlier grants come first. In a tie, the first is the one that grants the
// newest wish on which they differ.
part of search

pub type Count = Int where it >= 1

// Returns the first `count` outcomes that meet the condition, or all of them if there are no more.
pub fn ranked(rules: [Rule], earlier: [Bool], condition: Rule, count: Count) -> List<List<Bool>> {
  claim result.size <= count and result.all_distinct(each => each)
  claim every each in result { is_consistent(each, rules) and meets(each, condition) }
  claim every later in 0..result.size {
    every at in 0..later {
      disturbance(result[at], earlier) <= disturbance(result[later], earlier)
    }
  }

  // An outcome is only left off a full list, and then it's no gentler than any that's on it.
  claim every other: List<Bool> {
    if is_consistent(other, rules) and meets(other, condition) and not result.has(other) {
      result.size == count
        and every each in result { disturbance(each, earlier) <= disturbance(other, earlier) }
    }
  }

  ways = condition.ways()

  // The search is far quicker when it may only lose a little, and that's usually enough.
  var limit = 1
  loop {
    found = ways.flat_map(demands => ranked_with(rules, earlier, demands, count, limit))
    firsts = shortlist(all_wishes(rules), earlier, found, count, limit)

    spec cutoff = Cutoff { scope: range_list(0, rules.size), earlier, count, limit }
    prove every demands in ways {
      every each in ranked_with(rules, earlier, demands, count, limit) { found.has(each) }
    }

    prove every demands in ways {
      every other: List<Bool> {
        if is_consistent(other, rules) and meets_all(other, demands) {
          cutoff.covers(firsts, other)
        }
      }
    } by {
      covers_in_turn(cutoff, firsts, ranked_with(rules, earlier, demands, count, limit))
    }

    if firsts.size == count or limit > rules.size { return firsts }
    limit *= 2
  }
}

// Each demand joins the rules as one more wish, which has to be granted. So demands that have
// nothing to do with each other are in separate tangles.
fn ranked_with(
  rules: [Rule],
  earlier: [Bool],
  demands: [Rule],
  count: Count,
  limit: Int,
) -> List<List<Bool>> {
  spec cutoff = Cutoff { scope: range_list(0, rules.size), earlier, count, limit }
  claim result.all_distinct(each => each)
  claim every each in result { is_consistent(each, rules) and meets_all(each, demands) }
  claim every other: List<Bool> {
    if is_consistent(other, rules) and meets_all(other, demands) { cutoff.covers(result, other) }
  }

  extended = (rules + demands).map(rule => rule.among(rules.size))
  search = Search { rules: extended, hoped: List.filled(extended.size, true), earlier }
  known = List.filled_by(extended.size, wish => if wish < rules.size { none } else { some(true) })
  firsts = search.firsts(all_wishes(extended), known, count, limit)
  outcomes = firsts.map(grants => copy grants[..rules.size])

  spec scope = range_list(0, extended.size)
  spec wide = Cutoff { scope, earlier, count, limit }
  prove every grants: List<Bool> {
    if agrees(grants, known) {
      grants == padded(grants[..rules.size], demands.size)
        and wide.loss(grants) == cutoff.loss(grants[..rules.size])
        and search.allows(grants, scope, known)
          == (is_consistent(grants[..rules.size], rules)
            and meets_all(grants[..rules.size], demands))
    }
  } by {
    demands_are_wishes(search, rules, demands, known, grants)
    padding_loses_nothing(grants, earlier, rules.size)
  }

  prove every other: List<Bool> {
    if is_consistent(other, rules) and meets_all(other, demands) { cutoff.covers(outcomes, other) }
  } by {
    spec grants = padded(other, demands.size)
    prove agrees(grants, known) and grants[..rules.size] == other
    prove wide.covers(firsts, grants)
  }

  outcomes
}

// Lists the first outcomes that lose less than `limit`.
fn Search.firsts(self, scope: [Int], given: [Bool?], count: Count, limit: Int) -> List<List<Bool>> {
  proved require @is_whole(scope, given)
  claim @are_firsts(result, given, Cutoff { scope, earlier: @earlier, count, limit })

  known = @deduce(scope, given) else return []
  draft = @draft(scope, known)
  if @loss(scope, draft) >= limit { return [] }

  open = scope.filter(wish => known[wish] is none)
  newest = open.last() else return if @first_broken(scope, draft) is none { [draft] } else { [] }
  if @halve(scope, known) is some(is_inside) {
    return @firsts_of_halves(scope, known, is_inside, count, limit)
  }

  // Deciding the middle of a chain cuts it in two.
  middle = open[open.size / 2]
  wish = if @cuts(scope, known, middle) { middle } else { newest }
  var supposed = copy known
  supposed[wish] = true
  granting = @firsts(scope, supposed, count, limit)

  // Granting the newest wish wins every tie, so refusing it has to lose less to get on a full list.
  supposed[wish] = false
  to_beat = if granting.size == count {
    @loss(scope, granting[count - 1]) + if wish == newest { 0 } else { 1 }
  } else {
    limit
  }

  refusing = @firsts(scope, supposed, count, to_beat)
  spec (granted, refused) = (granting, refusing)
  firsts = shortlist(scope, @earlier, granting + refusing, count, limit)

  spec cutoff = Cutoff { scope, earlier: @earlier, count, limit }
  proof covers_in_turn(cutoff, firsts, granted)
  proof covers_in_turn(cutoff, firsts, refused)

  firsts
}

// Says whether either verdict on the wish would leave more than one tangle.
fn Search.cuts(self, scope: [Int], known: [Bool?], wish: Int) -> Bool {
  proved require @is_in_range(scope, known)

  [false, true].all(verdict => {
    var supposed = copy known
    supposed[wish] = verdict
    @deduce(scope, supposed) is some(next) and @halve(scope, next) is not none
  })
}

// Marks half of the tangles that still have a verdict to decide, if there's more than one.
fn Search.halve(self, scope: [Int], known: [Bool?]) -> List<Bool>? {
  claim if result is some(is_inside) { @is_divided(scope, known, is_inside) }

  labels = @tangle_labels(scope, known)
  var open = scope.filter(wish => known[wish] is none).map(wish => labels[wish]).sorted()
  open.dedup()
  if open.size < 2 { return none }

  middle = open[open.size / 2]
  is_inside = labels.map(label => label < middle)

  // This always holds. Testing it means that a wrong split could only cost time.
  is_separate = scope.all(
    wish => @rules[wish].waits_on(known).all(other => is_inside[other] == is_inside[wish])
  )
  if is_separate { is_inside } else { none }
}

// Neither half affects the other, so the first outcomes of the whole are made of the first of each.
fn Search.firsts_of_halves(
  self,
  scope: [Int],
  known: [Bool?],
  is_inside: [Bool],
  count: Count,
  limit: Int,
) -> List<List<Bool>> {
  proved require @is_whole(scope, known) and @is_divided(scope, known, is_inside)
  claim @are_firsts(result, known, Cutoff { scope, earlier: @earlier, count, limit })

  inside = scope.filter(wish => is_inside[wish])
  outside = scope.filter(wish => not is_inside[wish])

  // While one half is searched, the other is set aside, and taken to lose as little as it could.
  (inner, outer) = (set_aside(known, outside), set_aside(known, inside))
  spent = @loss(outside, @draft(outside, known))
  insides = @firsts(inside, inner, count, limit - spent)

  spec cutoff = Cutoff { scope, earlier: @earlier, count, limit }
  spec halves = Halves { scope, known, is_inside, inside, outside, inner, outer }
  prove @has_halves(halves)
  prove every other: List<Bool> {
    if @allows(other, scope, known) and cutoff.loss(other) < limit { insides.size > 0 }
  } by {
    comes_apart(self, halves, other)
    prove spent <= loss_among(outside, other, @earlier)
  }

  best = insides.first() else return []
  outsides = @firsts(outside, outer, count, limit - @loss(inside, best))

  wholes = pairings(insides, outsides, outside)
  firsts = shortlist(scope, @earlier, wholes, count, limit)

  prove every first in insides {
    every second in outsides { @allows(blend(first, second, outside), scope, known) }
  } by {
    goes_together(self, halves, first, second)
  }

  prove every each in wholes { @allows(each, scope, known) }
  prove every first in insides {
    every second in outsides { wholes.has(blend(first, second, outside)) }
  }

  prove every other: List<Bool> {
    if @allows(other, scope, known) { cutoff.covers(firsts, other) }
  } by {
    prove spent <= loss_among(outside, other, @earlier)
    covers_the_whole(self, halves, cutoff, spent, insides, outsides, firsts, other)
  }

  firsts
}

// Gives a verdict to each of the wishes that has none, so that the search leaves them alone.
fn set_aside(known: [Bool?], wishes: [Int]) -> List<Bool?> {
  claim is_set_aside(result, known, wishes)

  var decided = copy known
  for wish in wishes { decided[wish] = known[wish] else true }
  decided
}

// Joins each of the `firsts` with each of the `seconds`.
fn pairings(firsts: [List<Bool>], seconds: [List<Bool>], wishes: [Int]) -> List<List<Bool>> {
  claim every grants: List<Bool> {
    result.has(grants) == any first in firsts {
      any second in seconds { grants == blend(first, second, wishes) }
    }
  }

  firsts.flat_map(first => seconds.map(second => joined(first, second, wishes)))
}

// Has the verdicts of `second` on these wishes, and those of `first` on the rest.
fn joined(first: [Bool], second: [Bool], wishes: [Int]) -> List<Bool> {
  claim result == blend(first, second, wishes)

  var grants = copy first
  for wish in wishes { grants[wish] = second[wish] }
  grants
}

// Puts outcomes that only differ within `scope` in order, and keeps the first of them, each once.
fn shortlist(
  scope: [Int],
  earlier: [Bool],
  candidates: [List<Bool>],
  count: Count,
  limit: Int,
) -> List<List<Bool>> {
  spec cutoff = Cutoff { scope, earlier, count, limit }
  claim cutoff.fits(result) and every each in result { candidates.has(each) }
  claim every each in candidates { cutoff.covers(result, each) }

  newest_first = scope.reversed()
  var outcomes = candidates.filter(grants => loss(scope, grants, earlier) < limit)
  outcomes.sort_by(grants => newest_first.map(wish => not grants[wish]))
  outcomes.sort_by_int(grants => loss(scope, grants, earlier))  // Ties keep their order.

  prove every later in 0..outcomes.size {
    every at in 0..later { cutoff.loss(outcomes[at]) <= cutoff.loss(outcomes[later]) }
  }

  var firsts = List<List<Bool>>()
  for done, grants in outcomes {
    invariant cutoff.fits(firsts) and every each in firsts { outcomes[..done].has(each) }
    invariant every each in firsts {
      every at in done..outcomes.size { cutoff.loss(each) <= cutoff.loss(outcomes[at]) }
    }

    invariant every each in outcomes[..done] { cutoff.covers(firsts, each) }

    if firsts.size < count { firsts.push_unique(grants) }
  }

  firsts
}
