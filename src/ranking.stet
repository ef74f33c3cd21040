// Lists the first few consistent outcomes, of which there may be far too many to visit. Those that
// take back the fewest earlier grants come first. In a tie, the first is the one that grants the
// newest wish on which they differ.
part of search

// Returns the first `count` outcomes that meet the condition, or all of them if there are no more.
pub fn ranked(rules: [Rule], earlier: [Bool], condition: Rule, count: Count) -> List<List<Bool>> {
  // The search is far quicker when it may only lose a little, and that's usually enough.
  var limit = 1
  loop {
    found = condition.ways().flat_map(demands => ranked_with(rules, earlier, demands, count, limit))
    firsts = shortlist(all_wishes(rules), earlier, found, count, limit)
    if firsts.size == count or limit > rules.size { return firsts }
    limit *= 2
  }
}

// Each demand joins the rules as one more wish, which has to be granted. So demands that have
// nothing to do with each other are in separate tangles.
fn ranked_with(
  rules: [Rule],
  earlier: [Bool],
  demands: [Rule],
  count: Count,
  limit: Int,
) -> List<List<Bool>> {
  extended = (rules + demands).map(rule => rule.among(rules.size))
  search = Search { rules: extended, hoped: List.filled(extended.size, true), earlier }
  known = List.filled_by(extended.size, wish => if wish < rules.size { none } else { some(true) })
  search.firsts(all_wishes(extended), known, count, limit).map(grants => copy grants[..rules.size])
}

pub type Count = Int where it >= 1

// Lists the first outcomes that lose less than `limit`. Each undecided wish has to be in `scope`.
fn Search.firsts(self, scope: [Int], given: [Bool?], count: Count, limit: Int) -> List<List<Bool>> {
  known = @deduce(scope, given) else return []
  draft = @draft(scope, known)
  if @loss(scope, draft) >= limit { return [] }

  open = scope.filter(wish => known[wish] is none)
  newest = open.last() else return if @first_broken(scope, draft) is none { [draft] } else { [] }
  if @halve(scope, known) is some(is_inside) {
    return @firsts_of_halves(scope, known, is_inside, count, limit)
  }

  // Deciding the middle of a chain cuts it in two.
  middle = open[open.size / 2]
  wish = if @cuts(scope, known, middle) { middle } else { newest }
  var supposed = copy known
  supposed[wish] = true
  granting = @firsts(scope, supposed, count, limit)

  // Granting the newest wish wins every tie, so refusing it has to lose less to get on a full list.
  supposed[wish] = false
  to_beat = if granting.size == count {
    @loss(scope, granting[count - 1]) + if wish == newest { 0 } else { 1 }
  } else {
    limit
  }

  shortlist(scope, @earlier, granting + @firsts(scope, supposed, count, to_beat), count, limit)
}

// Says whether either verdict on the wish would leave more than one tangle.
fn Search.cuts(self, scope: [Int], known: [Bool?], wish: Int) -> Bool {
  [false, true].all(verdict => {
    var supposed = copy known
    supposed[wish] = verdict
    @deduce(scope, supposed) is some(next) and @halve(scope, next) is not none
  })
}

// Marks half of the tangles that still have a verdict to decide, if there's more than one.
fn Search.halve(self, scope: [Int], known: [Bool?]) -> List<Bool>? {
  labels = @tangle_labels(scope, known)
  var open = scope.filter(wish => known[wish] is none).map(wish => labels[wish]).sorted()
  open.dedup()
  if open.size < 2 { return none }

  middle = open[open.size / 2]
  is_inside = labels.map(label => label < middle)

  // This always holds. Testing it means that a wrong split could only cost time.
  is_separate = scope.all(
    wish => @rules[wish].waits_on(known).all(other => is_inside[other] == is_inside[wish])
  )
  if is_separate { is_inside } else { none }
}

// Neither half affects the other, so the first outcomes of the whole are made of the first of each.
fn Search.firsts_of_halves(
  self,
  scope: [Int],
  known: [Bool?],
  is_inside: [Bool],
  count: Count,
  limit: Int,
) -> List<List<Bool>> {
  inside = scope.filter(wish => is_inside[wish])
  outside = scope.filter(wish => not is_inside[wish])

  spent = @loss(outside, @draft(outside, known))
  insides = @firsts(inside, set_aside(known, outside), count, limit - spent)
  best = insides.first() else return []
  outsides = @firsts(outside, set_aside(known, inside), count, limit - @loss(inside, best))

  wholes = insides.flat_map(first => outsides.map(second => joined(first, second, outside)))
  shortlist(scope, @earlier, wholes, count, limit)
}

// Gives a verdict to each of the wishes that has none, so that the search leaves them alone.
fn set_aside(known: [Bool?], wishes: [Int]) -> List<Bool?> {
  var decided = copy known
  for wish in wishes { decided[wish] = known[wish] else true }
  decided
}

// Has the verdicts of `second` on these wishes, and those of `first` on the rest.
fn joined(first: [Bool], second: [Bool], wishes: [Int]) -> List<Bool> {
  var grants = copy first
  for wish in wishes { grants[wish] = second[wish] }
  grants
}

// Puts outcomes that only differ within `scope` in order, and keeps the first of them, each once.
fn shortlist(
  scope: [Int],
  earlier: [Bool],
  take outcomes: List<List<Bool>>,
  count: Count,
  limit: Int,
) -> List<List<Bool>> {
  newest_first = scope.reversed()
  outcomes.retain(grants => loss(scope, grants, earlier) < limit)
  outcomes.sort_by(
    grants => (loss(scope, grants, earlier), newest_first.map(wish => not grants[wish]))
  )

  var firsts = List<List<Bool>>()
  for grants in outcomes {
    if firsts.size < count { firsts.push_unique(grants) }
  }

  firsts
}
