// ranking.tests shares these helpers, since ranking.stet is a part of this module.
fn always_met() -> Rule { :all_of([]) }
fn granted(wish: Size) -> Rule { :verdict(wish, true) }
fn refused(wish: Size) -> Rule { :verdict(wish, false) }

// Pairs of wishes that are each granted when the other is refused. They begin at the wish `first`.
fn rivals(pairs: Int, first: Int = 0) -> List<Rule> {
  List.filled_by(2 * pairs, at => refused(first + (at ^ 1)))
}

expect gentlest([], []) == []
expect gentlest([refused(0)], []) is none
expect gentlest([granted(1), refused(0)], [false]) is none

test "an earlier grant is taken back only when it has to be" {
  expect gentlest([refused(1), always_met()], [true]) == [false, true]
  expect gentlest([refused(1), refused(0)], [true]) == [true, false]
  expect gentlest([refused(1), refused(0)], [false]) == [false, true]
}

test "one grant is given up to save two" {
  rules = [refused(3), granted(3), granted(3), granted(3)]
  expect gentlest(rules, [true, true, true]) == [false, true, true, true]
}

test "a new wish is granted when that costs nothing" {
  expect gentlest([granted(0)], []) == [true]
  expect gentlest([granted(1), granted(0)], [false]) == [true, true]
}

test "ties go to the favored verdicts in order, but never at a cost" {
  expect gentlest(rivals(1), [], [(0, true), (1, true)]) == [true, false]
  expect gentlest(rivals(1), [], [(1, true), (0, true)]) == [false, true]
  expect gentlest(rivals(1), [false, true], [(0, true)]) == [false, true]
  expect gentlest([always_met(), granted(1)], [], [(0, false), (1, false)]) == [true, false]
}

test "a paradox is found behind a hundred open choices" {
  var rules = rivals(100)
  rules.extend([refused(rules.size), always_met()])

  expect gentlest(rules, List.filled(201, false)) is none
}

test "a hundred separate losses are each kept to the least" {
  var rules = List<Rule>(), earlier = List<Bool>()
  for _ in 0..100 {
    first = rules.size
    rules.append(rivals(1, first))
    rules.extend([refused(first), refused(first + 1), refused(first + 1)])
    earlier.extend([false, false, true, true, true])
  }

  expect gentlest(rules, earlier) == [true, false, false, true, true].repeat(100)
}

test "rivals could go either way, and a wish that needs just one of them couldn't" {
  rules: List<Rule> = [refused(1), refused(0), :any_of([granted(0), granted(1)]), granted(0)]
  grants = [true, false, true, true]

  expect either_way(rules, grants) == [true, true, false, true]
  expect alternative(rules, grants, 1) == [false, true, true, false]
  expect alternative(rules, grants, 2) is none
}

test "a choice isn't open if one side of it leads to a paradox" {
  rules: List<Rule> = [granted(0), :all_of([granted(0), refused(1)])]
  expect either_way(rules, [false, false]) == [false, false]
}
