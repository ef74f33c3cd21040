import random { Rng }

// The wishes on which each outcome differs from `earlier`.
fn changes(outcomes: [List<Bool>], earlier: [Bool]) -> List<List<Int>> {
  wishes = List.filled_by(earlier.size, wish => wish)
  outcomes.map(grants => wishes.filter(wish => grants[wish] != earlier[wish]))
}

expect ranked([], [], :all_of([]), 9) == [[]]
expect ranked([refused(0)], [], :all_of([]), 9) == []

test "among a hundred open choices, a tie goes to the newest wish" {
  older = [true, false].repeat(100)
  expect changes(ranked(rivals(100), older, :all_of([]), 3), older) == [[], [198, 199], [196, 197]]

  newer = [false, true].repeat(100)
  expect changes(ranked(rivals(100), newer, :all_of([]), 3), newer) == [[], [0, 1], [2, 3]]
}

test "fifty demands are met separately, and so are fifty alternatives" {
  older = [true, false].repeat(100)
  demands = List.filled_by(50, at => Rule.any_of([granted(4 * at + 1), granted(4 * at + 3)]))
  expect ranked(rivals(100), older, :all_of(demands), 1) == [[true, false, false, true].repeat(50)]

  absurd = List.filled_by(50, at => Rule.all_of([granted(2 * at), granted(2 * at + 1)]))
  expect ranked(rivals(100), older, :any_of(absurd), 1) == []
  expect ranked(rivals(100), older, :all_of([granted(199), :any_of(absurd)]), 1) == []
}

test "a long chain of demands is met, and each tie still goes to the newest wish" {
  older = [true, false].repeat(100)
  demands = List.filled_by(99, at => Rule.any_of([granted(2 * at + 1), granted(2 * at + 3)]))
  first = [true, false, false, true].repeat(50)
  expect ranked(rivals(100), older, :all_of(demands), 1) == [first]
}

test "a demand isn't taken for the wish that hasn't been made yet" {
  expect ranked([granted(1)], [false], refused(0), 9) == [[false]]
}

// Tries every set of grants, and sorts them by the grants that they take back. In a tie, the
// first is the one that grants the newest wish on which they differ.
fn plainly_ranked(rules: [Rule], earlier: [Bool]) -> List<List<Bool>> {
  wishes = List.filled_by(rules.size, wish => wish)
  var outcomes = List
    .filled_by(1 << rules.size, bits => wishes.map(wish => (bits >> wish) % 2 == 1))
    .filter(grants => rules.map(rule => rule.is_met(grants)) == grants)

  outcomes.sort_with((a, b) => {
    extra = wishes.count(wish => earlier[wish] and not a[wish])
      - wishes.count(wish => earlier[wish] and not b[wish])
    extra < 0
      or (extra == 0
        and wishes.last_where(wish => a[wish] != b[wish]) is some(newest)
        and a[newest])
  })

  outcomes
}

// It may be about a wish that hasn't been made.
fn draw_rule(edit rng: Rng, wishes: Int, depth: Int) -> Rule {
  if depth == 0 or rng.chance(0.3) { return Rule.verdict(rng.below(wishes + 1), rng.chance(0.5)) }
  parts = List.filled_by(rng.below(4), _ => draw_rule(edit rng, wishes, depth - 1))
  if rng.chance(0.5) { :all_of(parts) } else { :any_of(parts) }
}

// Ties each wish to the next.
fn draw_chain(edit rng: Rng, wishes: Int) -> Rule {
  :all_of(List.filled_by(wishes - 1, wish => Rule.any_of([
    Rule.verdict(wish, rng.chance(0.5)),
    Rule.verdict(wish + 1, rng.chance(0.5)),
  ])))
}

// Most of these leave their wish a choice, so there are often many outcomes, in several tangles.
fn draw_rules(edit rng: Rng) -> List<Rule> {
  wishes = rng.between(1, 9)
  if rng.chance(0.1) { return List.filled_by(wishes, wish => granted(wish)) }
  List.filled_by(wishes, wish => match rng.below(6) {
    0 => draw_rule(edit rng, wishes, 2)
    1 => :all_of([granted(wish), draw_rule(edit rng, wishes, 1)])
    2 => :any_of([granted(wish), draw_rule(edit rng, wishes, 1)])
    3 => granted(wish)
    else => refused(wish ^ 1)
  })
}

test "the list is the start of the one that trying every set of grants gives" {
  set_time_limit(120s)
  var rng = random.new(1), cut_short = 0, narrowed = 0
  for _ in 0..10_000 {
    rules = draw_rules(edit rng)
    earlier = rules.map(_ => rng.chance(0.6))
    count = rng.between(1, 9)
    outcomes = plainly_ranked(rules, earlier)
    for condition in [
      Rule.all_of([]),
      draw_rule(edit rng, rules.size, 3),
      draw_chain(edit rng, rules.size),
    ] {
      expected = outcomes.filter(grants => condition.is_met(grants))
      expect ranked(rules, earlier, condition, count) == expected.first_items(count)
      if count < expected.size { cut_short += 1 }
      if count < expected.size < outcomes.size { narrowed += 1 }
    }
  }

  expect cut_short >= 1000 and narrowed >= 100
}
