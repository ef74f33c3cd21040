// The logic under the ledger. Each wish has a rule, and is granted exactly when its rule is met.
// Wishes are named by their index, which is one less than their number in the ledger.

pub type Rule =
  | verdict(Size, Bool)  // That wish is granted (true), or refused (false).
  | all_of(List<Rule>)
  | any_of(List<Rule>)

// A wish beyond the end of `grants` hasn't been made, so it's neither granted nor refused.
pub spec fn meets(grants: [Bool], rule: Rule) -> Bool {
  match rule {
    :verdict(wish, wanted) => wish < grants.size and grants[wish] == wanted
    :all_of(parts) => every part in parts { meets(grants, part) }
    :any_of(parts) => any part in parts { meets(grants, part) }
  }
}

pub spec fn meets_all(grants: [Bool], rules: [Rule]) -> Bool {
  every rule in rules { meets(grants, rule) }
}

pub spec fn obeys(grants: [Bool], rules: [Rule], wish: Int) -> Bool {
  0 <= wish < rules.size and wish < grants.size and grants[wish] == meets(grants, rules[wish])
}

pub spec fn is_consistent(grants: [Bool], rules: [Rule]) -> Bool {
  grants.size == rules.size and every wish in 0..rules.size { obeys(grants, rules, wish) }
}

pub spec fn is_paradox(rules: [Rule]) -> Bool {
  every grants: List<Bool> { not is_consistent(grants, rules) }
}

// `known` holds the verdicts that are decided so far, and none for the others.
pub spec fn agrees(grants: [Bool], known: [Bool?]) -> Bool {
  grants.size == known.size
    and every wish in 0..known.size { known[wish] is none or known[wish] == grants[wish] }
}

// `known` has every verdict that `given` has.
pub spec fn narrows(known: [Bool?], given: [Bool?]) -> Bool {
  known.size == given.size
    and every wish in 0..given.size { given[wish] is none or known[wish] == given[wish] }
}

pub fn Rule.is_met(self, grants: [Bool]) -> Bool {
  claim result == meets(grants, self)

  match self {
    :verdict(wish, wanted) => grants.get(wish) == wanted
    :all_of(parts) => {
      for part in parts {
        if not part.is_met(grants) { return false }
      }

      true
    }
    :any_of(parts) => {
      for part in parts {
        if part.is_met(grants) { return true }
      }

      false
    }
  }
}

// The ways to meet the rule, each as a list of demands. It's divided at its longest "or", since
// each way is often far easier to search for than the whole. Dividing at them all would multiply
// them.
pub fn Rule.ways(self) -> List<List<Rule>> {
  claim every grants: List<Bool> {
    meets(grants, self) == any way in result { meets_all(grants, way) }
  }

  demands = @demands()
  at = demands.find_max_by(demand => demand.alternatives().size) else return [demands]
  demands[at].alternatives().map(each => each.demands() + demands[..at] + demands[at + 1..])
}

// Divides the rule at each "and" that isn't inside an "or".
fn Rule.demands(self) -> List<Rule> {
  claim every grants: List<Bool> { meets(grants, self) == meets_all(grants, result) }

  if self is :all_of(parts) { parts.flat_map(part => part.demands()) } else { [self] }
}

// A choice among plain verdicts is left whole, since it's easy as it is, and may have very many.
fn Rule.alternatives(self) -> List<Rule> {
  claim every grants: List<Bool> {
    meets(grants, self) == any each in result { meets(grants, each) }
  }

  if self is :any_of(parts) and parts.any(part => part is not :verdict(_, _)) {
    parts
  } else {
    [self]
  }
}

// The same rule for a ledger of `count` wishes, which stays the same if more are added.
pub fn Rule.among(self, count: Size) -> Rule {
  claim every grants: List<Bool> {
    if count <= grants.size { meets(grants, result) == meets(grants[..count], self) }
  }

  match self {
    :verdict(wish, _) => if wish < count { self } else { :any_of([]) }
    :all_of(parts) => :all_of(parts.map(part => part.among(count)))
    :any_of(parts) => :any_of(parts.map(part => part.among(count)))
  }
}

// Says whether the rule is met, or returns none if that waits on a wish that isn't decided.
pub fn Rule.answer(self, known: [Bool?]) -> Bool? {
  claim every grants: List<Bool> {
    if agrees(grants, known) and result is some(answer) { meets(grants, self) == answer }
  }

  match self {
    :verdict(wish, wanted) => if wish < known.size { (try known[wish]) == wanted } else { false }
    :all_of(parts) => answer_of_parts(parts, known, decisive: false)
    :any_of(parts) => answer_of_parts(parts, known, decisive: true)
  }
}

// One part with the decisive answer decides the whole.
fn answer_of_parts(parts: [Rule], known: [Bool?], decisive: Bool) -> Bool? {
  claim every grants: List<Bool> {
    if agrees(grants, known) and result is some(answer) {
      (answer == decisive) == any part in parts { meets(grants, part) == decisive }
    }
  }

  var is_open = false
  for part in parts {
    answer = part.answer(known)
    if answer == decisive { return decisive }
    if answer is none { is_open = true }
  }

  if is_open { none } else { not decisive }
}

// Given what's known, the verdicts on these wishes are enough to answer the rule.
pub spec fn hangs_on(rule: Rule, known: [Bool?], wishes: [Size]) -> Bool {
  every one: List<Bool> {
    every other: List<Bool> {
      if agrees(one, known)
          and agrees(other, known)
          and every wish in wishes { one.get(wish) == other.get(wish) } {
        meets(one, rule) == meets(other, rule)
      }
    }
  }
}

// Lists the undecided wishes that could still change the rule's answer.
pub fn Rule.waits_on(self, known: [Bool?]) -> List<Size> {
  claim hangs_on(self, known, result)

  if @answer(known) is not none { return [] }

  match self {
    :verdict(wish, _) => [wish]
    :all_of(parts) | :any_of(parts) => {
      var waited = List<Size>()
      for at, part in parts {
        invariant every each in parts[..at] { hangs_on(each, known, waited) }

        waited.append(part.waits_on(known))
      }

      waited
    }
  }
}

// Adds the verdicts without which the rule plainly couldn't have the answer `wanted`, and says
// whether there were any.
pub fn Rule.insist(self, wanted: Bool, edit known: List<Bool?>) -> Bool {
  claim narrows(known, old known)
  claim every grants: List<Bool> {
    if agrees(grants, old known) and meets(grants, self) == wanted { agrees(grants, known) }
  }

  match self {
    :verdict(wish, verdict) => {
      if wish >= known.size or known[wish] is not none { return false }
      known[wish] = verdict == wanted
      true
    }
    :all_of(parts) | :any_of(parts) => {
      if wanted == (self is :any_of(_)) {
        only = only_hope(parts, wanted, known) else return false
        return parts[only].insist(wanted, edit known)
      }

      var has_added = false
      for part in parts {
        if part.insist(wanted, edit known) { has_added = true }
      }

      has_added
    }
  }
}

// Finds the one part that could still have the answer `wanted`, if there's just one.
fn only_hope(parts: [Rule], wanted: Bool, known: [Bool?]) -> Size? {
  claim if result is some(only) { only < parts.size }
  claim every grants: List<Bool> {
    every at, part in parts {
      if result is some(only) and agrees(grants, known) and meets(grants, part) == wanted {
        at == only
      }
    }
  }

  var hope: Size? = none
  for at, part in parts {
    invariant every grants: List<Bool> {
      every each in 0..at {
        if agrees(grants, known) and meets(grants, parts[each]) == wanted { hope == each }
      }
    }

    if part.answer(known) == (not wanted) { continue }
    if hope is not none { return none }
    hope = at
  }

  hope
}
