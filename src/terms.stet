// Turns the wishes into rules. A wish is granted exactly when all that it needs is so, and no wish
// that blocks it is granted.
import ./logic { Rule, is_consistent, meets }
import ./thing { Outline, Thing }
import ./wish { Condition, Span, Wish }

// The terms on which the `active` wishes would be granted, if all the others were withdrawn.
pub type Terms {
  pub readonly wishes: [Wish],
  pub readonly active: [Size],
  // Each thing that's asked for, with the wish that asks.
  gifts: List<(Size, Outline)>,
  // For each wish, those that stop it from being granted when they are.
  pub readonly blockers: List<List<Size>>,
}
  claim every wish in @active { has_gifts_of(@gifts, @wishes, wish) }

spec fn has_gifts_of(gifts: [(Size, Outline)], wishes: [Wish], wish: Size) -> Bool {
  if wish < wishes.size and wishes[wish].ask is :things(things) {
    every thing in things { gifts.has((wish, thing.outline())) }
  }
}

// The wish `owner` asks, by number or as "this" or "the next", that `victim` be refused.
pub spec fn names_for_refusal(wishes: [Wish], owner: Int, victim: Size) -> Bool {
  0 <= owner < wishes.size
    and victim < wishes.size
    and wishes[owner].ask is :cancel(targets)
    and targets.has(:one(victim))
}

// The wish asks for a thing of one of these kinds.
spec fn asks_for(wish: Wish, kinds: [Thing]) -> Bool {
  wish.ask is :things(things) and any thing in things {
    any kind in kinds { thing.is_a(kind) }
  }
}

// The wish `owner` banishes something that `victim` asks for.
pub spec fn banishes(wishes: [Wish], owner: Int, victim: Size) -> Bool {
  0 <= owner < wishes.size
    and victim < wishes.size
    and wishes[owner].ask is :banish(kinds)
    and asks_for(wishes[victim], kinds)
}

spec fn are_at_odds(blockers: [List<Size>], owner: Size, victim: Size) -> Bool {
  owner < blockers.size
    and victim < blockers.size
    and (blockers[owner].has(victim) or blockers[victim].has(owner))
}

pub fn Terms.new(wishes: [Wish], active: [Size]) -> Terms {
  claim result.blockers.size == wishes.size
  claim every owner in active {
    every victim: Size {
      if names_for_refusal(wishes, owner, victim) { are_at_odds(result.blockers, owner, victim) }
    }
  }

  claim every owner in active {
    every victim in active {
      if banishes(wishes, owner, victim) { are_at_odds(result.blockers, owner, victim) }
    }
  }

  var gifts = List<(Size, Outline)>()
  for wish in active {
    :things(things) = wishes[wish].ask else continue
    for thing in things { gifts.push((wish, thing.outline())) }
  }

  var terms = Terms { wishes, active, gifts, blockers: List.filled(wishes.size, []) }
  for at, wish in active {
    invariant every owner in active[..at] {
      every victim: Size {
        if names_for_refusal(wishes, owner, victim) { are_at_odds(terms.blockers, owner, victim) }
      }
    }

    invariant every owner in active[..at] {
      every victim in active {
        if banishes(wishes, owner, victim) { are_at_odds(terms.blockers, owner, victim) }
      }
    }

    victims = terms.victims(wish)
    for done, victim in victims {
      invariant every each in victims[..done] { are_at_odds(terms.blockers, wish, each) }

      // An endorsement that has come true can't be refused, so it's the canceler that gives way.
      if wishes[victim].is_endorsement() {
        terms.blockers[wish].push(victim)
      } else {
        terms.blockers[victim].push(wish)
      }
    }
  }

  terms
}

// Returns a rule for each wish. A withdrawn wish has one that's never met.
pub fn rules_among(wishes: [Wish], active: [Size]) -> List<Rule> {
  claim result.size == wishes.size

  // Whatever else the rules say, a withdrawn wish is never granted, and nor is one that a granted
  // wish names for refusal.
  claim every grants: List<Bool> {
    every wish in 0..wishes.size {
      if is_consistent(grants, result) and grants[wish] {
        active.has(wish) and every victim: Size {
          if names_for_refusal(wishes, wish, victim) { not grants[victim] }
        }
      }
    }
  }

  // Nor is a wish for anything that a granted wish banishes.
  claim every grants: List<Bool> {
    every wish in active {
      every victim in active {
        if is_consistent(grants, result) and banishes(wishes, wish, victim) {
          not (grants[wish] and grants[victim])
        }
      }
    }
  }

  terms = Terms(wishes, active)
  var rules = List.filled(wishes.size, Rule.any_of([]))
  for wish in active {
    invariant every grants: List<Bool> {
      every each in 0..wishes.size {
        if meets(grants, rules[each]) {
          active.has(each)
            and every blocker in terms.blockers[each] { grants.get(blocker) == false }
        }
      }
    }

    needs = terms.rule_for(wishes[wish].needs(), wish)
    rules[wish] = :all_of(verdicts(terms.blockers[wish], false) + [needs])
  }

  rules
}

// Translates one of the conditions of the wish `owner`.
pub fn Terms.rule_for(self, condition: Condition, owner: Size) -> Rule {
  match condition {
    :verdict(wish, wanted) => :verdict(wish, wanted)
    :each_in(span, wanted) => :all_of(verdicts(@members(span, owner), wanted))
    :some_in(span, wanted) => :any_of(verdicts(@members(span, owner), wanted))
    :exists(thing, true) => :any_of(verdicts(@givers_of([thing]), true))
    :exists(thing, false) => :all_of(verdicts(@givers_of([thing]), false))
    :all_of(parts) => :all_of(parts.map(part => @rule_for(part, owner)))
    :any_of(parts) => :any_of(parts.map(part => @rule_for(part, owner)))
  }
}

// The wishes that `owner` asks to have refused, among those that have been made.
fn Terms.victims(self, owner: Size) -> List<Size> {
  claim every victim: Size {
    if names_for_refusal(@wishes, owner, victim) { result.has(victim) }
  }

  claim every victim in @active {
    if banishes(@wishes, owner, victim) { result.has(victim) }
  }

  match @wishes[owner].ask {
    :things(_) | :endorse(_) => []
    :banish(things) => @givers_of(things)
    :cancel(targets) => targets.flat_map(target => match target {
      :one(wish) => if wish < @wishes.size { [wish] } else { [] }
      :span(span) => @members(span, owner)
    })
  }
}

pub fn Terms.members(self, span: Span, owner: Size) -> List<Size> {
  @active.filter(wish => span.covers(owner, wish))
}

// The active wishes that ask for any of the things.
fn Terms.givers_of(self, things: [Thing]) -> List<Size> {
  keys = things.map(thing => thing.key())
  @gifts.filter_map(((wish, outline)) => if keys.any(key => outline.answers_to(key)) {
    some(wish)
  } else {
    none
  })
}

fn verdicts(wishes: [Size], wanted: Bool) -> List<Rule> {
  wishes.map(wish => Rule.verdict(wish, wanted))
}
