// Turns the wishes into rules. A wish is granted exactly when all that it needs is so, and no wish
// that blocks it is granted.
import ./book { Book }
import ./index { Index }
import ./logic { Rule, is_consistent, is_paradox, meets }
import ./meaning { Outcome, asks_for, cancels, has_fair_outcome, is_fair, is_within }
import ./thing { Thing }
import ./wish { Condition, Span, Wish }

// The terms on which the `active` wishes would be granted, if all the others were withdrawn.
pub type Terms {
  pub readonly wishes: [Wish],
  pub readonly active: [Size],
  is_active: List<Bool>,
  index: Frozen<Index>,
  // For each wish, those that stop it from being granted when they are.
  pub readonly blockers: List<List<Size>>,
}
  claim every wish in @active { wish < @wishes.size }
  claim every wish: Size { @active.has(wish) == (@is_active.get(wish) == true) }
  claim @index.is_of(@wishes)

// `wish` gives way to `blocker`, because one of the `owners` cancels the other of the two.
spec fn blocks(wishes: [Wish], active: [Size], owners: [Size], blocker: Size, wish: Size) -> Bool {
  (owners.has(blocker)
      and cancels(wishes, active, blocker, wish)
      and wishes[wish].ask is not :endorse(_))
    or (owners.has(wish)
      and cancels(wishes, active, wish, blocker)
      and wishes[blocker].ask is :endorse(_))
}

spec fn lists_blockers(
  blockers: [List<Size>],
  wishes: [Wish],
  active: [Size],
  owners: [Size],
) -> Bool {
  blockers.size == wishes.size and every wish in 0..wishes.size {
    every blocker: Size {
      blockers[wish].has(blocker) == blocks(wishes, active, owners, blocker, wish)
    }
  }
}

pub fn Terms.new(book: Book, active: [Size]) -> Terms {
  claim result.wishes == book.wishes and result.active == active
  claim lists_blockers(result.blockers, book.wishes, active, active)

  wishes = book.wishes[..]
  var is_active = List.filled(wishes.size, false)
  for wish in active { is_active[wish] = true }

  var terms = Terms {
    wishes,
    active,
    is_active,
    index: book.index,
    blockers: List.filled(wishes.size, []),
  }

  for at, wish in active {
    invariant lists_blockers(terms.blockers, wishes, active, active[..at])

    victims = terms.victims(wish)
    for done, victim in victims {
      invariant every each in 0..wishes.size {
        every blocker: Size {
          terms.blockers[each].has(blocker)
            == (blocks(wishes, active, active[..at], blocker, each)
              or (blocker == wish
                and victims[..done].has(each)
                and wishes[each].ask is not :endorse(_))
              or (each == wish
                and victims[..done].has(blocker)
                and wishes[blocker].ask is :endorse(_)))
        }
      }

      // An endorsement that has come true can't be refused, so it's the canceler that gives way.
      if wishes[victim].is_endorsement() {
        terms.blockers[wish].push(victim)
      } else {
        terms.blockers[victim].push(wish)
      }
    }
  }

  terms
}

pub fn terms_in(book: Book) -> Terms { Terms(book, book.active) }
pub fn rules_in(book: Book) -> List<Rule> { rules_among(book, book.active) }

// Returns a rule for each wish. A withdrawn wish has one that's never met.
pub fn rules_among(book: Book, active: [Size]) -> List<Rule> {
  claim result.size == book.wishes.size

  // The rules allow every outcome that the wishes do, and no other. That trusts `deserves`, which
  // ledger_proofs.stet checks in turn.
  claim every grants: List<Bool> {
    is_consistent(grants, result) == is_fair(grants, book.wishes, active)
  }

  claim is_paradox(result) == not has_fair_outcome(book.wishes, active) by {
    same_paradoxes(result, book.wishes, active)
  }

  terms = Terms(book, active)
  var rules = List.filled(book.wishes.size, Rule.any_of([]))
  for at, wish in active {
    invariant every grants: List<Bool> {
      every each in 0..book.wishes.size {
        if grants.size == book.wishes.size {
          meets(grants, rules[each])
            == (active[..at].has(each)
              and Outcome { wishes: book.wishes, active, grants }.deserves(each))
        }
      }
    }

    rules[wish] = terms.rule_of(wish)
  }

  rules
}

proof fn same_paradoxes(rules: [Rule], wishes: [Wish], active: [Size]) {
  require every grants: List<Bool> {
    is_consistent(grants, rules) == is_fair(grants, wishes, active)
  }

  claim is_paradox(rules) == not has_fair_outcome(wishes, active)
}

// The whole rule for an active wish.
fn Terms.rule_of(self, wish: Size) -> Rule {
  proved require @active.has(wish) and lists_blockers(@blockers, @wishes, @active, @active)
  claim every grants: List<Bool> {
    if grants.size == @wishes.size { meets(grants, result) == @outcome(grants).deserves(wish) }
  }

  needs = @rule_for(@wishes[wish].needs(), wish)
  :all_of(verdicts(@blockers[wish], false) + [needs])
}

spec fn Terms.outcome(self, grants: [Bool]) -> Outcome {
  Outcome { wishes: @wishes, active: @active, grants }
}

// Translates one of the conditions of the wish `owner`.
pub fn Terms.rule_for(self, condition: Condition, owner: Size) -> Rule {
  claim every grants: List<Bool> {
    if grants.size == @wishes.size {
      meets(grants, result) == @outcome(grants).is_so(condition, owner)
    }
  }

  match condition {
    :verdict(wish, wanted) => :verdict(wish, wanted)
    :each_in(span, wanted) => :all_of(verdicts(@members(span, owner), wanted))
    :some_in(span, wanted) => :any_of(verdicts(@members(span, owner), wanted))
    :exists(thing, wanted) => {
      givers = @givers_of([thing], owner)
      prove every wish: Size {
        givers.has(wish) == (@active.has(wish) and asks_for(@wishes, wish, thing))
      }

      if wanted { :any_of(verdicts(givers, true)) } else { :all_of(verdicts(givers, false)) }
    }
    :all_of(parts) => :all_of(parts.map(part => @rule_for(part, owner)))
    :any_of(parts) => :any_of(parts.map(part => @rule_for(part, owner)))
  }
}

// The wishes that `owner` asks to have refused, among those that have been made.
fn Terms.victims(self, owner: Size) -> List<Size> {
  claim every victim: Size {
    result.has(victim) == cancels(@wishes, @active, owner, victim)
  }

  match @wishes[owner].ask {
    :things(_) | :endorse(_) => []
    :banish(things) => @givers_of(things, owner)
    :cancel(targets) => targets.flat_map(target => match target {
      :one(wish) => if wish < @wishes.size { [wish] } else { [] }
      :span(span) => @members(span, owner)
    })
  }
}

pub fn Terms.members(self, span: Span, owner: Size) -> List<Size> {
  claim every wish: Size {
    result.has(wish) == (@active.has(wish) and is_within(span, owner, wish))
  }

  @active.filter(wish => span.covers(owner, wish))
}

// The active wishes that ask for any of the things, which the wish `owner` names.
fn Terms.givers_of(self, things: [Thing], owner: Size) -> List<Size> {
  claim every wish: Size {
    result.has(wish) == (@active.has(wish) and any kind in things { asks_for(@wishes, wish, kind) })
  }

  @index.givers_of(things, owner).filter(wish => @is_active[wish])
}

fn verdicts(wishes: [Size], wanted: Bool) -> List<Rule> {
  claim every grants: List<Bool> {
    (every rule in result { meets(grants, rule) })
      == every wish in wishes { grants.get(wish) == wanted }
  }

  claim every grants: List<Bool> {
    (any rule in result { meets(grants, rule) })
      == any wish in wishes { grants.get(wish) == wanted }
  }

  wishes.map(wish => Rule.verdict(wish, wanted))
}
