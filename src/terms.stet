// Turns the wishes into rules. A wish is granted exactly when all that it needs is so, and no wish
// that blocks it is granted.
import ./logic { Rule }
import ./thing { Outline, Thing }
import ./wish { Condition, Span, Wish }

// The terms on which the `active` wishes would be granted, if all the others were withdrawn.
pub type Terms {
  pub readonly wishes: [Wish],
  pub readonly active: [Size],
  // Each thing that's asked for, with the wish that asks.
  gifts: List<(Size, Outline)>,
  // For each wish, those that stop it from being granted when they are.
  pub readonly blockers: List<List<Size>>,
}

pub fn Terms.new(wishes: [Wish], active: [Size]) -> Terms {
  var gifts = List<(Size, Outline)>()
  for wish in active {
    :things(things) = wishes[wish].ask else continue
    for thing in things { gifts.push((wish, thing.outline())) }
  }

  var terms = Terms { wishes, active, gifts, blockers: List.filled(wishes.size, []) }
  for wish in active {
    for victim in terms.victims(wish) {
      // An endorsement that has come true can't be refused, so it's the canceler that gives way.
      if wishes[victim].is_endorsement() {
        terms.blockers[wish].push(victim)
      } else {
        terms.blockers[victim].push(wish)
      }
    }
  }

  terms
}

// Returns a rule for each wish. A withdrawn wish has one that's never met.
pub fn rules_among(wishes: [Wish], active: [Size]) -> List<Rule> {
  claim result.size == wishes.size

  terms = Terms(wishes, active)
  var rules = List.filled(wishes.size, Rule.any_of([]))
  for wish in active {
    needs = terms.rule_for(wishes[wish].needs(), wish)
    rules[wish] = :all_of(verdicts(terms.blockers[wish], false) + [needs])
  }

  rules
}

// Translates one of the conditions of the wish `owner`.
pub fn Terms.rule_for(self, condition: Condition, owner: Size) -> Rule {
  match condition {
    :verdict(wish, wanted) => :verdict(wish, wanted)
    :each_in(span, wanted) => :all_of(verdicts(@members(span, owner), wanted))
    :some_in(span, wanted) => :any_of(verdicts(@members(span, owner), wanted))
    :exists(thing, true) => :any_of(verdicts(@givers_of(thing), true))
    :exists(thing, false) => :all_of(verdicts(@givers_of(thing), false))
    :all_of(parts) => :all_of(parts.map(part => @rule_for(part, owner)))
    :any_of(parts) => :any_of(parts.map(part => @rule_for(part, owner)))
  }
}

// The wishes that `owner` asks to have refused, among those that have been made.
fn Terms.victims(self, owner: Size) -> List<Size> {
  match @wishes[owner].ask {
    :things(_) | :endorse(_) => []
    :banish(thing) => @givers_of(thing)
    :cancel(targets) => targets.flat_map(target => match target {
      :one(wish) => if wish < @wishes.size { [wish] } else { [] }
      :span(span) => @members(span, owner)
    })
  }
}

pub fn Terms.members(self, span: Span, owner: Size) -> List<Size> {
  @active.filter(wish => span.covers(owner, wish))
}

fn Terms.givers_of(self, thing: Thing) -> List<Size> {
  key = thing.key()
  @gifts.filter_map(((wish, outline)) => if outline.answers_to(key) { some(wish) } else { none })
}

fn verdicts(wishes: [Size], wanted: Bool) -> List<Rule> {
  wishes.map(wish => Rule.verdict(wish, wanted))
}
