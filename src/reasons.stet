// Says why a wish gets its verdict, in words that can follow "because".
import ./phrases { name, names, series }
import ./terms { Terms }
import ./thing { Thing }
import ./wish { Condition, Wish }

// `known` has to hold enough verdicts to answer the wish's rule.
pub fn reason(terms: Terms, wish: Size, known: [Bool?]) -> Text {
  blockers = terms.blockers[wish]
  if blockers.first_where(blocker => known[blocker] == true) is some(blocker) {
    if blocker == wish { return "it demands its own refusal" }
    return match terms.wishes[blocker].ask {
      :endorse(_) => "{name(blocker)} has come true, and is past canceling"
      :banish(things) =>
        "{name(blocker)} allows no {first_asked_for(terms.wishes[wish], things).spoken_noun()}"
      :cancel(_) | :things(_) => "{name(blocker)} cancels it"
    }
  }

  needs = terms.wishes[wish].needs()
  is_met = terms.rule_for(needs, wish).answer(known) else panic("the rule has an answer")
  var facts = evidence(terms, needs, is_met, wish, known)
  if is_met { facts.append(cleared_way(terms, wish)) }
  if facts.is_empty() { "nothing stands in its way" } else { series(facts) }
}

fn first_asked_for(wish: Wish, banished: [Thing]) -> Thing {
  :things(things) = wish.ask else panic("a banishment only blocks wishes for things")
  outlines = things.map(thing => thing.outline())
  banished.first_where(thing => thing.is_among(outlines))
    else panic("a banishment only blocks wishes for what it names")
}

// Describes the blockers of a wish, when they're all refused.
fn cleared_way(terms: Terms, wish: Size) -> List<Text> {
  blockers = Set.of(terms.blockers[wish]).keys().sorted()
  targets = blockers.filter(blocker => blocker == wish or terms.wishes[blocker].is_endorsement())
  cancelers =
    blockers.filter(blocker => blocker != wish and not terms.wishes[blocker].is_endorsement())

  var facts = List<Text>()
  if targets == [wish] {
    facts.push("its refusal is just what it asked for")
  } else if not targets.is_empty() {
    facts.push("{names(targets)} {phrases.is_or_are(targets)} refused, just as it asked")
  }

  if not cancelers.is_empty() {
    facts.push("{names(cancelers)}, which would cancel it, {phrases.is_or_are(cancelers)} refused")
  }

  facts
}

// The facts that give a condition its answer, without those that make no difference.
fn evidence(
  terms: Terms,
  condition: Condition,
  answer: Bool,
  owner: Size,
  known: [Bool?],
) -> List<Text> {
  match condition {
    :all_of(parts) | :any_of(parts) => {
      deciding = parts.filter(part => terms.rule_for(part, owner).answer(known) == answer)
      is_one_enough = answer == (condition is :any_of(_))
      shown = if is_one_enough { deciding[..1] } else { deciding[..] }
      shown.flat_map(part => evidence(terms, part, answer, owner, known))
    }
    :verdict(wish, _) if wish >= terms.wishes.size => ["{name(wish)} hasn't been made yet"]
    :verdict(wish, _) if not terms.active.has(wish) => ["{name(wish)} is out of play"]
    :each_in(span, _) | :some_in(span, _) if terms.members(span, owner).is_empty() => [
      "there is no {span.noun}",
    ]
    else => [phrases.statement(if answer { condition } else { condition.opposite() }, none)]
  }
}
