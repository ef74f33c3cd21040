// Reads a wish from plain English. This file tells which kind of sentence a line is, and its parts
// read what the sentence is made of.
part parse_banishments, parse_conditions, parse_names, parse_references

import ./thing { Thing, turned_around, unanswered }
import ./wish { Ask, Condition, Span, Target, Wish }
import ./words { Words }

// What "this wish", "the next wish" and "the previous wish" mean. Each is none where it means
// nothing, as the first two do in a condition that belongs to no wish. `previous` is the newest
// wish that hasn't been withdrawn, and `asked_for` has the things that the active wishes ask for.
pub data Place { own: Size?, next: Size?, previous: Size?, asked_for: List<Thing> = [] }

pub type Problem = unclear | no_previous | bad_number | more_wishes

const refusing_verbs: [Str] = [
  "cancel", "refuse", "revoke", "deny", "undo", "banish", "do not grant",
]

pub fn parse(take words: Words, place: Place) -> Wish {
  words.drop_courtesies()

  // The conditions may come first, as in "If wish 2 is granted, I wish for a camel".
  var conditions = parse_clauses(edit words, place)
  while words.eat([",", "then", "please", "kindly"]) {}

  var request = take_until_clause(edit words, [])
  while request.drop_last([",", "but"]) {}
  request.drop_courtesies()
  ask = parse_ask(request, place)

  conditions.append(parse_clauses(edit words, place))
  if not words.is_finished() { fail Problem.unclear }
  Wish { ask, condition: all_of(conditions) }
}

fn parse_ask(take words: Words, place: Place) -> Ask {
  is_want = words.eat(["i want"])
  if not is_want and not words.eat(["i wish", "wish"]) {
    return parse_order(edit words, place) else fail Problem.unclear
  }

  is_for = words.eat(["for"])
  if not is_for { words.eat(["that"]) }
  if words.attempt(rest => parse_verdict_ask(edit rest, place)) is some(ask) { return ask }

  if words.text().equals_no_case_ascii("no more wishes") { return :cancel([:span(:later)]) }

  is_for_deed = words.eat(["to", "i could"])
  if is_for_deed or words.eat(["you would", "you to", "you"]) {
    if parse_order(edit words, place) is some(ask) { return ask }
    return if is_for_deed { license_to(words, "") } else { fail Problem.unclear }
  }

  if words.eat(["i were", "i was"]) { return license_to(words, "be ") }

  // "I want the palace gone" leaves out "to be".
  var verbs = vanishing_words.list()
  if is_want or is_for { verbs.push("gone") }
  words.drop_afterthoughts()
  if words.ends_with(verbs) { return :banish(parse_vanishing(words, verbs, place)) }

  // A thing follows "I want", but a whole sentence follows a bare "I wish", so it needs a known
  // verb.
  is_for_thing = words.eat(["there were", "there was", "there be", "there to be", "i had"])
    or (is_want and words.starts_with(articles))
  if not is_for and not is_for_thing { fail Problem.unclear }

  if words.eat(["no more", "no", "not"]) { return :banish(parse_absences(words)) }
  things = parse_things(words)
  if (is_want or is_for) and may_mean_to_banish(words, things, place) { fail Problem.unclear }
  :things(things)
}

// Reads "cancel wish 2", "grant the next wish" or "banish the palace".
fn parse_order(edit words: Words, place: Place) -> Ask? {
  is_grant = words.eat(["grant"])
  is_banish = words.starts_with(["banish"])
  if not is_grant and not words.eat(refusing_verbs) { return none }
  if words.eat(["me"]) and is_grant { return :things(parse_things(words)) }

  if words.attempt(rest => parse_subject(edit rest, place)) is some(subject) {
    if not words.is_finished() { fail Problem.unclear }
    return ask_about(subject, is_grant)
  }

  if is_grant { fail Problem.unclear }
  things = split_names(words).flat_map(parse_banished)
  if is_banish { return :banish(things) }

  // The "both" of "cancel both" looks like any other name, but nobody has wished for one.
  if not unanswered(things, place.asked_for).is_empty() { fail Problem.unclear }
  :banish(things)
}

// Reads "wish 2 were refused".
fn parse_verdict_ask(edit words: Words, place: Place) -> Ask? {
  subject = try parse_subject(edit words, place)
  wanted = try parse_verdict(edit words)
  if not words.is_finished() { fail Problem.unclear }
  ask_about(subject, wanted)
}

fn ask_about(subject: Subject, wanted: Bool) -> Ask {
  // The genie won't pick which of "1 or 2" was meant.
  if subject.amount is :at_least_one { fail Problem.unclear }
  if wanted == (subject.amount is :each) {
    :endorse(subject.targets)
  } else {
    :cancel(subject.targets)
  }
}
