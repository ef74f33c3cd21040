// Reads a wish from plain English. This file tells which kind of sentence a line is, and its parts
// read what the sentence is made of.
part parse_banishments, parse_conditions, parse_names, parse_references

import ./thing { Thing, turned_around, unanswered }
import ./wish { Ask, Condition, Span, Target, Wish }
import ./words { Words }

// What "this wish", "the next wish" and "the previous wish" mean. Each is none where it means
// nothing, as the first two do in a condition that belongs to no wish. `previous` is the newest
// wish that hasn't been withdrawn, and `asked_for` has the things that the active wishes ask for.
pub data Place { own: Size?, next: Size?, previous: Size?, asked_for: List<Thing> = [] }

pub type Problem = unclear | no_previous | bad_number | more_wishes

const refusing_verbs: [Str] = [
  "cancel", "refuse", "revoke", "deny", "undo", "banish", "do not grant",
]

pub fn parse(take words: Words, place: Place) -> Wish {
  words.drop_courtesies()

  // The conditions may come first, as in "If wish 2 is granted, I wish for a camel".
  var conditions = parse_clauses(edit words, place)
  while words.eat([",", "then", "please", "kindly"]) {}

  var request = take_until_clause(edit words, [])
  while request.drop_last([",", "but"]) {}
  request.drop_courtesies()
  ask = parse_ask(request, place)

  conditions.append(parse_clauses(edit words, place))
  if not words.is_finished() { fail Problem.unclear }
  Wish { ask, condition: all_of(conditions) }
}

// Reads what a wish asks for, without its conditions.
fn parse_ask(take words: Words, place: Place) -> Ask {
  opening = parse_opening(edit words) else {
    return parse_order(edit words, place) else fail Problem.unclear
  }

  if words.attempt(rest => parse_verdict_ask(edit rest, place)) is some(ask) { return ask }
  if words.text().equals_no_case_ascii("no more wishes") { return :cancel([:span(:later)]) }
  parse_deed(edit words, place) else parse_thing_ask(words, opening, place)
}

// "I want", "I wish for", or "I wish" with no "for".
type Opening = want | wish_for | bare_wish

fn parse_opening(edit words: Words) -> Opening? {
  is_want = words.eat(["i want"])
  if not is_want and not words.eat(["i wish", "wish"]) { return none }
  if words.eat(["for"]) { return :wish_for }

  words.eat(["that"])
  if is_want { :want } else { :bare_wish }
}

// Reads "to fly", "I were king" or "you would cancel wish 2".
fn parse_deed(edit words: Words, place: Place) -> Ask? {
  if words.eat(["to", "i could"]) {
    return parse_order(edit words, place) else license_to(words, "")
  }

  if words.eat(["you would", "you to", "you"]) {
    return parse_order(edit words, place) else fail Problem.unclear
  }

  if words.eat(["i were", "i was"]) { license_to(words, "be ") } else { none }
}

// Reads "a palace", "there were no palace" or "the palace would vanish".
fn parse_thing_ask(take words: Words, opening: Opening, place: Place) -> Ask {
  words.drop_afterthoughts()
  if final_verb(words, opening) is not none { return parse_vanishing(words, opening, place) }

  // A thing follows "I want", but a whole sentence follows a bare "I wish", so it needs a known
  // verb.
  is_for_thing = words.eat(["there were", "there was", "there be", "there to be", "i had"])
    or opening is :wish_for
    or (opening is :want and words.starts_with(articles))
  if not is_for_thing { fail Problem.unclear }

  if words.eat(["no more", "no", "not"]) { return :banish(parse_absences(words)) }
  if opening is :bare_wish { :things(parse_things(words)) } else { grant_if_meant(words, place) }
}

// Reads "cancel wish 2", "grant the next wish" or "banish the palace".
fn parse_order(edit words: Words, place: Place) -> Ask? {
  is_grant = words.eat(["grant"])
  is_banish = words.starts_with(["banish"])
  if not is_grant and not words.eat(refusing_verbs) { return none }
  if words.eat(["me"]) and is_grant { return :things(parse_things(words)) }

  if words.attempt(rest => parse_subject(edit rest, place)) is some(subject) {
    if not words.is_finished() { fail Problem.unclear }
    return ask_about(subject, is_grant)
  }

  if is_grant { fail Problem.unclear }
  things = split_names(words).flat_map(parse_banished)
  if is_banish { :banish(things) } else { banish_if_meant(things, doubtful: things, place) }
}

// Reads "wish 2 were refused".
fn parse_verdict_ask(edit words: Words, place: Place) -> Ask? {
  subject = try parse_subject(edit words, place)
  wanted = try parse_verdict(edit words)
  if not words.is_finished() { fail Problem.unclear }
  ask_about(subject, wanted)
}

fn ask_about(subject: Subject, wanted: Bool) -> Ask {
  // The genie won't pick which of "1 or 2" was meant.
  if subject.amount is :at_least_one { fail Problem.unclear }
  if wanted == (subject.amount is :each) {
    :endorse(subject.targets)
  } else {
    :cancel(subject.targets)
  }
}
