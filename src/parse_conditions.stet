// Reads conditions, such as "if wish 2 is granted" and "unless there is a palace".
part of parse

const clause_starts: [Str] = [
  "if and only if", "if", "unless", "provided that", "provided", "as long as", "so long as",
  "depending on", "when", "whenever", "while",
]

// Just before the start of a clause, these belong to it, as in "except while there is a palace".
// A phrase comes before any that it begins with.
const lead_ins: [Str] = [
  "only", "not", "never", "except for", "except", "apart from", "other than", "even", "just",
  "especially",
]

// Reads what follows "where", which is anything that could follow a wish's "if".
pub fn parse_where(take words: Words, previous: Size?) -> Condition {
  place = Place { own: none, next: none, previous }
  var conditions: List<Condition> = [parse_condition(edit words, place, is_unless: false)]
  while words.eat([",", "but"]) {}

  conditions.append(parse_clauses(edit words, place))
  if not words.is_finished() { fail Problem.unclear }
  all_of(conditions)
}

fn all_of(take parts: List<Condition>) -> Condition {
  if parts.size == 1 { parts[0] } else { :all_of(parts) }
}

fn any_of(take parts: List<Condition>) -> Condition {
  if parts.size == 1 { parts[0] } else { :any_of(parts) }
}

// Reads any number of clauses, such as "if wish 1 is granted, unless there is a camel".
fn parse_clauses(edit words: Words, place: Place) -> List<Condition> {
  var conditions = List<Condition>()
  while words.attempt(rest => parse_clause_start(edit rest)) is some(sense) {
    conditions.push(match sense {
      :only_if => parse_condition(edit words, place, is_unless: false)
      :unless => parse_condition(edit words, place, is_unless: true).opposite()
      :depending_on => subject_is(parse_subject(edit words, place) else fail Problem.unclear, true)
    })

    while words.eat([",", "but"]) {}
  }

  conditions
}

type Sense = only_if | unless | depending_on

// Reads "if", "unless", "except while" and the like.
fn parse_clause_start(edit words: Words) -> Sense? {
  var leading = List<Str>()
  while words.choose(lead_ins) is some(choice) { leading.push(lead_ins[choice]) }
  start = clause_starts[try words.choose(clause_starts)]
  sense_of(leading.join(" "), start) else fail Problem.unclear
}

table sense_of(lead_in: Str, start: Str) -> Sense? {
  ""                           | "unless"                   => :unless
  ""                           | "depending on"             => :depending_on
  _                            | "unless" or "depending on" => none
  "" or "only"                 | _                          => :only_if
  "not" or "never"             | _                          => :unless
  "except" or "except for"     | _                          => :unless
  "apart from" or "other than" | _                          => :unless
  _                            | _                          => none
}

// Reads up to the next clause or one of the `stops`, and returns what it passed.
fn take_until_clause(edit words: Words, stops: [Str]) -> Words {
  var passed = words.take_until(stops + clause_starts)
  if words.starts_with(clause_starts) { words.take_back(edit passed, lead_ins) }

  passed
}

// "And" binds more tightly than "or".
fn parse_condition(edit words: Words, place: Place, is_unless: Bool) -> Condition {
  var choices = List<Condition>(), tests = List<Condition>(), may_omit_opening = false
  loop {
    // In "there isn't a cat or a dog", the "not" might cover the dog too.
    is_denial = words.starts_with(denials)
    test = parse_test(edit words, place, may_omit_opening)
    may_omit_opening = test is :exists(_, _) and not is_denial
    tests.push(test)

    // After "unless", these might begin a clause of their own, which asks for the opposite.
    if is_unless and words.starts_with(new_clauses) { fail Problem.unclear }

    if words.eat(["or", ", or"]) {
      choices.push(all_of(replace(edit tests, [])))
    } else if not words.eat(["and", ", and"]) {
      return any_of(choices + [all_of(tests)])
    }

    words.eat(["if", "only when"])
  }
}

const new_clauses: [Str] = ["and if", ", and if", "and only", ", and only", "or only", ", or only"]

const denials: [Str] = [
  "there is not", "there are not", "there were not", "i have not", "i do not have",
]

// Reads "wish 2 is granted" or "there is no palace".
fn parse_test(edit words: Words, place: Place, may_omit_opening: Bool) -> Condition {
  if words.attempt(rest => parse_subject(edit rest, place)) is some(subject) {
    return subject_is(subject, parse_verdict(edit words) else fail Problem.unclear)
  }

  is_denial = words.eat(denials)
  has_opening = is_denial or words.eat(["there is", "there are", "there were", "i have"])
  if not has_opening and not (may_omit_opening and words.starts_with(["a", "an", "some", "no"])) {
    fail Problem.unclear
  }

  if is_denial { words.eat(["any more"]) }
  is_absent = is_denial or words.eat(["no more", "no"])
  name = take_until_clause(edit words, [",", "and", "or", "but", "then", "i wish"])
  :exists(parse_thing(name), not is_absent)
}

fn subject_is(subject: Subject, verdict: Bool) -> Condition {
  wanted = if subject.amount is :not_one { not verdict } else { verdict }
  is_one_enough = subject.amount is :at_least_one
  tests = subject.targets.map(target => match target {
    :one(wish) => Condition.verdict(wish, wanted)
    :span(span) if is_one_enough => Condition.some_in(span, wanted)
    :span(span) => Condition.each_in(span, wanted)
  })

  if is_one_enough { any_of(tests) } else { all_of(tests) }
}
