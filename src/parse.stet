// Reads a wish from plain English.
import ./thing { Thing, turned_around, unanswered }
import ./wish { Ask, Condition, Span, Target, Wish }
import ./words { Words }

// What "this wish", "the next wish" and "the previous wish" mean. Each is none where it means
// nothing, as the first two do in a condition that belongs to no wish. `previous` is the newest
// wish that hasn't been withdrawn, and `asked_for` has the things that the active wishes ask for.
pub data Place { own: Size?, next: Size?, previous: Size?, asked_for: List<Thing> = [] }

pub type Problem = unclear | no_previous | bad_number | more_wishes

const refusing_verbs: [Str] = [
  "cancel", "refuse", "revoke", "deny", "undo", "banish", "do not grant",
]

const refused_words: [Str] = ["refused", "cancelled", "canceled", "revoked", "denied", "undone"]
const granted_words: [Str] = ["granted", "comes true", "come true", "came true"]
const linking_verbs: [Str] = ["is", "are", "was", "were", "be", "been"]
const helping_verbs: [Str] = ["to", "would", "will", "should", "has", "had", "get", "gets", "do"]

// A phrase comes before any that it ends with.
const vanishing_words: [Str] = [
  "would vanish", "to vanish", "would disappear", "to disappear", "would go away", "to go away",
  "would be gone", "to be gone", "be gone", "were gone", "was gone", "didn't exist",
  "did not exist",
]

// These might just be the end of a name, as in "the power to disappear".
const verbs_with_to: [Str] = ["to vanish", "to disappear", "to go away", "to be gone"]
const doubtful_verbs: List<Str> = verbs_with_to + ["gone"]

// A name may begin with one of each, as "all of my camels" does.
const amounts: [Str] = ["all", "both", "each", "some", "any"]
const pointers: [Str] = ["the", "my", "your", "this", "these", "those"]

const articles: List<Str> = amounts + pointers + ["a", "an", "every", "another"]

// Before a name's trimmings, these show that it's more than a name, as "a moat but not a palace"
// is.
const stray_words: List<Text> = [
  "a", "an", "not", "never", "nor", "but", "instead", "except", "until", "wished",
]

// None of these is a name by itself, though "an everything bagel" is.
const not_names: List<Text> = ["nothing", "anything", "everything"]

const clause_starts: [Str] = [
  "if and only if", "if", "unless", "provided that", "provided", "as long as", "so long as",
  "depending on", "when", "whenever", "while",
]

// Just before the start of a clause, these belong to it, as in "except while there is a palace".
// A phrase comes before any that it begins with.
const lead_ins: [Str] = [
  "only", "not", "never", "except for", "except", "apart from", "other than", "even", "just",
  "especially",
]

// What can follow a reference to a wish. Before any other word, "this" begins a name.
const after_a_wish: List<Str> = linking_verbs
  + helping_verbs
  + granted_words
  + refused_words
  + clause_starts
  + lead_ins
  + [",", "and", "or", "but", "then", "i wish"]

// The ways for a wish to name itself, besides a bare "this".
pub const own_names: [Str] = ["this very wish", "this wish", "this one", "itself"]

const ordinals: [Str] = [
  "first", "second", "third", "fourth", "fifth", "sixth", "seventh", "eighth", "ninth", "tenth",
]

// The words that name a wish by its place.
pub const place_words: List<Str> = ordinals + ["next", "previous", "last"]

pub fn parse(take words: Words, place: Place) -> Wish {
  words.drop_courtesies()

  // The conditions may come first, as in "If wish 2 is granted, I wish for a camel".
  var conditions = parse_clauses(edit words, place)
  while words.eat([",", "then", "please", "kindly"]) {}

  var request = take_until_clause(edit words, [])
  while request.drop_last([",", "but"]) {}
  request.drop_courtesies()
  ask = parse_ask(request, place)

  conditions.append(parse_clauses(edit words, place))
  if not words.is_finished() { fail Problem.unclear }
  Wish { ask, condition: all_of(conditions) }
}

// Reads what follows "where", which is anything that could follow a wish's "if".
pub fn parse_where(take words: Words, previous: Size?) -> Condition {
  place = Place { own: none, next: none, previous }
  var conditions: List<Condition> = [parse_condition(edit words, place, is_unless: false)]
  while words.eat([",", "but"]) {}

  conditions.append(parse_clauses(edit words, place))
  if not words.is_finished() { fail Problem.unclear }
  all_of(conditions)
}

fn all_of(take parts: List<Condition>) -> Condition {
  if parts.size == 1 { parts[0] } else { :all_of(parts) }
}

fn any_of(take parts: List<Condition>) -> Condition {
  if parts.size == 1 { parts[0] } else { :any_of(parts) }
}

// Reads any number of clauses, such as "if wish 1 is granted, unless there is a camel".
fn parse_clauses(edit words: Words, place: Place) -> List<Condition> {
  var conditions = List<Condition>()
  while words.attempt(rest => parse_clause_start(edit rest)) is some(sense) {
    conditions.push(match sense {
      :only_if => parse_condition(edit words, place, is_unless: false)
      :unless => parse_condition(edit words, place, is_unless: true).opposite()
      :depending_on => subject_is(parse_subject(edit words, place) else fail Problem.unclear, true)
    })

    while words.eat([",", "but"]) {}
  }

  conditions
}

type Sense = only_if | unless | depending_on

// Reads "if", "unless", "except while" and the like.
fn parse_clause_start(edit words: Words) -> Sense? {
  var leading = List<Str>()
  while words.choose(lead_ins) is some(choice) { leading.push(lead_ins[choice]) }
  start = clause_starts[try words.choose(clause_starts)]
  sense_of(leading.join(" "), start) else fail Problem.unclear
}

table sense_of(lead_in: Str, start: Str) -> Sense? {
  ""                           | "unless"                   => :unless
  ""                           | "depending on"             => :depending_on
  _                            | "unless" or "depending on" => none
  "" or "only"                 | _                          => :only_if
  "not" or "never"             | _                          => :unless
  "except" or "except for"     | _                          => :unless
  "apart from" or "other than" | _                          => :unless
  _                            | _                          => none
}

// Reads up to the next clause or one of the `stops`, and returns what it passed.
fn take_until_clause(edit words: Words, stops: [Str]) -> Words {
  var passed = words.take_until(stops + clause_starts)
  if words.starts_with(clause_starts) { words.take_back(edit passed, lead_ins) }

  passed
}

// "And" binds more tightly than "or".
fn parse_condition(edit words: Words, place: Place, is_unless: Bool) -> Condition {
  var choices = List<Condition>(), tests = List<Condition>(), may_omit_opening = false
  loop {
    // In "there isn't a cat or a dog", the "not" might cover the dog too.
    is_denial = words.starts_with(denials)
    test = parse_test(edit words, place, may_omit_opening)
    may_omit_opening = test is :exists(_, _) and not is_denial
    tests.push(test)

    // After "unless", these might begin a clause of their own, which asks for the opposite.
    if is_unless and words.starts_with(new_clauses) { fail Problem.unclear }

    if words.eat(["or", ", or"]) {
      choices.push(all_of(replace(edit tests, [])))
    } else if not words.eat(["and", ", and"]) {
      return any_of(choices + [all_of(tests)])
    }

    words.eat(["if", "only when"])
  }
}

const new_clauses: [Str] = ["and if", ", and if", "and only", ", and only", "or only", ", or only"]

const denials: [Str] = [
  "there is not", "there are not", "there were not", "i have not", "i do not have",
]

// Reads "wish 2 is granted" or "there is no palace".
fn parse_test(edit words: Words, place: Place, may_omit_opening: Bool) -> Condition {
  if words.attempt(rest => parse_subject(edit rest, place)) is some(subject) {
    return subject_is(subject, parse_verdict(edit words) else fail Problem.unclear)
  }

  is_denial = words.eat(denials)
  has_opening = is_denial or words.eat(["there is", "there are", "there were", "i have"])
  if not has_opening and not (may_omit_opening and words.starts_with(["a", "an", "some", "no"])) {
    fail Problem.unclear
  }

  if is_denial { words.eat(["any more"]) }
  is_absent = is_denial or words.eat(["no more", "no"])
  name = take_until_clause(edit words, [",", "and", "or", "but", "then", "i wish"])
  :exists(parse_thing(name), not is_absent)
}

fn subject_is(subject: Subject, verdict: Bool) -> Condition {
  wanted = if subject.amount is :not_one { not verdict } else { verdict }
  is_one_enough = subject.amount is :at_least_one
  tests = subject.targets.map(target => match target {
    :one(wish) => Condition.verdict(wish, wanted)
    :span(span) if is_one_enough => Condition.some_in(span, wanted)
    :span(span) => Condition.each_in(span, wanted)
  })

  if is_one_enough { any_of(tests) } else { all_of(tests) }
}

fn parse_ask(take words: Words, place: Place) -> Ask {
  is_want = words.eat(["i want"])
  if not is_want and not words.eat(["i wish", "wish"]) {
    return parse_order(edit words, place) else fail Problem.unclear
  }

  is_for = words.eat(["for"])
  if not is_for { words.eat(["that"]) }
  if words.attempt(rest => parse_verdict_ask(edit rest, place)) is some(ask) { return ask }

  if words.text().equals_no_case_ascii("no more wishes") { return :cancel([:span(:later)]) }

  is_for_deed = words.eat(["to", "i could"])
  if is_for_deed or words.eat(["you would", "you to", "you"]) {
    if parse_order(edit words, place) is some(ask) { return ask }
    return if is_for_deed { license_to(words, "") } else { fail Problem.unclear }
  }

  if words.eat(["i were", "i was"]) { return license_to(words, "be ") }

  // "I want the palace gone" leaves out "to be".
  var verbs = vanishing_words.list()
  if is_want or is_for { verbs.push("gone") }
  words.drop_afterthoughts()
  if words.ends_with(verbs) { return :banish(parse_vanishing(words, verbs, place)) }

  // A thing follows "I want", but a whole sentence follows a bare "I wish", so it needs a known
  // verb.
  is_for_thing = words.eat(["there were", "there was", "there be", "there to be", "i had"])
    or (is_want and words.starts_with(articles))
  if not is_for and not is_for_thing { fail Problem.unclear }

  if words.eat(["no more", "no", "not"]) { return :banish(parse_absences(words)) }
  things = parse_things(words)
  if (is_want or is_for) and may_mean_to_banish(words, things, place) { fail Problem.unclear }
  :things(things)
}

// "The palace to vanish forever" isn't a thing. Nor is "the palace gone forever", if a wish in play
// asks for a palace, but "a love gone wrong" may be.
fn may_mean_to_banish(words: Words, things: [Thing], place: Place) -> Bool {
  if words.contains(verbs_with_to) { return true }
  if not words.contains(["gone"]) { return false }

  asked_for = place.asked_for.map(thing => thing.outline())
  things.any(thing => thing.is_among_before("gone", asked_for))
}

// Reads "cancel wish 2", "grant the next wish" or "banish the palace".
fn parse_order(edit words: Words, place: Place) -> Ask? {
  is_grant = words.eat(["grant"])
  is_banish = words.starts_with(["banish"])
  if not is_grant and not words.eat(refusing_verbs) { return none }
  if words.eat(["me"]) and is_grant { return :things(parse_things(words)) }

  if words.attempt(rest => parse_subject(edit rest, place)) is some(subject) {
    if not words.is_finished() { fail Problem.unclear }
    return ask_about(subject, is_grant)
  }

  if is_grant { fail Problem.unclear }
  things = split_names(words).flat_map(parse_banished)
  if is_banish { return :banish(things) }

  // The "both" of "cancel both" looks like any other name, but nobody has wished for one.
  if not unanswered(things, place.asked_for).is_empty() { fail Problem.unclear }
  :banish(things)
}

// Reads "wish 2 were refused".
fn parse_verdict_ask(edit words: Words, place: Place) -> Ask? {
  subject = try parse_subject(edit words, place)
  wanted = try parse_verdict(edit words)
  if not words.is_finished() { fail Problem.unclear }
  ask_about(subject, wanted)
}

fn ask_about(subject: Subject, wanted: Bool) -> Ask {
  // The genie won't pick which of "1 or 2" was meant.
  if subject.amount is :at_least_one { fail Problem.unclear }
  if wanted == (subject.amount is :each) {
    :endorse(subject.targets)
  } else {
    :cancel(subject.targets)
  }
}

// Reads "is granted" as true, and "is refused" or "isn't granted" as false.
fn parse_verdict(edit words: Words) -> Bool? {
  var is_positive = true
  loop {
    if words.eat(granted_words) { return is_positive }
    if words.eat(refused_words) { return not is_positive }
    if words.eat(["not", "never"]) {
      is_positive = not is_positive
    } else if not words.eat(linking_verbs) and not words.eat(helping_verbs) {
      return none
    }
  }
}

// The wishes that a sentence is about, and how many of them it means.
type Subject { targets: List<Target>, amount: Amount }
type Amount = each | at_least_one | not_one

// Reads "wishes 1, 2 and 5", "this wish or the next" or "any earlier wish".
fn parse_subject(edit words: Words, place: Place) -> Subject? {
  if words.attempt(rest => parse_group(edit rest)) is some(group) {
    if place.own is none and group.targets != [:span(:whole)] { fail Problem.unclear }
    return group
  }

  var targets: List<Target> = [:one(try parse_target(edit words, place))]
  var has_and = false, has_or = false
  loop {
    next = words.attempt(rest => {
      has_comma = rest.eat([","])
      joiner = rest.choose(["and", "or"])
      if joiner is none and not has_comma { return none }
      some((joiner, try parse_target(edit rest, place)))
    })

    (joiner, wish) = next else break
    has_and = has_and or joiner == 0
    has_or = has_or or joiner == 1
    targets.push(:one(wish))
  }

  if has_and and has_or { fail Problem.unclear }
  Subject { targets, amount: if has_or { :at_least_one } else { :each } }
}

fn parse_group(edit words: Words) -> Subject? {
  if words.eat(["everything"]) {
    span: Span = if words.eat(["else"]) { :others } else { :whole }
    return Subject { targets: [:span(span)], amount: :each }
  }

  amount: Amount = if words.eat(["all", "every", "each"]) {
    :each
  } else if words.eat(["any", "some"]) {
    :at_least_one
  } else if words.eat(["no", "none"]) {
    :not_one
  } else {
    return none
  }

  words.eat(["of"])
  words.eat(["the", "my"])
  span: Span = if words.eat(["earlier", "previous"]) {
    :earlier
  } else if words.eat(["later", "future"]) {
    :later
  } else if words.eat(["other"]) {
    :others
  } else {
    :whole
  }

  if words.eat(["wish", "wishes"]) { Subject { targets: [:span(span)], amount } } else { none }
}

// Reads "3", "wish 3" or "wish number 3", and returns the digits. It passes those words even if no
// number follows.
pub fn eat_number(edit words: Words) -> Text? {
  words.eat(["wish", "wishes"])
  words.eat(["number"])
  words.eat_digits()
}

// Reads the same, and returns the wish that has that number.
pub fn parse_numbered(edit words: Words) -> Size? {
  digits = try eat_number(edit words)
  number = digits.to_int() else fail Problem.bad_number
  Size.of(number - 1) else fail Problem.bad_number
}

// Reads a reference to one wish, such as "wish 3", "this wish" or "the next one".
pub fn parse_target(edit words: Words, place: Place) -> Size? {
  if parse_numbered(edit words) is some(wish) { return wish }

  if words.eat(own_names) { return place.this_wish() }
  if words.eat(["this"]) {
    return if words.is_finished() or words.starts_with(after_a_wish) {
      place.this_wish()
    } else {
      none
    }
  }

  words.eat(["the", "my"])
  found: Size? = if words.eat(["next"]) {
    place.next else fail Problem.unclear
  } else if words.eat(["previous", "last"]) {
    place.previous
  } else {
    try words.choose(ordinals)
  }

  // "The last unicorn" isn't a wish, but a bare "the last" is.
  is_wish = words.eat(["wish", "one"])
    or words.is_finished()
    or words.starts_with(linking_verbs)
    or words.starts_with(["and", "or", ","])
  if not is_wish { return none }
  found else fail Problem.no_previous
}

fn Place.this_wish(self) -> Size { @own else fail Problem.unclear }

// Divides "a palace, a camel and some dates". "Fish and chips" is one name.
fn split_names(take words: Words) -> List<Words> {
  phrases = (articles + ["no"]).map(article => "and {article}")
  separators = phrases.map(phrase => phrase[..]) + [","]
  words.drop_afterthoughts()  // The comma of "a palace, too" divides nothing.
  var names: List<Words> = [words.take_until(separators)]
  while words.eat([", and", ",", "and"]) { names.push(words.take_until(separators)) }
  names
}

fn parse_things(take words: Words) -> List<Thing> { split_names(words).map(parse_thing) }

// Reads one of those names in a banishment. There "fish and chips" is two things, though "the
// palace of gold and silver" is still one.
fn parse_banished(words: Words) -> List<Thing> {
  var is_in_trimmings = false
  names = words.split_at_and(before => {
    is_in_trimmings = is_in_trimmings or parse_thing(before).has_trimmings()
    not is_in_trimmings
  })

  names.map(parse_thing)
}

// Reads what follows the first "no" of "no palace and no camel". Without a "no" of its own, the
// camel might be wanted.
fn parse_absences(take words: Words) -> List<Thing> {
  var names = split_names(words)
  for edit name in names[1..] {
    if not name.eat(["no more", "no"]) { fail Problem.unclear }
  }

  names.flat_map(parse_banished)
}

// Reads "the palace and the camel would vanish". The palace may have a verb of its own, and
// otherwise goes by the next one.
fn parse_vanishing(take words: Words, verbs: [Str], place: Place) -> List<Thing> {
  var names =
    split_names(words).flat_map(name => name.split_at_and(before => ends_with_verb(before, verbs)))
  var things = List<Thing>(), doubtful = List<Thing>(), first_without_verb = 0
  for edit name in names {
    name.drop_afterthoughts()
    is_doubtful =
      verbs.first_where(each => name.ends_with([each])) is some(verb) and doubtful_verbs.has(verb)
    has_verb = name.drop_last(verbs)

    // "The palace never to vanish" and "a ring that would vanish" banish nothing.
    if has_verb and name.ends_with(["not", "never", "that", "which", "will", "should", "could"]) {
      fail Problem.unclear
    }

    things.append(parse_banished(name))
    if is_doubtful { doubtful.extend(things[first_without_verb..]) }
    if has_verb { first_without_verb = things.size }
  }

  if not unanswered(doubtful, place.asked_for).is_empty() { fail Problem.unclear }
  things
}

fn ends_with_verb(words: Words, verbs: [Str]) -> Bool {
  var name = copy words
  name.drop_afterthoughts()
  name.ends_with(verbs)
}

fn parse_thing(take words: Words) -> Thing {
  words.drop_afterthoughts()
  if words.contains(["wishes"]) and not words.contains(refused_words + granted_words) {
    if words.contains(["more", "unlimited", "infinite", "extra"]) { fail Problem.more_wishes }
  }

  article = parse_article(edit words)
  is_more_than_a_name = words.contains(linking_verbs + refusing_verbs + ["no", "or"])
  is_pronoun = words.starts_with(["it", "that", "them"])
  if is_more_than_a_name or is_pronoun { fail Problem.unclear }

  named = Thing { article, noun: plain_text(words) }
  if named.head().any(word => stray_words.has(word)) { fail Problem.unclear }
  if named.key() is [word] and not_names.has(word) { fail Problem.unclear }
  named
}

// Reads "a", "my" or "all of the", and returns it as the genie would say it back.
fn parse_article(edit words: Words) -> Text {
  article = articles[words.choose(articles) else return ""]
  if not amounts.has(article) { return turned_around(words.last_read()) else article }

  longer = words.attempt(rest => {
    link = if rest.eat(["of"]) { " of " } else { " " }
    pointer = pointers[try rest.choose(pointers)]
    some("{article}{link}{turned_around(rest.last_read()) else pointer}")
  })

  longer else article
}

// The genie can't make anyone fly or be king, but he can do the paperwork.
fn license_to(words: Words, verb: Str) -> Ask {
  :things([Thing { article: "a", noun: "license to {verb}{plain_text(words)}" }])
}

// A sentence about wishes that wasn't understood mustn't be granted as an oddly named thing.
fn plain_text(words: Words) -> Text {
  is_about_wishes = words.contains(["wish", "wishes"] + refused_words + granted_words)
  if words.is_finished() or is_about_wishes { fail Problem.unclear }
  words.text()
}
