// Reads references to wishes, such as "wish 3" and "any earlier wish", and verdicts on them.
part of parse

const refused_words: [Str] = ["refused", "cancelled", "canceled", "revoked", "denied", "undone"]
const granted_words: [Str] = ["granted", "comes true", "come true", "came true"]
const linking_verbs: [Str] = ["is", "are", "was", "were", "be", "been"]
const helping_verbs: [Str] = ["to", "would", "will", "should", "has", "had", "get", "gets", "do"]

// What can follow a reference to a wish. Before any other word, "this" begins a name.
const after_a_wish: List<Str> = linking_verbs
  + helping_verbs
  + granted_words
  + refused_words
  + clause_starts
  + lead_ins
  + [",", "and", "or", "but", "then", "i wish"]

// The ways for a wish to name itself, besides a bare "this".
const own_names: [Str] = ["this very wish", "this wish", "this one", "itself"]

const ordinals: [Str] = [
  "first", "second", "third", "fourth", "fifth", "sixth", "seventh", "eighth", "ninth", "tenth",
]

// Reads "is granted" as true, and "is refused" or "isn't granted" as false.
fn parse_verdict(edit words: Words) -> Bool? {
  var is_positive = true
  loop {
    if words.eat(granted_words) { return is_positive }
    if words.eat(refused_words) { return not is_positive }
    if words.eat(["not", "never"]) {
      is_positive = not is_positive
    } else if not words.eat(linking_verbs) and not words.eat(helping_verbs) {
      return none
    }
  }
}

// The wishes that a sentence is about, and how many of them it means.
type Subject { targets: List<Target>, amount: Amount }
type Amount = each | at_least_one | not_one

// Reads "wishes 1, 2 and 5", "this wish or the next" or "any earlier wish".
fn parse_subject(edit words: Words, place: Place) -> Subject? {
  if words.attempt(rest => parse_group(edit rest)) is some(group) {
    if place.own is none and group.targets != [:span(:whole)] { fail Problem.unclear }
    return group
  }

  var targets: List<Target> = [:one((try parse_reference(edit words, place)).wish)]
  var joiners = List<Joiner>()
  loop {
    next = words.attempt(rest => {
      joiner = try parse_joiner(edit rest)
      some((joiner, try parse_reference(edit rest, place)))
    })

    (joiner, reference) = next else break
    joiners.push_unique(joiner)
    targets.push(:one(reference.wish))
  }

  if joiners.has(:both) and joiners.has(:either) { fail Problem.unclear }
  Subject { targets, amount: if joiners.has(:either) { :at_least_one } else { :each } }
}

type Joiner = both | either | bare_comma

fn parse_joiner(edit words: Words) -> Joiner? {
  if words.eat(["and", ", and"]) { return :both }
  if words.eat(["or", ", or"]) { return :either }
  if words.eat([","]) { :bare_comma } else { none }
}

fn parse_group(edit words: Words) -> Subject? {
  if words.eat(["everything"]) {
    span: Span = if words.eat(["else"]) { :others } else { :whole }
    return Subject { targets: [:span(span)], amount: :each }
  }

  amount: Amount = if words.eat(["all", "every", "each"]) {
    :each
  } else if words.eat(["any", "some"]) {
    :at_least_one
  } else if words.eat(["no", "none"]) {
    :not_one
  } else {
    return none
  }

  words.eat(["of"])
  words.eat(["the", "my"])
  span: Span = if words.eat(["earlier", "previous"]) {
    :earlier
  } else if words.eat(["later", "future"]) {
    :later
  } else if words.eat(["other"]) {
    :others
  } else {
    :whole
  }

  if words.eat(["wish", "wishes"]) { Subject { targets: [:span(span)], amount } } else { none }
}

// Reads "3", "wish 3" or "wish number 3", and returns the digits. It passes those words even if no
// number follows.
pub fn eat_number(edit words: Words) -> Text? {
  words.eat(["wish", "wishes"])
  words.eat(["number"])
  words.eat_digits()
}

// Reads the same, and returns the wish that has that number.
pub fn parse_numbered(edit words: Words) -> Size? {
  digits = try eat_number(edit words)
  number = digits.to_int() else fail Problem.bad_number
  Size.of(number - 1) else fail Problem.bad_number
}

// How a wish is named: as "wish 3", as "this wish", or as "the first", "the last" or the like.
pub type Naming = by_number | as_this | by_place

pub data Reference { wish: Size, naming: Naming }

// Reads a reference to one wish, such as "wish 3", "this wish" or "the next one".
pub fn parse_reference(edit words: Words, place: Place) -> Reference? {
  if parse_numbered(edit words) is some(wish) { return Reference { wish, naming: :by_number } }

  if words.eat(own_names) { return place.this_wish() }
  if words.eat(["this"]) {
    return if words.is_finished() or words.starts_with(after_a_wish) {
      place.this_wish()
    } else {
      none
    }
  }

  words.eat(["the", "my"])
  found: Size? = if words.eat(["next"]) {
    place.next else fail Problem.unclear
  } else if words.eat(["previous", "last"]) {
    place.previous
  } else {
    try words.choose(ordinals)
  }

  // "The last unicorn" isn't a wish, but a bare "the last" is.
  is_wish = words.eat(["wish", "one"])
    or words.is_finished()
    or words.starts_with(linking_verbs)
    or words.starts_with(["and", "or", ","])
  if not is_wish { return none }
  Reference { wish: found else fail Problem.no_previous, naming: :by_place }
}

fn Place.this_wish(self) -> Reference {
  Reference { wish: @own else fail Problem.unclear, naming: :as_this }
}

// Says whether any of the words might mean "this wish", even if they can't all be read.
pub fn has_this(words: Words) -> Bool { words.contains(own_names + ["this"]) }
