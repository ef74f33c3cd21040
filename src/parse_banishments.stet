// Reads wishes to be rid of things, such as "no palace" and "the camel would vanish".
part of parse

// A phrase comes before any that it ends with.
const vanishing_words: [Str] = [
  "would vanish", "to vanish", "would disappear", "to disappear", "would go away", "to go away",
  "would be gone", "to be gone", "be gone", "were gone", "was gone", "didn't exist",
  "did not exist",
]

// These might just be the end of a name, as in "the power to disappear".
const verbs_with_to: [Str] = ["to vanish", "to disappear", "to go away", "to be gone"]
const doubtful_verbs: List<Str> = verbs_with_to + ["gone"]

// "The palace to vanish forever" isn't a thing. Nor is "the palace gone forever", if a wish in play
// asks for a palace, but "a love gone wrong" may be.
fn may_mean_to_banish(words: Words, things: [Thing], place: Place) -> Bool {
  if words.contains(verbs_with_to) { return true }
  if not words.contains(["gone"]) { return false }

  asked_for = place.asked_for.map(thing => thing.outline())
  things.any(thing => thing.is_among_before("gone", asked_for))
}

// Reads one name of a list that banishes. There "fish and chips" is two things, though "the
// palace of gold and silver" is still one.
fn parse_banished(words: Words) -> List<Thing> {
  var is_in_trimmings = false
  names = words.split_at_and(before => {
    is_in_trimmings = is_in_trimmings or parse_thing(before).has_trimmings()
    not is_in_trimmings
  })

  names.map(parse_thing)
}

// Reads what follows the first "no" of "no palace and no camel". Without a "no" of its own, the
// camel might be wanted.
fn parse_absences(take words: Words) -> List<Thing> {
  var names = split_names(words)
  for edit name in names[1..] {
    if not name.eat(["no more", "no"]) { fail Problem.unclear }
  }

  names.flat_map(parse_banished)
}

// Reads "the palace and the camel would vanish". The palace may have a verb of its own, and
// otherwise goes by the next one.
fn parse_vanishing(take words: Words, verbs: [Str], place: Place) -> List<Thing> {
  var names =
    split_names(words).flat_map(name => name.split_at_and(before => ends_with_verb(before, verbs)))
  var things = List<Thing>(), doubtful = List<Thing>(), first_without_verb = 0
  for edit name in names {
    name.drop_afterthoughts()
    is_doubtful =
      verbs.first_where(each => name.ends_with([each])) is some(verb) and doubtful_verbs.has(verb)
    has_verb = name.drop_last(verbs)

    // "The palace never to vanish" and "a ring that would vanish" banish nothing.
    if has_verb and name.ends_with(["not", "never", "that", "which", "will", "should", "could"]) {
      fail Problem.unclear
    }

    things.append(parse_banished(name))
    if is_doubtful { doubtful.extend(things[first_without_verb..]) }
    if has_verb { first_without_verb = things.size }
  }

  if not unanswered(doubtful, place.asked_for).is_empty() { fail Problem.unclear }
  things
}

fn ends_with_verb(words: Words, verbs: [Str]) -> Bool {
  var name = copy words
  name.drop_afterthoughts()
  name.ends_with(verbs)
}
