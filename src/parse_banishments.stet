// Reads wishes to be rid of things, such as "no palace" and "the camel would vanish".
part of parse

// The verbs that follow what they banish. A phrase comes before any that it ends with.
table Vanishing   | text: Str         | form: VerbForm {
  would_vanish    | "would vanish"    | :certain
  to_vanish       | "to vanish"       | :with_to
  would_disappear | "would disappear" | :certain
  to_disappear    | "to disappear"    | :with_to
  would_go_away   | "would go away"   | :certain
  to_go_away      | "to go away"      | :with_to
  would_be_gone   | "would be gone"   | :certain
  to_be_gone      | "to be gone"      | :with_to
  be_gone         | "be gone"         | :certain
  were_gone       | "were gone"       | :certain
  was_gone        | "was gone"        | :certain
  didnt_exist     | "didn't exist"    | :certain
  did_not_exist   | "did not exist"   | :certain
  gone            | "gone"            | :bare
}

type VerbForm =
  | certain
  | with_to  // It might just be the end of a name, as in "the power to disappear".
  | bare     // So might this, which is a verb only after "I want" or "I wish for".

// This and the next are the rule for doubtful words, and nothing else looks at what's asked for.
// Such words are about banishing only if a wish in play asks for what they'd banish, and he turns a
// line away rather than guess.
//
// The `doubtful` things come after "cancel" or the like, or before a verb that isn't certain. So
// "cancel both" and "the power to disappear" are turned away, unless I've wished for such a thing.
fn banish_if_meant(take things: List<Thing>, doubtful: [Thing], place: Place) -> Ask {
  if not unanswered(doubtful, place.asked_for).is_empty() { fail Problem.unclear }
  :banish(things)
}

// Here a verb may be inside a name. "The palace to vanish forever" is never a thing. Nor is "the
// palace gone forever", if a wish in play asks for a palace, but "a love gone wrong" may be.
fn grant_if_meant(words: Words, place: Place) -> Ask {
  things = parse_things(words)
  may_banish = Vanishing.all.any(verb => match verb.form {
    :certain => false
    :with_to => words.contains([verb.text])
    :bare => words.contains([verb.text]) and {
      asked_for = place.asked_for.map(thing => thing.outline())
      things.any(thing => thing.is_among_before(verb.text, asked_for))
    }
  })

  if may_banish { fail Problem.unclear }
  :things(things)
}

// Reads one name of a list that banishes. There "fish and chips" is two things, though "the
// palace of gold and silver" is still one.
fn parse_banished(words: Words) -> List<Thing> {
  var is_in_trimmings = false
  names = words.split_at_and(before => {
    is_in_trimmings = is_in_trimmings or parse_thing(before).has_trimmings()
    not is_in_trimmings
  })

  names.map(parse_thing)
}

// Reads what follows the first "no" of "no palace and no camel". Without a "no" of its own, the
// camel might be wanted.
fn parse_absences(take words: Words) -> List<Thing> {
  var names = split_names(words)
  for edit name in names[1..] {
    if not name.eat(["no more", "no"]) { fail Problem.unclear }
  }

  names.flat_map(parse_banished)
}

// Reads "the palace and the camel would vanish". The palace may have a verb of its own, and
// otherwise goes by the next one.
fn parse_vanishing(take words: Words, opening: Opening, place: Place) -> Ask {
  var names = split_names(words)
    .flat_map(name => name.split_at_and(before => ends_with_verb(before, opening)))
  var things = List<Thing>(), doubtful = List<Thing>(), first_without_verb = 0
  for edit name in names {
    name.drop_afterthoughts()
    verb = final_verb(name, opening)
    if verb is some(found) {
      name.drop_last([found.text])

      // "The palace never to vanish" and "a ring that would vanish" banish nothing.
      if name.ends_with(["not", "never", "that", "which", "will", "should", "could"]) {
        fail Problem.unclear
      }
    }

    things.append(parse_banished(name))
    form = verb?.form else continue
    if form is not :certain { doubtful.extend(things[first_without_verb..]) }
    first_without_verb = things.size
  }

  banish_if_meant(things, doubtful, place)
}

fn final_verb(words: Words, opening: Opening) -> Vanishing? {
  Vanishing.all.first_where(
    verb => words.ends_with([verb.text]) and not (verb.form is :bare and opening is :bare_wish)
  )
}

// The verb may have afterthoughts, as in "the palace gone too".
fn ends_with_verb(words: Words, opening: Opening) -> Bool {
  var name = copy words
  name.drop_afterthoughts()
  final_verb(name, opening) is not none
}
