import ./model { Ban }
import ./phrases

// Reads the line as wish 5, where wish 4 has been withdrawn.
fn wish_in(line: Str) -> Wish { parse(Words(line), Place { own: 4, next: 5, previous: 2 }) }

// The same, where a wish in play asks for each of the nouns.
fn wish_among(nouns: [Str], line: Str) -> Wish {
  parse(Words(line), Place { own: 4, next: 5, previous: 2, asked_for: nouns.map(a) })
}

fn ask_in(line: Str) -> Ask { wish_in(line).ask }
fn a(noun: Str) -> Thing { Thing { article: "a", noun } }

type Letter = u8 where 'a' <= it <= 'z'

test "a wish for things" {
  line = each(
    "I wish for a palace.",
    "wish for a palace",
    "I wish I had a palace",
    "Grant me a palace, please",
  )
  expect wish_in(line) == Wish { ask: :things([a("palace")]) }
  expect ask_in("I want a Ming vase, a cat and a bow and arrow")
    == :things([a("Ming vase"), a("cat"), a("bow and arrow")])
  expect ask_in("I wish for the last unicorn")
    == :things([Thing { article: "the", noun: "last unicorn" }])
  expect ask_in("I wish for 3 camels") == :things([Thing { article: "", noun: "3 camels" }])
  expect ask_in("I wish for my portrait of me") is :things([portrait])
    and portrait == Thing { article: "your", noun: "portrait of me" }
    and portrait.text() == "your portrait of you"
  expect ask_in("I wish I could fly") == :things([a("license to fly")])
  expect ask_in("I wish I were king") == :things([a("license to be king")])
}

test "a banishment" {
  line = each(
    "I wish for no palace",
    "I wish there were no palaces",
    "I wish the palace would vanish",
    "banish the palace",
  )
  expect ask_in(line) is :banish([thing]) and thing.is_among([a("palace").outline()])
}

// The names that a wish banishes.
fn banished(wish: Wish) -> List<Text> {
  if wish.ask is :banish(things) { things.map(thing => thing.noun) } else { [] }
}

// The ways to banish that end with a verb.
const bans_with_verbs: List<Ban> = Ban.all.filter(ban => not ban.closing.is_empty())

// "Full" and "inside" begin trimmings, but not as the first word of a name.
table Kind     | noun: Str {
  fish         | "fish"
  red_camels   | "red camels"
  full_moon    | "full moon"
  inside_jokes | "inside jokes"
}

test "every and before the trimmings divides a banishment, and none after" (kinds: List<Kind>) {
  set_time_limit(120s)
  for ban in Ban.all {
    for last in ["palace", "palace of gold and silver", "full moat near fish and chips and tea"] {
      nouns = kinds.map(kind => kind.noun) + [last]
      listed = nouns.join(" and ")
      line = "{ban.opening}{ban.each} {listed}, {ban.each} {listed}{ban.closing}"
      expect banished(wish_among(nouns, line)) == (nouns + nouns).map(noun => Text(noun))
      expect ask_in("I wish for a {listed}") == :things([a(listed)])
    }
  }
}

test "and divides after a verb that banishes, whatever came before the verb" {
  ban = bans_with_verbs[each(0..bans_with_verbs.size)]
  for name in ["palace", "palace of gold and silver"] {
    for ending in ["", " too"] {
      line = "{ban.opening}the {name}{ban.closing}{ending} and camels{ban.closing}"
      expect banished(wish_among([name, "camel"], line)) == [name, "camels"]
    }
  }
}

test "words that might mean something else banish only what a wish in play asks for" {
  ban = each(Ban.all)
  line = "{ban.opening}{ban.each} power and camels, {ban.each} moat{ban.closing}"
  nouns: [Str] = ["magic power", "camel", "moat of ice"]
  expect banished(wish_among(nouns, line)) == ["power", "camels", "moat"]
  for missing in nouns {
    others = nouns.filter(noun => noun != missing)
    if ban.needs_a_wish {
      expect wish_among(others, line) fails Problem.unclear
    } else {
      expect wish_among(others, line) == wish_among(nouns, line)
    }
  }
}

// Returns none for a line that's turned away.
fn wish_beside_palace(line: Str) -> Wish? {
  wish_among(["palace"], line) catch _ { return none }
}

test "a final gone means to be gone, whatever comes before it" {
  opening = each("I want", "I wish for", "If 1 is granted, I want")
  for subject in [
    "the palace",
    "palaces",
    "the camel",
    "the palace and a camel",
    "the palace not",
    "no palace",
    "the palace,",
    "it",
    "you",
    "this",
    "wish 1",
    "every wish",
  ] {
    for rest in ["", " now", ", please", " unless there is a cat"] {
      expect wish_beside_palace("{opening} {subject} GONE{rest}")
        == wish_beside_palace("{opening} {subject} to be gone{rest}")
    }
  }
}

test "gone isn't a verb by itself anywhere else" {
  expect wish_beside_palace("I wish the palace gone") is none
  expect ask_in("I want a love gone wrong") == :things([a("love gone wrong")])
  expect ask_in("I wish I had a summer long gone") == :things([a("summer long gone")])
  expect ask_in("I want to be gone") == :things([a("license to be gone")])
  expect ask_in("I wish for a camel {each("be", "were", "would be")} gone") == :banish([a("camel")])
}

// Words that he doesn't know, or that don't end a banishment.
table Sequel  | text: Str {
  forever     | " forever"
  right_now   | " right now"
  for_good    | " for good"
  from_sight  | " from my sight"
  and_tea     | " and tea"
  and_a_fig   | " and a fig"
  comma_a_fig | ", a fig"
}

type Sequels = List<Sequel> where 1 <= it.size <= 3

test "what I want rid of is never granted as a thing, whatever follows the verb" (
  sequels: Sequels,
) {
  nouns: [Str] = ["golden palace", "camel", "moat of ice", "love gone wrong", "cat and full moon"]
  rest = sequels.map(sequel => sequel.text).join("")
  for opening in ["I want the", "I wish for a", "If 1 is granted, I want a fig and my"] {
    for name in nouns + ["Palaces", "moat", "camel now", "camel and moat of ice"] {
      for verb in ["to vanish", "to disappear", "to go away", "to be gone", "gone", "GONE"] {
        expect wish_among(nouns, "{opening} {name} {verb}{rest}") fails Problem.unclear
      }
    }
  }
}

test "gone is part of a name when no wish in play asks for what comes before it" {
  name = each("love gone wrong", "gone palace", "palace guard gone mad", "fig and palace gone cold")
  expect wish_beside_palace("I want a {name}") == Wish { ask: :things([a(name)]) }
  expect wish_among(["love"], "I wish I had a love gone wrong").ask
    == :things([a("love gone wrong")])
}

test "a thing with such a verb in its name can still be had, asked after and banished" {
  name = "license to {each("vanish", "disappear", "go away")} forever"
  expect ask_in("I wish {name.trim_prefix("license ")}") == :things([a(name)])
  expect ask_in("{each("I wish I had", "Grant me")} a {name}") == :things([a(name)])
  expect condition_in("if there is a {name}") == :exists(a(name), true)
  for line in ["I want the {name} gone", "I wish for no {name}", "Banish the {name}"] {
    expect banished(wish_among([name], line)) == [name]
  }
}

test "each name in a list goes by the next verb" {
  line = each(
    "I wish for the hat and the power to disappear, and the moat and the camel would vanish",
    "I wish the moat and the camel would vanish, and the hat and the power to disappear",
  )
  expect banished(wish_among(["hat", "power"], line)).sorted() == ["camel", "hat", "moat", "power"]
  expect wish_among([each("hat", "power"), "moat", "camel"], line) fails Problem.unclear
}

test "a name after a bare and has to pass as a name" {
  ban = each(Ban.all)
  for rest in ["", "it", "this", "too", "not camels", "full moat but not tea"] {
    line = "{ban.opening}{ban.each} palace and {rest}{ban.closing}"
    expect wish_among(["palace and {rest}"], line) fails Problem.unclear
  }
}

test "a banishment is divided where a wish for things is, and at a bare and" {
  line = each(
    "banish a palace, and a bow and arrow",
    "I wish a palace would vanish and a bow and arrow would disappear",
  )
  expect ask_in(line) == :banish([a("palace"), a("bow"), Thing { article: "", noun: "arrow" }])
}

// Written out from the rules, so that a word that's missing from the code's list is noticed.
const ways_to_point: [Str] = [
  "a", "an", "the", "some", "any", "all", "every", "each", "both", "another", "my", "your", "this",
  "these", "those", "all the", "all my", "all of the", "all of those", "both the", "both of my",
  "each of the", "some of my", "any of these",
]

test "a banishment names just its things, whatever points at them" {
  bans = Ban.all.filter(ban => not ban.each.starts_with("no"))
  ban = bans[each(0..bans.size)]
  for article in ways_to_point {
    for joiner in [",", " and", ", and"] {
      line = "{ban.opening}{article} palace{joiner} {article} camel{ban.closing}"
      expect banished(wish_among(["palace", "camel"], line)) == ["palace", "camel"]
    }
  }
}

test "a thing is wished for, and asked after, with the same words" {
  for article in ways_to_point {
    expect ask_in("I wish for {article} palace and {article} camel") is :things(things)
      and things.map(thing => thing.noun) == ["palace", "camel"]
    expect condition_in("if I have {article} palace") is :exists(thing, true)
      and thing.noun == "palace"
  }
}

test "a verb that banishes doesn't, when it's denied or only describes the thing" {
  ban = bans_with_verbs[each(0..bans_with_verbs.size)]
  for name in ["the palace", "a palace of ice"] {
    for word in ["not", "never", "that", "which", "will", "should", "could"] {
      // It's turned away for its wording, and not because nobody has asked for such a thing.
      noun = "{name} {word}"
      expect wish_among([noun], "{ban.opening}{noun}{ban.closing}") fails Problem.unclear
    }
  }
}

test "a cancellation" {
  line = each(
    "Cancel wish 3",
    "cancel #3",
    "I wish that wish 3 were refused",
    "I wish wish 3 weren't granted",
    "I wish for the previous wish to be cancelled",
    "I wish you would refuse my third wish",
    "I wish to undo the last one",
  )
  expect wish_in(line) == Wish { ask: :cancel([:one(2)]) }
}

test "wishes about this wish, the next, and several" {
  expect ask_in("Kindly refuse this wish") == :cancel([:one(4)])
  expect ask_in("I wish the next wish were granted") == :endorse([:one(5)])
  expect ask_in("cancel wishes 1, 2, and the next") == :cancel([:one(0), :one(1), :one(5)])
  expect ask_in("refuse all of my earlier wishes") == :cancel([:span(:earlier)])
  expect ask_in("I wish no later wish be granted") == :cancel([:span(:later)])
  expect ask_in("I wish for no more wishes") == :cancel([:span(:later)])
  expect ask_in("cancel everything else") == :cancel([:span(:others)])
  expect ask_in("grant every wish") == :endorse([:span(:whole)])
}

test "a bare this means this wish, wherever it stands" {
  (before, after) = each(
    ("Refuse ", ""),
    ("Banish ", " if there is a cat"),
    ("Grant ", " and the next"),
    ("Cancel 1, ", ", and 2"),
    ("I wish ", " weren't granted"),
    ("I wish ", " would come true"),
    ("I wish for ", " to be refused"),
    ("I want a cat if ", " comes true"),
    ("I want a cat if ", " or 1 is granted"),
    ("I want a cat depending on ", " unless there is a dog"),
    ("Depending on ", " I wish for a cat"),
  )
  expect wish_in("{before}this{after}") == wish_in("{before}this wish{after}")
}

test "a bare this is never a thing, though a name may begin with it" {
  line = each("I wish for this", "I wish this would vanish", "Banish the palace, this")
  expect wish_in(line) fails Problem.unclear
  expect ask_in("Banish this palace") == :banish([Thing { article: "this", noun: "palace" }])
}

test "what isn't understood isn't guessed at" {
  line = each(
    "",
    "a palace",
    "I wish for",
    "I wish it would rain",
    "cancel 1 or 2",
    "cancel wish 1 tomorrow",
    "I wish for wish 2 to be pondered",
    "I wish for a palace, no camel",
    "I wish for a palace and no camel",
    "I wish for no palace, a camel",
    "I wish for no palace, no camel and the moat",
    "I wish for no palace and no",
    "banish the palace and no camel",
    "I wish for a palace or a tent",
    "I wish for a palace, and cancel 2",
    "I wish for a hat when it rains",
    "cancel it",
  )
  expect wish_in(line) fails Problem.unclear
  expect wish_in(each("cancel 0", "cancel wish 99999999999999999999")) fails Problem.bad_number
  expect wish_in("I wish for more wishes") fails Problem.more_wishes
  expect parse(Words("cancel the last wish"), Place {
    own: 0,
    next: 1,
    previous: none,
  }) fails Problem.no_previous
}

test "without for, a verb that he doesn't know is turned away" (verb: List<Letter>) {
  opening = each("I wish", "I wish that", "Wish")
  subject = each("the palace", "a camel", "my palace", "some dates", "every cat", "gold")
  object = each("", " gold", " a moat", " in the sun")
  expect wish_in(
    "{opening} {subject} z{verb.map(letter => "{Char(letter)}").join("")}{object}"
  ) fails Problem.unclear
}

// The words before and after each place where a name can stand.
const name_places: [(Str, Str)] = [
  ("I wish for a ", ""),
  ("I wish I had a ", " and a camel"),
  ("Grant me a camel, a ", " if 1 is granted"),
  ("Banish the ", ""),
  ("Banish the ", ", the camel"),
  ("I wish for no ", " and no camel"),
  ("I wish there were no camel and no ", ""),
  ("I wish the ", " would vanish"),
  ("I wish for a camel unless there is a ", ""),
  ("If there is no ", " or a tent, I wish for a camel"),
]

const endings: [Str] = [" too", " again", " now", " anymore", " as well", " AGAIN now"]

test "an afterthought is dropped from the end of any name, and nowhere else" {
  (before, after) = name_places[each(0..name_places.size)]
  for name in ["palace", "well", "palace near the sea", "now famous tattoo"] {
    plain = wish_in("{before}{name}{after}")
    expect phrases.reading(plain, 4).contains(name)
    for ending in endings { expect wish_in("{before}{name}{ending}{after}") == plain }
  }

  for ending in endings {
    expect wish_in("{before}{ending}{after}") fails Problem.unclear
  }
}

test "an afterthought may follow a comma, or a verb that banishes" {
  (before, after) = each(
    ("I wish for a palace", ""),
    ("Banish the palace and the camel", ""),
    ("I wish the palace didn't exist", ""),
    ("I wish the palace would go away", " if there is a camel"),
  )
  for ending in endings {
    expect wish_in("{before}{ending}{after}") == wish_in("{before}{after}")
    expect wish_in("{before},{ending}{after}") == wish_in("{before}{after}")
  }
}

test "please can follow any name" {
  (before, after) = name_places[each(0..name_places.size)]
  expect wish_in("{before}palace please{after}") == wish_in("{before}palace{after}")
}

test "a courtesy can follow any request, whether or not a condition comes next" {
  request = each("I wish for a palace", "Banish the palace", "Cancel wish 1", "I wish to fly")
  for courtesy in [" please", ", please", ", thanks", ", thank you", ", genie", ", please, genie"] {
    for rest in ["", " if there is a cat", ", but not if there is a cat"] {
      expect wish_in("{request}{courtesy}{rest}") == wish_in("{request}{rest}")
    }
  }

  expect ask_in("I wish for a genie") == :things([a("genie")])
}

test "a word that makes more than a name is turned away anywhere before the trimmings" {
  (before, after) = name_places[each(0..name_places.size)]
  for word in ["a", "an", "nor", "but", "instead", "until", "not", "NOT", "except"] {
    for name in ["the {word} palace", "moat {word} palace", "full moat {word} red palace of ice"] {
      expect wish_in("{before}{name}{after}") fails Problem.unclear
    }
  }
}

// The words before and after each place where a name can stand with no article.
const bare_places: [(Str, Str)] = [
  ("I wish for ", ""),
  ("I wish there were ", ""),
  ("I wish I had ", ""),
  ("I wish I had tea and some ", ""),
  ("Grant me a camel, ", ""),
  ("I wish for tea if there are ", ""),
]

test "a denial or a regret is turned away anywhere before the trimmings" (kind: Kind?) {
  filler = kind?.noun else ""
  for (before, after) in name_places + bare_places {
    for word in ["never", "NEVER", "wished", "Wished"] {
      for rest in ["", "any camels", "for a palace", "seen the sea"] {
        line = "{before}{filler} {word} {rest}{after}"
        if kind is not none and Words(line).contains(["never if"]) {
          expect wish_in(line) == wish_in("{before}{filler}{after.replace("if", "unless")}")
        } else {
          expect wish_in(line) fails Problem.unclear
        }
      }
    }
  }
}

expect wish_in("I wish I had tea and never coffee") fails Problem.unclear

test "never and wished may be in trimmings, in a longer word or in a deed" {
  (before, after) = name_places[each(0..name_places.size)]
  for name in ["purse that never empties", "never-ending story", "hat that I wished on"] {
    expect phrases.reading(wish_in("{before}{name}{after}"), 4).contains(name)
  }

  expect ask_in("I wish to never grow old") == :things([a("license to never grow old")])
}

const vague_words: [Str] = ["nothing", "anything", "everything", "Nothing", "EVERYTHING"]

test "nothing, anything or everything is never a whole name, but may be part of one" {
  (before, after) = name_places[each(0..name_places.size)]
  for word in vague_words {
    for ending in [""] + endings {
      expect wish_in("{before}{word}{ending}{after}") fails Problem.unclear
    }

    for name in ["{word} bagel", "sweet {word}", "theory of {word}"] {
      expect phrases.reading(wish_in("{before}{name}{after}"), 4).contains(name)
    }
  }
}

test "nor is it one with no article, or beside another name" {
  (before, after) = each(
    ("I wish for ", ""),
    ("I wish there were ", ""),
    ("Grant me a camel, ", ""),
    ("Banish palaces and ", ""),
    ("I wish ", " would vanish"),
    ("I wish for tea if there is ", ""),
    ("I wish for tea unless I don't have ", ""),
  )
  for word in vague_words {
    expect wish_in("{before}{word}{after}") fails Problem.unclear
  }
}

test "everything is still every wish, where a wish can be meant" {
  line = each("Banish everything", "Cancel everything", "I wish everything were refused")
  expect ask_in(line) == :cancel([:span(:whole)])
}

test "trimmings and deeds may have those words" {
  expect ask_in("I wish for a palace with a moat but not an ox")
    == :things([a("palace with a moat but not an ox")])
  expect ask_in("I wish I were a king again") == :things([a("license to be a king again")])
}

fn condition_in(clause: Str) -> Condition { wish_in("I wish for a camel {clause}").condition }

test "a condition can come first or last" {
  line = each(
    "I wish for a camel if the next one is granted",
    "I wish for a camel, but only if wish 6 comes true",
    "I wish for a camel unless the next is refused",
    "I wish for a camel, depending on the next wish",
    "If the next wish isn't refused, then I wish for a camel",
  )
  expect wish_in(line) == Wish { ask: :things([a("camel")]), condition: :verdict(5, true) }
}

test "not or except before if or when means unless, wherever the clause stands" {
  hinge = "{each("not", "except")} {each("if", "when")}"
  (before, after) = each(
    ("I wish for a camel ", ""),
    ("Cancel wish 1, but ", " or a tent"),
    ("I wish for a camel if 1 is granted, but ", ""),
    ("I wish for a camel if there is a tent ", ""),
    ("", ", I wish for a camel"),
  )
  expect wish_in("{before}{hinge} there is a palace{after}")
    == wish_in("{before}unless there is a palace{after}")
}

test "only when means if, and even or just is turned away, wherever the clause stands" {
  (before, after) = each(
    ("I wish for a camel ", ""),
    ("I wish for a camel if there is a tent ", ""),
    ("I wish for a camel if there is a tent, and ", ""),
    ("", ", I wish for a camel"),
  )
  expect wish_in("{before}only when there is a palace{after}")
    == wish_in("{before}if there is a palace{after}")

  hinge = "{each("even", "just", "not even")} {each("if", "when")}"
  expect wish_in("{before}{hinge} there is a palace{after}") fails Problem.unclear
}

// Written out from the rules, so that a word that's missing from the code's list is noticed.
const plain_hinges: [Str] = [
  "if", "when", "whenever", "while", "as long as", "so long as", "provided", "provided that",
]

// The words before and after each place where a clause can begin.
const clause_places: [(Str, Str)] = [
  ("I wish for tea ", ""),
  ("I wish for a cup of tea, but ", ""),
  ("I wish to fly but ", ""),
  ("Cancel wish 1, ", ""),
  ("I wish for tea if there is a tent ", ""),
  ("", ", I wish for tea"),
]

test "the word before a condition means the same, however the condition begins" {
  (before, after) = clause_places[each(0..clause_places.size)]
  plain = wish_in("{before}if there is a palace{after}")
  opposite = wish_in("{before}unless there is a palace{after}")
  for hinge in plain_hinges {
    clause = "{hinge} there is a palace{after}"
    for word in ["", "only"] { expect wish_in("{before}{word} {clause}") == plain }
    for word in ["not", "never", "except"] { expect wish_in("{before}{word} {clause}") == opposite }
    for word in ["even", "just", "especially", "not only", "not even"] {
      expect wish_in("{before}{word} {clause}") fails Problem.unclear
    }
  }

  for word in ["not", "never", "except", "only", "even", "just", "especially"] {
    for clause in ["unless there is a palace", "depending on wish 1"] {
      expect wish_in("{before}{word} {clause}{after}") fails Problem.unclear
    }
  }
}

test "every way to make an exception works as except does, whatever is around it" {
  (before, after) = clause_places[each(0..clause_places.size)]
  exception = each("except for", "apart from", "other than", "Apart From")
  for hinge in plain_hinges + ["if and only if"] {
    clause = "{hinge} there is a palace{after}"
    expect wish_in("{before}{exception} {clause}") == wish_in("{before}except {clause}")

    for word in ["not", "only", "even", "except", exception] {
      for words in ["{word} {exception}", "{exception} {word}"] {
        expect wish_in("{before}{words} {clause}") fails Problem.unclear
      }
    }
  }

  expect wish_in("{before}{exception} unless there is a palace{after}") fails Problem.unclear
}

test "those words stay in a name when no condition comes just after them" {
  name = each("house apart from the rest", "pet other than cats", "cup of all tea except for mint")
  expect wish_in("I wish for a {name} if 1 is granted")
    == Wish { ask: :things([a(name)]), condition: :verdict(0, true) }
}

test "conditions on several wishes" {
  expect condition_in("if wishes 1 and 2 are refused")
    == :all_of([:verdict(0, false), :verdict(1, false)])
  expect condition_in("unless 1 or 2 is granted")
    == :all_of([:verdict(0, false), :verdict(1, false)])
  expect condition_in("if 1 is granted or 2 is granted and 3 is refused")
    == :any_of([:verdict(0, true), :all_of([:verdict(1, true), :verdict(2, false)])])
  expect condition_in("if no later wish is granted") == :each_in(:later, false)
  expect condition_in("unless every other wish is granted") == :some_in(:others, false)
}

test "conditions on things" {
  expect condition_in(
    each("unless there's a palace", "if I don't have a palace", "if there isn't a palace")
  ) == :exists(a("palace"), false)
  expect condition_in("if there is a palace or a tent, unless wish 1 is granted") == :all_of([
    :any_of([:exists(a("palace"), true), :exists(a("tent"), true)]),
    :verdict(0, false),
  ])
}

// The ways to say that a thing is there, and that it isn't.
const presences: [Str] = ["there is a", "there's a", "there are some", "I have a"]
const absences: [Str] = ["there is no", "I have no", "there is no more", "I have no more"]

const negations: [Str] = [
  "there isn't a",
  "there aren't any",
  "there is not a",
  "I don't have a",
  "there isn't any more",
]

test "every way to say that a thing is there, or isn't, is about that thing" {
  for opening in presences + absences + negations {
    expect condition_in("if {opening} cat") is :exists(thing, wanted)
      and thing.noun == "cat"
      and wanted == presences.has(opening)
  }
}

test "there is can be left out only where it was just said, and wasn't denied" {
  hinge = each("if", "unless")
  joiner = each(" and", " or", ", and", ", or")
  rest = each("a dog", "no dog")
  for opening in presences + absences {
    expect condition_in("{hinge} {opening} cat{joiner} {rest}")
      == condition_in("{hinge} {opening} cat{joiner} there is {rest}")
  }

  for first in negations.map(opening => "{opening} cat") + ["1 is granted"] {
    expect condition_in("{hinge} {first}{joiner} {rest}") fails Problem.unclear
    expect condition_in("{hinge} {first}{joiner} there is {rest}") is :all_of(_) | :any_of(_)
  }
}

test "a clause that asks for something isn't swallowed by one that asks for its opposite" {
  first = "{each("unless", "but not if", "except while")} there is a cat"
  for joiner in [" and if", ", and if", " and only when", " or only when"] {
    expect condition_in("{first}{joiner} there is a dog") fails Problem.unclear
  }

  expect condition_in("{first} or if there is a dog") == condition_in("{first} or there is a dog")
}

test "a condition that isn't understood isn't dropped" {
  clause =
    each("if", "if it rains", "if wish 1", "if 1 is granted twice", "if 1 and 2 or 3 are granted")
  expect condition_in(clause) fails Problem.unclear
}
