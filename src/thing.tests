fn answers_to(noun: Str, name: Str) -> Bool {
  Thing { article: "a", noun }.outline().answers_to(Thing { article: "", noun: name }.key())
}

test "a thing answers to its kind, with or without its trimmings" {
  name = each("palace", "Palaces", "golden palace", "palace of ice", "golden palace of ice")
  expect answers_to("golden palace of ice", name)
}

test "a thing doesn't answer to its trimmings alone" {
  expect not answers_to("golden palace of ice", each("ice", "golden", "marble palace"))
  expect not answers_to("palace guard", "palace")
  expect not answers_to("cape", "cap")
}

// Written out from the rules, so that a word that's missing from the code's list is noticed.
const trimming_starts: [Str] = [
  "of", "with", "in", "on", "at", "by", "for", "from", "to", "full", "made", "that", "which",
  "named", "called", "near", "under", "over", "above", "below", "behind", "beside", "beneath",
  "inside", "outside", "around", "beyond", "without", "like",
]

test "every kind of trimming ends the kind, and none begins at the first word" {
  start = trimming_starts[each(0..trimming_starts.size)]
  for first in ["", "golden"] + trimming_starts {
    kind = "{first} palace"
    expect answers_to(kind, "palace")
    for trimmings in ["{start} the sea", "{start.upper_ascii()} a moat by the sea"] {
      noun = "{kind} {trimmings}"
      expect ["palace", kind, "palace {trimmings}", noun].all(name => answers_to(noun, name))
      expect not ["sea", "moat", start, trimmings].any(name => answers_to(noun, name))
    }
  }
}

expect answers_to("gold and silver", each("gold", "silver", "gold and silver"))

// A name mustn't be cut down to nothing, which would match other things.
expect not answers_to("gold and silver", "too,")

test "plurals match their singulars" {
  expect answers_to("rubies", "ruby") and answers_to("fox", "foxes")
  expect answers_to("glass", "glasses") and answers_to("horse", "horses")
  expect answers_to("monkeys", "monkey") and answers_to("peach", "peaches")
}

type Letter = u8 where 'a' <= it <= 'z'

// How a word may end, and how its plural then does.
const plural_endings: [(Str, Str)] = [
  ("t", "ts"),
  ("te", "tes"),
  ("se", "ses"),
  ("ie", "ies"),
  ("ey", "eys"),
  ("ly", "lies"),
  ("us", "uses"),
  ("ss", "sses"),
  ("x", "xes"),
  ("z", "zes"),
  ("ch", "ches"),
  ("sh", "shes"),
  ("to", "toes"),
  ("no", "nos"),
  ("l", "ls"),
  ("le", "les"),
  ("n", "ns"),
  ("ne", "nes"),
]

test "a word answers to itself and its plural, and to no other word" (letters: List<Letter>) {
  start = letters.map(letter => "{Char(letter)}").join("")
  for row, (singular, plural) in plural_endings {
    for other_row, (other_singular, other_plural) in plural_endings {
      for (noun, name) in [
        (singular, other_singular),
        (singular, other_plural),
        (plural, other_singular),
      ] {
        expect answers_to("{start}{noun}", "{start}{name}") == (row == other_row)
      }
    }
  }
}

expect not answers_to("princess", "princes") and not answers_to("tease", "tea")

test "an accent is the same whether it's typed as one character or two" {
  expect answers_to("caf\u{e9}", "CAFE\u{301}") and not answers_to("caf\u{e9}", "cafe")
}

test "no letter's case changes a key" {
  for code in 0..0x20000 {
    letter = Char.of(u32(code)) else continue
    noun = "{letter}"
    for other in [unicode.upper(noun), unicode.lower(noun)] {
      expect other == noun or answers_to(noun, other)
    }
  }
}
