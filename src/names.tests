// Checks which things a name fits, and how it's read back, through whole conversations.
import unicode
import ./genie { Genie }
import ./helpers { answer }

// How a word is typed, and how he reads it back in the middle of a name and at its end.
table Word | text: Str  | inside: Str | at_end: Str {
  my       | "my"       | "your"      | "your"
  your     | "your"     | "my"        | "my"
  me       | "me"       | "you"       | "you"
  you      | "you"      | "you"       | "me"
  myself   | "myself"   | "yourself"  | "yourself"
  yourself | "yourself" | "yourself"  | "yourself"
  cat      | "cat"      | "cat"       | "cat"
  summer   | "été"      | "été"       | "été"
}

type Case = lower | title | upper
type Typed = List<(Word, Case)> where 1 <= it.size <= 3

fn in_case(word: Str, case: Case) -> Text {
  match case {
    :lower => word
    :title => "{unicode.upper_char(word.char_list()[0])}{word[word.char_list()[0].utf8_size()..]}"
    :upper => unicode.upper(word)
  }
}

fn statue_of(typed: Typed) -> Text {
  "statue of {typed.map(((word, case)) => in_case(word.text, case)).join(" ")}"
}

// Says whether a thing fits a name, and checks that every use of the name agrees.
fn fits(noun: Str, name: Str) -> Bool {
  var genie = Genie()
  _ = genie.hear("I wish for a {noun}")
  is_met = answer(edit genie, "I wish for tea if there is a {name}").contains("Wish 2 is granted.")
  var other = copy genie
  expect answer(edit other, "Cancel the {name}").contains("I take back wish 1") == is_met

  reply = answer(edit genie, "Banish the {name}")
  expect reply.contains("I take back wish 1") == is_met
  expect reply.contains("none to banish") != is_met
  is_met
}

test "a name fits a thing that I typed in the same words, whatever their case" (
  typed: Typed,
  case: Case,
) {
  for at, (word, _) in typed {
    for other in Word.all {
      var name = copy typed
      name[at] = (other, case)
      expect fits(statue_of(typed), statue_of(name)) == (other == word)
    }
  }
}

test "he turns my words around in the case that I typed, wherever he says the name" (typed: Typed) {
  words = List.filled_by(typed.size, at => {
    (word, case) = typed[at]
    in_case(if at == typed.size - 1 { word.at_end } else { word.inside }, case)
  })

  (name, said) = (statue_of(typed), "statue of {words.join(" ")}")
  var genie = Genie()
  for line in [
    "I wish for tea if there is a {name}",
    "I wish for jam if there are some {name}",
    "Banish the {name}",
    "I wish for a {name}",
    "withdraw 3",
    "ledger",
  ] {
    reply = answer(edit genie, line)
    expect reply.contains(said) and reply.count(said) == reply.count("statue")
  }
}

test "he turns an article around in its case too" {
  (typed, said) = each(("my", "your"), ("My", "Your"), ("YOUR", "MY"), ("all of MY", "all of YOUR"))
  expect Genie().hear("I wish for {typed} cats")[0] == "Wish 1: you wish for {said} cats."
}

test "case doesn't matter in any alphabet" {
  (noun, name) = each(("straße", "STRASSE"), ("οδός", "ΟΔΌΣ"), ("ışık", "IŞIK"), ("ipek", "İPEK"))
  expect fits(noun, name) and fits(name, noun)
}
