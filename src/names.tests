// Conversations that show what he takes for a name, which things it fits and how it's read back.
import unicode
import ./genie { Genie }
import ./helpers { answer, turned_away, understood_as }

test "a palace near the sea is a palace, and a moat without one isn't" {
  var genie = Genie()
  expect answer(edit genie, "I wish for a palace near the sea") == """
    Wish 1: you wish for a palace near the sea.
    Wish 1 is granted.
    Wish 1 stands alone.
    I raise a palace near the sea out of the sand.
    Around you: a palace near the sea.
    """
  expect answer(edit genie, "I wish for a moat without a palace") == """
    Wish 2: you wish for a moat without a palace.
    Wish 2 is granted.
    Wishes 1 and 2 stand together.
    I clap twice, and the smoke clears to reveal a moat without a palace.
    Around you: a palace near the sea and a moat without a palace.
    """
  expect answer(edit genie, "I wish for a full moon if there is a moat") == """
    Wish 3: you wish for a full moon, if you have a moat.
    Wish 3 is granted.
    Wishes 1, 2 and 3 stand together.
    I rummage in my sleeve and produce a full moon.
    Around you: a palace near the sea, a moat without a palace and a full moon.
    """
  expect answer(edit genie, "Banish the palace") == """
    Wish 4: you wish for no palace.
    Wish 4 is granted.
    I take back wish 1, because wish 4 allows no palace.
    Wishes 2, 3 and 4 stand together.
    I sigh, and the dunes close over a palace near the sea.
    Around you: a moat without a palace and a full moon.
    """
  expect answer(edit genie, "Banish the moon") == """
    Wish 5: you wish for no moon.
    Wish 5 is granted.
    I take back wish 3, because wish 5 allows no moon.
    Wishes 2, 4 and 5 stand together.
    I fold a full moon back into the lamp.
    Around you: a moat without a palace.
    """
}

test "a plane isn't a plan, and flies are more than one fly" {
  var genie = Genie()
  for line in ["I wish for a plane", "I wish for flies", "I wish for a bus"] {
    _ = genie.hear(line)
  }

  expect answer(edit genie, "Banish the plan, the fly and the buses")
    .ends_with("Around you: a plane.")
}

test "too and now aren't part of a name, and nor is but not" {
  var genie = Genie()
  expect answer(edit genie, "I wish for a palace too") == """
    Wish 1: you wish for a palace.
    Wish 1 is granted.
    Wish 1 stands alone.
    I raise a palace out of the sand.
    Around you: a palace.
    """
  expect answer(edit genie, "I wish for a moat if there is neither a palace nor a camel")
    == turned_away
  expect answer(edit genie, "I wish for a moat but not a palace") == turned_away
  expect answer(edit genie, "Banish the palace now") == """
    Wish 2: you wish for no palace.
    Wish 2 is granted.
    I take back wish 1, because wish 2 allows no palace.
    Wish 2 stands alone.
    With my apologies, I let the wind have a palace.
    Around you: nothing but sand.
    """
  expect answer(edit genie, "ledger") == """
    Wish 1: you wish for a palace. [refused]
    Wish 2: you wish for no palace. [granted]
    """
}

test "a comma or a mark isn't part of a name, however it's spaced" {
  var genie = Genie()
  _ = genie.hear(
    "I wish for {each("a palace,a camel", "a palace!, please", "a palace…", "a\u{a0}palace")}"
  )
  expect answer(edit genie, "Banish the palace").ends_with("Around you: nothing but sand.")
}

test "good manners aren't granted as a thing" {
  expect understood_as("I wish for a palace, please, if there is a camel")
    == "for a palace, if you have a camel."
  expect understood_as("Banish the palace please unless there is a camel")
    == "for no palace, if you have no camel."
  expect understood_as("I wish for a palace, genie") == "for a palace."
}

test "nothing, anything and everything aren't things" {
  var genie = Genie()
  _ = genie.hear("I wish for a palace")
  expect answer(edit genie, "I wish for nothing") == turned_away
  expect answer(edit genie, "I wish for tea if there is anything") == turned_away
  expect answer(edit genie, "I wish everything would vanish") == turned_away
  expect answer(edit genie, "I wish for an everything bagel") == """
    Wish 2: you wish for an everything bagel.
    Wish 2 is granted.
    Wishes 1 and 2 stand together.
    I clap twice, and the smoke clears to reveal an everything bagel.
    Around you: a palace and an everything bagel.
    """
  expect answer(edit genie, "Banish everything") == """
    Wish 3: you wish that every wish be refused.
    A paradox! No set of grants is consistent: wish 3 chases its own tail.
      Wish 3: you wish that every wish be refused.
    Put the other wishes out of play, and walk around it with me.
      Suppose I grant wish 3.
        But then wish 3 must be refused, because it demands its own refusal.
      So suppose I refuse wish 3.
        But then wish 3 must be granted, because its refusal is just what it asked for.
    Every road ends in a contradiction, so the world stays as it was until we agree.
    Will you withdraw wish 3? It would cost you nothing that I've granted.
    (Say "yes" or "no", withdraw another, wish your way out, or say "never mind".)
    """
  expect answer(edit genie, "never mind") == """
    We'll say that you never made wish 3.
    Around you: a palace and an everything bagel.
    """
}

test "never any camels isn't camels, and a regret isn't a thing" {
  var genie = Genie()
  expect answer(edit genie, "I wish there were never any camels") == turned_away
  expect answer(edit genie, "I wish for a saddle if there is a camel") == """
    Wish 1: you wish for a saddle, if you have a camel.
    Wish 1 is refused for now, because you have no camel.
    No wish stands.
    Around you: nothing but sand.
    """
  expect answer(edit genie, "I wish I had never wished for a palace") == turned_away
  expect answer(edit genie, "I wish I had wished for a palace") == turned_away
  expect answer(edit genie, "I wish for a purse that never empties") == """
    Wish 2: you wish for a purse that never empties.
    Wish 2 is granted.
    Wish 2 stands alone.
    I clap twice, and the smoke clears to reveal a purse that never empties.
    Around you: a purse that never empties.
    """
  expect answer(edit genie, "I wish for a never-ending story") == """
    Wish 3: you wish for a never-ending story.
    Wish 3 is granted.
    Wishes 2 and 3 stand together.
    I rummage in my sleeve and produce a never-ending story.
    Around you: a purse that never empties and a never-ending story.
    """
  expect answer(edit genie, "I wish I had fried eggs") == """
    Wish 4: you wish for fried eggs.
    Wish 4 is granted.
    Wishes 2, 3 and 4 stand together.
    I pour fried eggs from the spout of the lamp.
    Around you: a purse that never empties, a never-ending story and fried eggs.
    """
}

test "the portrait of my cat is mine in any case, and isn't the portrait of yours" {
  var genie = Genie()
  expect answer(edit genie, "I wish for a Portrait of My Cat") == """
    Wish 1: you wish for a Portrait of Your Cat.
    Wish 1 is granted.
    Wish 1 stands alone.
    I raise a Portrait of Your Cat out of the sand.
    Around you: a Portrait of Your Cat.
    """
  expect answer(edit genie, "I wish for a dog unless there is a portrait of my cat") == """
    Wish 2: you wish for a dog, if you have no portrait of your cat.
    Wish 2 is refused for now, because you have a portrait of your cat.
    Wish 1 stands alone.
    Around you: a Portrait of Your Cat.
    """
  expect answer(edit genie, "Banish the portrait of your cat") == """
    Wish 3: you wish for no portrait of my cat.
    No wish in play asks for "portrait of my cat", so there is none to banish yet.
    Wish 3 is granted.
    Wishes 1 and 3 stand together.
    Around you: a Portrait of Your Cat.
    """
  expect answer(edit genie, "BANISH THE PORTRAIT OF MY CAT") == """
    Wish 4: you wish for no PORTRAIT OF YOUR CAT.
    Wish 4 is granted.
    I take back wish 1, because wish 4 allows no PORTRAIT OF YOUR CAT.
    I now grant wish 2, because you have no portrait of your cat.
    Wishes 2, 3 and 4 stand together.
    I sigh, and the dunes close over a Portrait of Your Cat.
    I pour a dog from the spout of the lamp.
    Around you: a dog.
    """
}

test "a statue of you isn't a statue of me" {
  var genie = Genie()
  expect answer(edit genie, "I wish for a statue of me") == """
    Wish 1: you wish for a statue of you.
    Wish 1 is granted.
    Wish 1 stands alone.
    I raise a statue of you out of the sand.
    Around you: a statue of you.
    """
  expect answer(edit genie, "I wish for a statue of you") == """
    Wish 2: you wish for a statue of me.
    Wish 2 is granted.
    Wishes 1 and 2 stand together.
    I clap twice, and the smoke clears to reveal a statue of me.
    Around you: a statue of you and a statue of me.
    """
  expect answer(edit genie, "Banish the statue of you") == """
    Wish 3: you wish for no statue of me.
    Wish 3 is granted.
    I take back wish 2, because wish 3 allows no statue of me.
    Wishes 1 and 3 stand together.
    I reclassify a statue of me as a mirage.
    Around you: a statue of you.
    """
  expect answer(edit genie, "I wish for a plinth if there is a statue of me") == """
    Wish 4: you wish for a plinth, if you have a statue of you.
    Wish 4 is granted.
    Wishes 1, 3 and 4 stand together.
    I pour a plinth from the spout of the lamp.
    Around you: a statue of you and a plinth.
    """
  expect answer(edit genie, "I wish for a cake that you baked") == """
    Wish 5: you wish for a cake that you baked.
    Wish 5 is granted.
    Wishes 1, 3, 4 and 5 stand together.
    I find a mirage of a cake that you baked, and have it notarized.
    Around you: a statue of you, a plinth and a cake that you baked.
    """
}

// How a word is typed, and how he reads it back in the middle of a name and at its end.
table Word | text: Str  | inside: Str | at_end: Str {
  my       | "my"       | "your"      | "your"
  your     | "your"     | "my"        | "my"
  me       | "me"       | "you"       | "you"
  you      | "you"      | "you"       | "me"
  myself   | "myself"   | "yourself"  | "yourself"
  yourself | "yourself" | "yourself"  | "yourself"
  cat      | "cat"      | "cat"       | "cat"
  summer   | "été"      | "été"       | "été"
}

type Case = lower | title | upper
type Typed = List<(Word, Case)> where 1 <= it.size <= 3

fn in_case(word: Str, case: Case) -> Text {
  match case {
    :lower => word
    :title => "{unicode.upper_char(word.char_list()[0])}{word[word.char_list()[0].utf8_size()..]}"
    :upper => unicode.upper(word)
  }
}

fn statue_of(typed: Typed) -> Text {
  "statue of {typed.map(((word, case)) => in_case(word.text, case)).join(" ")}"
}

// Says whether a thing fits a name, and checks that every use of the name agrees.
fn fits(noun: Str, name: Str) -> Bool {
  var genie = Genie()
  _ = genie.hear("I wish for a {noun}")
  is_met = answer(edit genie, "I wish for tea if there is a {name}").contains("Wish 2 is granted.")
  var other = copy genie
  expect answer(edit other, "Cancel the {name}").contains("I take back wish 1") == is_met

  reply = answer(edit genie, "Banish the {name}")
  expect reply.contains("I take back wish 1") == is_met
  expect reply.contains("none to banish") != is_met
  is_met
}

test "a name fits a thing that I typed in the same words, whatever their case" (
  typed: Typed,
  case: Case,
) {
  for at, (word, _) in typed {
    for other in Word.all {
      var name = copy typed
      name[at] = (other, case)
      expect fits(statue_of(typed), statue_of(name)) == (other == word)
    }
  }
}

test "he turns my words around in the case that I typed, wherever he says the name" (typed: Typed) {
  words = List.filled_by(typed.size, at => {
    (word, case) = typed[at]
    in_case(if at == typed.size - 1 { word.at_end } else { word.inside }, case)
  })

  (name, said) = (statue_of(typed), "statue of {words.join(" ")}")
  var genie = Genie()
  for line in [
    "I wish for tea if there is a {name}",
    "I wish for jam if there are some {name}",
    "Banish the {name}",
    "I wish for a {name}",
    "withdraw 3",
    "ledger",
  ] {
    reply = answer(edit genie, line)
    expect reply.contains(said) and reply.count(said) == reply.count("statue")
  }
}

test "he turns an article around in its case too" {
  (typed, said) = each(("my", "your"), ("My", "Your"), ("YOUR", "MY"), ("all of MY", "all of YOUR"))
  expect Genie().hear("I wish for {typed} cats")[0] == "Wish 1: you wish for {said} cats."
}

test "case doesn't matter in any alphabet" {
  (noun, name) = each(("straße", "STRASSE"), ("οδός", "ΟΔΌΣ"), ("ışık", "IŞIK"), ("ipek", "İPEK"))
  expect fits(noun, name) and fits(name, noun)
}
