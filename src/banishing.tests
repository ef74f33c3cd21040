// Conversations in which I banish things, in everyday words that are easy to misread.
import ./genie { Genie }
import ./helpers { answer, genie_after, turned_away, understood_as }

test "one wish banishes several things" {
  var genie = Genie()
  expect answer(edit genie, "I wish for a palace") == """
    Wish 1: you wish for a palace.
    Wish 1 is granted.
    Wish 1 stands alone.
    I raise a palace out of the sand.
    Around you: a palace.
    """
  expect answer(edit genie, "I wish for a camel") == """
    Wish 2: you wish for a camel.
    Wish 2 is granted.
    Wishes 1 and 2 stand together.
    I clap twice, and the smoke clears to reveal a camel.
    Around you: a palace and a camel.
    """
  expect answer(edit genie, "Banish the palace and the camel") == """
    Wish 3: you wish for no palace and no camel.
    Wish 3 is granted.
    I take back wish 1, because wish 3 allows no palace.
    I take back wish 2, because wish 3 allows no camel.
    Wish 3 stands alone.
    I reclassify a palace and a camel as a mirage.
    Around you: nothing but sand.
    """
  expect answer(edit genie, "Cancel wish 3") == """
    Wish 4: you wish that wish 3 be refused.
    Wish 4 is granted.
    I take back wish 3, because wish 4 cancels it.
    I now grant wish 1, because wish 3, which would cancel it, is refused.
    I now grant wish 2, because wish 3, which would cancel it, is refused.
    Wishes 1, 2 and 4 stand together.
    I pour a palace and a camel from the spout of the lamp.
    Around you: a palace and a camel.
    """
}

test "after no, each banished thing has its own no" {
  var genie = Genie()
  expect answer(edit genie, "I wish for no palace and a camel") == turned_away
  expect answer(edit genie, "I wish there were no palace, no camel and no moat") == """
    Wish 1: you wish for no palace, no camel and no moat.
    No wish in play asks for "palace", "camel" or "moat", so there is none to banish yet.
    Wish 1 is granted.
    Wish 1 stands alone.
    Around you: nothing but sand.
    """
  expect answer(edit genie, "I wish for a moat and a camel") == """
    Wish 2: you wish for a moat and a camel.
    Wish 2 is refused for now, because wish 1 allows no camel.
    Wish 1 stands alone.
    Around you: nothing but sand.
    """
  expect answer(edit genie, "I wish for a fig") == """
    Wish 3: you wish for a fig.
    Wish 3 is granted.
    Wishes 1 and 3 stand together.
    I rummage in my sleeve and produce a fig.
    Around you: a fig.
    """
}

test "a bare and divides a banishment" {
  var genie = Genie()
  _ = genie.hear("I wish for a palace")
  _ = genie.hear("I wish for a camel")
  expect answer(edit genie, "Banish palaces and camels") == """
    Wish 3: you wish for no palaces and no camels.
    Wish 3 is granted.
    I take back wish 1, because wish 3 allows no palaces.
    I take back wish 2, because wish 3 allows no camels.
    Wish 3 stands alone.
    I reclassify a palace and a camel as a mirage.
    Around you: nothing but sand.
    """
  _ = genie.hear("withdraw 3")
  expect answer(edit genie, "Cancel the palace and camel") == """
    Wish 4: you wish for no palace and no camel.
    Wish 4 is granted.
    I take back wish 1, because wish 4 allows no palace.
    I take back wish 2, because wish 4 allows no camel.
    Wish 4 stands alone.
    I sigh, and the dunes close over a palace and a camel.
    Around you: nothing but sand.
    """
}

test "and divides neither trimmings nor a wish for things" {
  var genie = Genie()
  expect answer(edit genie, "I wish for fish and chips") == """
    Wish 1: you wish for fish and chips.
    Wish 1 is granted.
    Wish 1 stands alone.
    I raise fish and chips out of the sand.
    Around you: fish and chips.
    """
  _ = genie.hear("I wish for a fish")
  _ = genie.hear("I wish for a palace of gold and silver")
  _ = genie.hear("I wish for silver")
  expect answer(edit genie, "Banish the palace of gold and silver") == """
    Wish 5: you wish for no palace of gold and silver.
    Wish 5 is granted.
    I take back wish 3, because wish 5 allows no palace of gold and silver.
    Wishes 1, 2, 4 and 5 stand together.
    I fold a palace of gold and silver back into the lamp.
    Around you: fish and chips, a fish and silver.
    """
  expect answer(edit genie, "I wish there were no fish and chips") == """
    Wish 6: you wish for no fish and no chips.
    Wish 6 is granted.
    I take back wish 1, because wish 6 allows no fish.
    I take back wish 2, because wish 6 allows no fish.
    Wishes 4, 5 and 6 stand together.
    With my apologies, I let the wind have fish and chips and a fish.
    Around you: silver.
    """
  expect answer(edit genie, "I wish for no silver and a camel") == turned_away
}

test "what I banish goes, however I point at it" {
  var genie = Genie()
  _ = genie.hear("I wish for a palace")
  line = each(
    "Banish my palace and my camel",
    "Banish all the palaces",
    "Banish this palace",
    "I wish for the palace to go away",
    "I want the palace to be gone",
  )
  expect answer(edit genie, line).ends_with("Around you: nothing but sand.")
}

test "a sentence banishes or is turned away, and never becomes a thing" {
  var genie = Genie()
  expect answer(edit genie, "I wish for a palace") == """
    Wish 1: you wish for a palace.
    Wish 1 is granted.
    Wish 1 stands alone.
    I raise a palace out of the sand.
    Around you: a palace.
    """
  expect answer(edit genie, "I wish my palace had a moat") == turned_away
  expect answer(edit genie, "I wish the palace would go away") == """
    Wish 2: you wish for no palace.
    Wish 2 is granted.
    I take back wish 1, because wish 2 allows no palace.
    Wish 2 stands alone.
    With my apologies, I let the wind have a palace.
    Around you: nothing but sand.
    """
  expect answer(edit genie, "withdraw 2") == """
    I rule a neat line through wish 2.
    I now grant wish 1, because nothing stands in its way.
    Wish 1 stands alone.
    I clap twice, and the smoke clears to reveal a palace.
    Around you: a palace.
    """
  expect answer(edit genie, "I wish the palace didn't exist") == """
    Wish 3: you wish for no palace.
    Wish 3 is granted.
    I take back wish 1, because wish 3 allows no palace.
    Wish 3 stands alone.
    I reclassify a palace as a mirage.
    Around you: nothing but sand.
    """
}

test "a banishment that he can't carry out isn't granted" {
  line = each("Banish all camels except the white one", "I wish for the palace never to vanish")
  expect understood_as(line) == turned_away
}

test "he only cancels what has been wished for, and this means this wish" {
  var genie = Genie()
  expect answer(edit genie, "I wish for a palace") == """
    Wish 1: you wish for a palace.
    Wish 1 is granted.
    Wish 1 stands alone.
    I raise a palace out of the sand.
    Around you: a palace.
    """
  expect answer(edit genie, "Cancel both") == turned_away
  expect answer(edit genie, "Cancel the camel") == turned_away
  expect answer(edit genie, "Refuse this") == """
    Wish 2: you wish that this wish be refused.
    A paradox! No set of grants is consistent: wish 2 chases its own tail.
      Wish 2: you wish that this wish be refused.
    Put the other wishes out of play, and walk around it with me.
      Suppose I grant wish 2.
        But then wish 2 must be refused, because it demands its own refusal.
      So suppose I refuse wish 2.
        But then wish 2 must be granted, because its refusal is just what it asked for.
    Every road ends in a contradiction, so the world stays as it was until we agree.
    Will you withdraw wish 2? It would cost you nothing that I've granted.
    (Say "yes" or "no", withdraw another, wish your way out, or say "never mind".)
    """
  expect answer(edit genie, "yes") == """
    I rule a neat line through wish 2.
    The paradox is gone. I can breathe.
    Wish 1 stands alone.
    Around you: a palace.
    """
  expect answer(edit genie, "Cancel the palace") == """
    Wish 3: you wish for no palace.
    Wish 3 is granted.
    I take back wish 1, because wish 3 allows no palace.
    Wish 3 stands alone.
    I reclassify a palace as a mirage.
    Around you: nothing but sand.
    """
  expect answer(edit genie, "Banish the camel") == """
    Wish 4: you wish for no camel.
    No wish in play asks for "camel", so there is none to banish yet.
    Wish 4 is granted.
    Wishes 3 and 4 stand together.
    Around you: nothing but sand.
    """
}

test "a thing can be canceled while an active wish asks for it, whatever its verdict" {
  var genie = genie_after([
    "I wish for golden figs if there is a camel",
    "I wish for tea",
    "withdraw 2",
    "banish the moat",
    "refuse this",
    "I wish for jam",
  ])
  expect answer(edit genie, "cancel the {each("camel", "tea", "moat", "fig and the tea")}")
    == turned_away
  expect answer(edit genie, "cancel the fig and the jam")
    .starts_with("Wish 6: you wish for no fig and no jam.")
  expect answer(edit genie, "withdraw this").starts_with("Which one?")
  expect answer(edit genie, "withdraw 6").starts_with("I rule a neat line through wish 6.")
}

test "the power to disappear isn't a wish for no power" {
  line = each("I wish for the power to disappear", "I wish for a chance to go away")
  expect understood_as(line) == turned_away
}

test "I want the palace gone banishes it, if a wish in play asks for one" {
  var genie = Genie()
  expect answer(edit genie, "I wish for the power to disappear") == turned_away
  expect answer(edit genie, "I wish for a chance to go away") == turned_away
  _ = genie.hear("I wish for a palace")
  expect answer(edit genie, "I want the palace and the camel gone") == turned_away
  expect answer(edit genie, "I want the palace gone") == """
    Wish 2: you wish for no palace.
    Wish 2 is granted.
    I take back wish 1, because wish 2 allows no palace.
    Wish 2 stands alone.
    With my apologies, I let the wind have a palace.
    Around you: nothing but sand.
    """
  _ = genie.hear("withdraw 2")
  expect answer(edit genie, "I wish for the palace to vanish") == """
    Wish 3: you wish for no palace.
    Wish 3 is granted.
    I take back wish 1, because wish 3 allows no palace.
    Wish 3 stands alone.
    I reclassify a palace as a mirage.
    Around you: nothing but sand.
    """
}

test "asking for the palace to vanish forever doesn't give me another" {
  var genie = Genie()
  expect answer(edit genie, "I wish for a palace") == """
    Wish 1: you wish for a palace.
    Wish 1 is granted.
    Wish 1 stands alone.
    I raise a palace out of the sand.
    Around you: a palace.
    """
  expect answer(edit genie, "I want the palace to vanish forever") == turned_away
  expect answer(edit genie, "I wish for the palace to disappear right now") == turned_away
  expect answer(edit genie, "I want the palace to go away and a camel") == turned_away
  expect answer(edit genie, "I want the palace gone forever") == turned_away
  expect answer(edit genie, "I want the moat to be gone forever") == turned_away
  expect answer(edit genie, "I want a love gone wrong") == """
    Wish 2: you wish for a love gone wrong.
    Wish 2 is granted.
    Wishes 1 and 2 stand together.
    I clap twice, and the smoke clears to reveal a love gone wrong.
    Around you: a palace and a love gone wrong.
    """
  expect answer(edit genie, "I wish to disappear forever") == """
    Wish 3: you wish for a license to disappear forever.
    Wish 3 is granted.
    Wishes 1, 2 and 3 stand together.
    I rummage in my sleeve and produce a license to disappear forever.
    Around you: a palace, a love gone wrong and a license to disappear forever.
    """
  expect answer(edit genie, "I want the palace to vanish") == """
    Wish 4: you wish for no palace.
    Wish 4 is granted.
    I take back wish 1, because wish 4 allows no palace.
    Wishes 2, 3 and 4 stand together.
    I sigh, and the dunes close over a palace.
    Around you: a love gone wrong and a license to disappear forever.
    """
}

test "gone banishes names in any case, but not with forever after it" {
  var genie = Genie()
  expect answer(edit genie, "I wish for a palace") == """
    Wish 1: you wish for a palace.
    Wish 1 is granted.
    Wish 1 stands alone.
    I raise a palace out of the sand.
    Around you: a palace.
    """
  expect answer(edit genie, "I wish for a camel") == """
    Wish 2: you wish for a camel.
    Wish 2 is granted.
    Wishes 1 and 2 stand together.
    I clap twice, and the smoke clears to reveal a camel.
    Around you: a palace and a camel.
    """
  expect answer(edit genie, "I want the palace and camel gone forever") == turned_away
  expect answer(edit genie, "I wish for My Cat") == """
    Wish 3: you wish for Your Cat.
    Wish 3 is granted.
    Wishes 1, 2 and 3 stand together.
    I rummage in my sleeve and produce Your Cat.
    Around you: a palace, a camel and Your Cat.
    """
  expect answer(edit genie, "I wish for IŞIK") == """
    Wish 4: you wish for IŞIK.
    Wish 4 is granted.
    Wishes 1 to 4 stand together.
    I pour IŞIK from the spout of the lamp.
    Around you: a palace, a camel, Your Cat and IŞIK.
    """
  expect answer(edit genie, "I want the ışık gone and the cat gone, too") == """
    Wish 5: you wish for no ışık and no cat.
    Wish 5 is granted.
    I take back wish 3, because wish 5 allows no cat.
    I take back wish 4, because wish 5 allows no ışık.
    Wishes 1, 2 and 5 stand together.
    I fold Your Cat and IŞIK back into the lamp.
    Around you: a palace and a camel.
    """
}

test "he says once which names have nothing to banish" {
  var genie = Genie()
  _ = genie.hear("I wish for a palace")
  expect answer(edit genie, "Banish the palace forever") == """
    Wish 2: you wish for no palace forever.
    No wish in play asks for "palace forever", so there is none to banish yet.
    Wish 2 is granted.
    Wishes 1 and 2 stand together.
    Around you: a palace.
    """
  expect answer(edit genie, "Banish the camel, the palace and the moat if there is a fig") == """
    Wish 3: you wish for no camel, no palace and no moat, if you have a fig.
    No wish in play asks for "camel" or "moat", so there is none to banish yet.
    Wish 3 is refused for now, because you have no fig.
    Wishes 1 and 2 stand together.
    Around you: a palace.
    """
  expect answer(edit genie, "why 2") == """
    Wish 2: you wish for no palace forever.
    It is granted, because nothing stands in its way.
    No consistent outcome has it otherwise.
    """
  expect answer(edit genie, "ledger") == """
    Wish 1: you wish for a palace. [granted]
    Wish 2: you wish for no palace forever. [granted]
    Wish 3: you wish for no camel, no palace and no moat, if you have a fig. [refused]
    """
}

test "a wish on the table is in play, and a withdrawn one isn't" {
  var genie = Genie()
  _ = genie.hear("I wish for a camel")
  _ = genie.hear("withdraw 1")
  _ = genie.hear("Refuse this wish")
  expect answer(edit genie, "I wish the camel would vanish") == """
    Wish 3: you wish for no camel.
    No wish in play asks for "camel", so there is none to banish yet.
    That doesn't get us out. It's still so that wish 2 chases its own tail.
    Will you withdraw wish 2? It would cost you nothing that I've granted.
    """
  _ = genie.hear("I wish for a moat")
  expect answer(edit genie, "Banish the moat") == """
    Wish 5: you wish for no moat.
    That doesn't get us out. It's still so that wish 2 chases its own tail.
    Will you withdraw wish 2? It would cost you nothing that I've granted.
    """
  expect answer(edit genie, "yes") == """
    I rule a neat line through wish 2.
    The paradox is gone. I can breathe.
    Wish 3 is granted.
    Wish 4 is refused for now, because wish 5 allows no moat.
    Wish 5 is granted.
    Wishes 3 and 5 stand together.
    Around you: nothing but sand.
    """
}

test "a banished name either takes its thing, or is said to fit nothing" {
  nouns: [Str] = [
    "palace",
    "Palaces",
    "golden palace",
    "palace of ice",
    "palace forever",
    "ice",
    "mice",
    "mouse",
    "PALACE near the sea",
  ]
  for noun in nouns {
    for banished in nouns {
      var genie = genie_after(["I wish for a {noun}"])
      reply = answer(edit genie, "Banish the {banished}")
      expect reply.contains("asks for \"{banished}\", so") != reply.ends_with("nothing but sand.")
    }
  }
}
