// Everyday lines that are easy to misread, with the genie's whole answer to each.
import ./genie { Genie }
import ./helpers { answer, turned_away }

test "one wish banishes several things" {
  var genie = Genie()
  expect answer(edit genie, "I wish for a palace") == """
    Wish 1: you wish for a palace.
    Wish 1 is granted.
    Wish 1 stands alone.
    I raise a palace out of the sand.
    Around you: a palace.
    """
  expect answer(edit genie, "I wish for a camel") == """
    Wish 2: you wish for a camel.
    Wish 2 is granted.
    Wishes 1 and 2 stand together.
    I clap twice, and the smoke clears to reveal a camel.
    Around you: a palace and a camel.
    """
  expect answer(edit genie, "Banish the palace and the camel") == """
    Wish 3: you wish for no palace and no camel.
    Wish 3 is granted.
    I take back wish 1, because wish 3 allows no palace.
    I take back wish 2, because wish 3 allows no camel.
    Wish 3 stands alone.
    I reclassify a palace and a camel as a mirage.
    Around you: nothing but sand.
    """
  expect answer(edit genie, "Cancel wish 3") == """
    Wish 4: you wish that wish 3 be refused.
    Wish 4 is granted.
    I take back wish 3, because wish 4 cancels it.
    I now grant wish 1, because wish 3, which would cancel it, is refused.
    I now grant wish 2, because wish 3, which would cancel it, is refused.
    Wishes 1, 2 and 4 stand together.
    I pour a palace and a camel from the spout of the lamp.
    Around you: a palace and a camel.
    """
}

test "after no, each banished thing has its own no" {
  var genie = Genie()
  expect answer(edit genie, "I wish for no palace and a camel") == turned_away
  expect answer(edit genie, "I wish there were no palace, no camel and no moat") == """
    Wish 1: you wish for no palace, no camel and no moat.
    No wish in play asks for "palace", "camel" or "moat", so there is none to banish yet.
    Wish 1 is granted.
    Wish 1 stands alone.
    Around you: nothing but sand.
    """
  expect answer(edit genie, "I wish for a moat and a camel") == """
    Wish 2: you wish for a moat and a camel.
    Wish 2 is refused for now, because wish 1 allows no camel.
    Wish 1 stands alone.
    Around you: nothing but sand.
    """
  expect answer(edit genie, "I wish for a fig") == """
    Wish 3: you wish for a fig.
    Wish 3 is granted.
    Wishes 1 and 3 stand together.
    I rummage in my sleeve and produce a fig.
    Around you: a fig.
    """
}

test "not if and except when mean unless" {
  var genie = Genie()
  expect answer(edit genie, "I wish for a moat, but not if there is a palace") == """
    Wish 1: you wish for a moat, if you have no palace.
    Wish 1 is granted.
    Wish 1 stands alone.
    I raise a moat out of the sand.
    Around you: a moat.
    """
  expect answer(edit genie, "I wish for a tent except when there is a palace") == """
    Wish 2: you wish for a tent, if you have no palace.
    Wish 2 is granted.
    Wishes 1 and 2 stand together.
    I clap twice, and the smoke clears to reveal a tent.
    Around you: a moat and a tent.
    """
  expect answer(edit genie, "I wish for a flag only when there is a palace") == """
    Wish 3: you wish for a flag, if you have a palace.
    Wish 3 is refused for now, because you have no palace.
    Wishes 1 and 2 stand together.
    Around you: a moat and a tent.
    """
  expect answer(edit genie, "I wish for a fig even if there is a palace") == turned_away
  expect answer(edit genie, "I wish for a palace") == """
    Wish 4: you wish for a palace.
    Wish 4 is granted.
    I take back wish 1, because you have a palace.
    I take back wish 2, because you have a palace.
    I now grant wish 3, because you have a palace.
    Wishes 3 and 4 stand together.
    I sigh, and the dunes close over a moat and a tent.
    I pour a flag and a palace from the spout of the lamp.
    Around you: a flag and a palace.
    """
}

test "a sentence banishes or is turned away, and never becomes a thing" {
  var genie = Genie()
  expect answer(edit genie, "I wish for a palace") == """
    Wish 1: you wish for a palace.
    Wish 1 is granted.
    Wish 1 stands alone.
    I raise a palace out of the sand.
    Around you: a palace.
    """
  expect answer(edit genie, "I wish my palace had a moat") == turned_away
  expect answer(edit genie, "I wish the palace would go away") == """
    Wish 2: you wish for no palace.
    Wish 2 is granted.
    I take back wish 1, because wish 2 allows no palace.
    Wish 2 stands alone.
    With my apologies, I let the wind have a palace.
    Around you: nothing but sand.
    """
  expect answer(edit genie, "withdraw 2") == """
    I rule a neat line through wish 2.
    I now grant wish 1, because nothing stands in its way.
    Wish 1 stands alone.
    I clap twice, and the smoke clears to reveal a palace.
    Around you: a palace.
    """
  expect answer(edit genie, "I wish the palace didn't exist") == """
    Wish 3: you wish for no palace.
    Wish 3 is granted.
    I take back wish 1, because wish 3 allows no palace.
    Wish 3 stands alone.
    I reclassify a palace as a mirage.
    Around you: nothing but sand.
    """
}

test "he only cancels what has been wished for, and this means this wish" {
  var genie = Genie()
  expect answer(edit genie, "I wish for a palace") == """
    Wish 1: you wish for a palace.
    Wish 1 is granted.
    Wish 1 stands alone.
    I raise a palace out of the sand.
    Around you: a palace.
    """
  expect answer(edit genie, "Cancel both") == turned_away
  expect answer(edit genie, "Cancel the camel") == turned_away
  expect answer(edit genie, "Refuse this") == """
    Wish 2: you wish that this wish be refused.
    A paradox! No set of grants is consistent: wish 2 chases its own tail.
      Wish 2: you wish that this wish be refused.
    Put the other wishes out of play, and walk around it with me.
      Suppose I grant wish 2.
        But then wish 2 must be refused, because it demands its own refusal.
      So suppose I refuse wish 2.
        But then wish 2 must be granted, because its refusal is just what it asked for.
    Every road ends in a contradiction, so the world stays as it was until we agree.
    Will you withdraw wish 2? It would cost you nothing that I've granted.
    (Say "yes" or "no", withdraw another, wish your way out, or say "never mind".)
    """
  expect answer(edit genie, "yes") == """
    I rule a neat line through wish 2.
    The paradox is gone. I can breathe.
    Wish 1 stands alone.
    Around you: a palace.
    """
  expect answer(edit genie, "Cancel the palace") == """
    Wish 3: you wish for no palace.
    Wish 3 is granted.
    I take back wish 1, because wish 3 allows no palace.
    Wish 3 stands alone.
    I reclassify a palace as a mirage.
    Around you: nothing but sand.
    """
  expect answer(edit genie, "Banish the camel") == """
    Wish 4: you wish for no camel.
    No wish in play asks for "camel", so there is none to banish yet.
    Wish 4 is granted.
    Wishes 3 and 4 stand together.
    Around you: nothing but sand.
    """
}

test "a palace near the sea is a palace, and a moat without one isn't" {
  var genie = Genie()
  expect answer(edit genie, "I wish for a palace near the sea") == """
    Wish 1: you wish for a palace near the sea.
    Wish 1 is granted.
    Wish 1 stands alone.
    I raise a palace near the sea out of the sand.
    Around you: a palace near the sea.
    """
  expect answer(edit genie, "I wish for a moat without a palace") == """
    Wish 2: you wish for a moat without a palace.
    Wish 2 is granted.
    Wishes 1 and 2 stand together.
    I clap twice, and the smoke clears to reveal a moat without a palace.
    Around you: a palace near the sea and a moat without a palace.
    """
  expect answer(edit genie, "I wish for a full moon if there is a moat") == """
    Wish 3: you wish for a full moon, if you have a moat.
    Wish 3 is granted.
    Wishes 1, 2 and 3 stand together.
    I rummage in my sleeve and produce a full moon.
    Around you: a palace near the sea, a moat without a palace and a full moon.
    """
  expect answer(edit genie, "Banish the palace") == """
    Wish 4: you wish for no palace.
    Wish 4 is granted.
    I take back wish 1, because wish 4 allows no palace.
    Wishes 2, 3 and 4 stand together.
    I sigh, and the dunes close over a palace near the sea.
    Around you: a moat without a palace and a full moon.
    """
  expect answer(edit genie, "Banish the moon") == """
    Wish 5: you wish for no moon.
    Wish 5 is granted.
    I take back wish 3, because wish 5 allows no moon.
    Wishes 2, 4 and 5 stand together.
    I fold a full moon back into the lamp.
    Around you: a moat without a palace.
    """
}

test "too and now aren't part of a name, and nor is but not" {
  var genie = Genie()
  expect answer(edit genie, "I wish for a palace too") == """
    Wish 1: you wish for a palace.
    Wish 1 is granted.
    Wish 1 stands alone.
    I raise a palace out of the sand.
    Around you: a palace.
    """
  expect answer(edit genie, "I wish for a moat if there is neither a palace nor a camel")
    == turned_away
  expect answer(edit genie, "I wish for a moat but not a palace") == turned_away
  expect answer(edit genie, "Banish the palace now") == """
    Wish 2: you wish for no palace.
    Wish 2 is granted.
    I take back wish 1, because wish 2 allows no palace.
    Wish 2 stands alone.
    With my apologies, I let the wind have a palace.
    Around you: nothing but sand.
    """
  expect answer(edit genie, "ledger") == """
    Wish 1: you wish for a palace. [refused]
    Wish 2: you wish for no palace. [granted]
    """
}

// What he says that I wish, when the line is the first on his ledger.
fn understood_as(line: Str) -> Text {
  var genie = Genie()
  genie.hear(line)[0].trim_prefix("Wish 1: you wish ")
}

test "a word before while or whenever is part of the condition" {
  expect understood_as("I wish for tea except while there is a palace")
    == "for tea, if you have no palace."
  expect understood_as("I wish to fly, but not while there is a palace")
    == "for a license to fly, if you have no palace."
  expect understood_as("I wish for tea only as long as there is a palace")
    == "for tea, if you have a palace."
  expect understood_as("I wish for tea even while there is a palace") == turned_away
  expect understood_as("I wish for a cup of tea but not unless there is a palace") == turned_away
}

test "the second half of a condition isn't read backward" {
  line = each(
    "I wish for tea if there isn't a palace or a camel",
    "I wish for tea unless there is a cat, and only when there is a dog",
    "I wish for tea if wish 2 is granted, and a palace",
  )
  expect understood_as(line) == turned_away
}

test "there is no more gold only when there is no gold" {
  var genie = Genie()
  _ = genie.hear("I wish for gold")
  expect answer(edit genie, "I wish for tea if there is no more gold")
    .ends_with("Around you: gold.")
}

test "what I banish goes, however I point at it" {
  var genie = Genie()
  _ = genie.hear("I wish for a palace")
  line = each(
    "Banish my palace and my camel",
    "Banish all the palaces",
    "Banish this palace",
    "I wish for the palace to go away",
    "I want the palace to be gone",
  )
  expect answer(edit genie, line).ends_with("Around you: nothing but sand.")
}

test "a banishment that he can't carry out isn't granted" {
  line = each("Banish all camels except the white one", "I wish for the palace never to vanish")
  expect understood_as(line) == turned_away
}

test "a comma or a mark isn't part of a name, however it's spaced" {
  var genie = Genie()
  _ = genie.hear(
    "I wish for {each("a palace,a camel", "a palace!, please", "a palace…", "a\u{a0}palace")}"
  )
  expect answer(edit genie, "Banish the palace").ends_with("Around you: nothing but sand.")
}

test "good manners aren't granted as a thing" {
  expect understood_as("I wish for a palace, please, if there is a camel")
    == "for a palace, if you have a camel."
  expect understood_as("Banish the palace please unless there is a camel")
    == "for no palace, if you have no camel."
  expect understood_as("I wish for a palace, genie") == "for a palace."
}

test "a plane isn't a plan, and flies are more than one fly" {
  var genie = Genie()
  for line in ["I wish for a plane", "I wish for flies", "I wish for a bus"] {
    _ = genie.hear(line)
  }

  expect answer(edit genie, "Banish the plan, the fly and the buses")
    .ends_with("Around you: a plane.")
}

test "he asks which wish this one is, unless he has offered my latest" {
  var genie = Genie()
  expect answer(edit genie, "I wish the next wish were granted") == """
    Wish 1: you wish that wish 2 be granted.
    Wish 1 is refused for now, because wish 2 hasn't been made yet.
    No wish stands.
    Around you: nothing but sand.
    """
  _ = genie.hear("I wish the previous wish were refused")
  expect answer(edit genie, "no") == """
    You drive a hard bargain.
    Will you withdraw wish 1? It would cost you nothing that I've granted.
    """
  expect answer(edit genie, "withdraw this one") == """
    Which one? Tell me its number.
    Will you withdraw wish 1? It would cost you nothing that I've granted.
    """
  expect answer(edit genie, "withdraw this wish and wish 1") == """
    Which one? Tell me its number.
    Will you withdraw wish 1? It would cost you nothing that I've granted.
    """
  expect answer(edit genie, "ledger") == """
    Wish 1: you wish that wish 2 be granted. [refused]
    Wish 2: you wish that wish 1 be refused. [on the table]
    Will you withdraw wish 1? It would cost you nothing that I've granted.
    """
  expect answer(edit genie, "no") == """
    I have a family, you know. In a smaller lamp.
    But I have no other offer, short of "never mind", so I must ask again.
    Will you withdraw wish 2? It would cost you nothing that I've granted.
    """
  expect answer(edit genie, "withdraw this one") == """
    I rule a neat line through wish 2.
    The paradox is gone. I can breathe.
    No wish stands.
    Around you: nothing but sand.
    """
}

test "a bare and divides a banishment" {
  var genie = Genie()
  _ = genie.hear("I wish for a palace")
  _ = genie.hear("I wish for a camel")
  expect answer(edit genie, "Banish palaces and camels") == """
    Wish 3: you wish for no palaces and no camels.
    Wish 3 is granted.
    I take back wish 1, because wish 3 allows no palaces.
    I take back wish 2, because wish 3 allows no camels.
    Wish 3 stands alone.
    I reclassify a palace and a camel as a mirage.
    Around you: nothing but sand.
    """
  _ = genie.hear("withdraw 3")
  expect answer(edit genie, "Cancel the palace and camel") == """
    Wish 4: you wish for no palace and no camel.
    Wish 4 is granted.
    I take back wish 1, because wish 4 allows no palace.
    I take back wish 2, because wish 4 allows no camel.
    Wish 4 stands alone.
    I sigh, and the dunes close over a palace and a camel.
    Around you: nothing but sand.
    """
}

test "and divides neither trimmings nor a wish for things" {
  var genie = Genie()
  expect answer(edit genie, "I wish for fish and chips") == """
    Wish 1: you wish for fish and chips.
    Wish 1 is granted.
    Wish 1 stands alone.
    I raise fish and chips out of the sand.
    Around you: fish and chips.
    """
  _ = genie.hear("I wish for a fish")
  _ = genie.hear("I wish for a palace of gold and silver")
  _ = genie.hear("I wish for silver")
  expect answer(edit genie, "Banish the palace of gold and silver") == """
    Wish 5: you wish for no palace of gold and silver.
    Wish 5 is granted.
    I take back wish 3, because wish 5 allows no palace of gold and silver.
    Wishes 1, 2, 4 and 5 stand together.
    I fold a palace of gold and silver back into the lamp.
    Around you: fish and chips, a fish and silver.
    """
  expect answer(edit genie, "I wish there were no fish and chips") == """
    Wish 6: you wish for no fish and no chips.
    Wish 6 is granted.
    I take back wish 1, because wish 6 allows no fish.
    I take back wish 2, because wish 6 allows no fish.
    Wishes 4, 5 and 6 stand together.
    With my apologies, I let the wind have fish and chips and a fish.
    Around you: silver.
    """
  expect answer(edit genie, "I wish for no silver and a camel") == turned_away
}

test "the power to disappear isn't a wish for no power" {
  line = each("I wish for the power to disappear", "I wish for a chance to go away")
  expect understood_as(line) == turned_away
}

test "I want the palace gone banishes it, if a wish in play asks for one" {
  var genie = Genie()
  expect answer(edit genie, "I wish for the power to disappear") == turned_away
  expect answer(edit genie, "I wish for a chance to go away") == turned_away
  _ = genie.hear("I wish for a palace")
  expect answer(edit genie, "I want the palace and the camel gone") == turned_away
  expect answer(edit genie, "I want the palace gone") == """
    Wish 2: you wish for no palace.
    Wish 2 is granted.
    I take back wish 1, because wish 2 allows no palace.
    Wish 2 stands alone.
    With my apologies, I let the wind have a palace.
    Around you: nothing but sand.
    """
  _ = genie.hear("withdraw 2")
  expect answer(edit genie, "I wish for the palace to vanish") == """
    Wish 3: you wish for no palace.
    Wish 3 is granted.
    I take back wish 1, because wish 3 allows no palace.
    Wish 3 stands alone.
    I reclassify a palace as a mirage.
    Around you: nothing but sand.
    """
}

test "he says once which names have nothing to banish" {
  var genie = Genie()
  _ = genie.hear("I wish for a palace")
  expect answer(edit genie, "Banish the palace forever") == """
    Wish 2: you wish for no palace forever.
    No wish in play asks for "palace forever", so there is none to banish yet.
    Wish 2 is granted.
    Wishes 1 and 2 stand together.
    Around you: a palace.
    """
  expect answer(edit genie, "Banish the camel, the palace and the moat if there is a fig") == """
    Wish 3: you wish for no camel, no palace and no moat, if you have a fig.
    No wish in play asks for "camel" or "moat", so there is none to banish yet.
    Wish 3 is refused for now, because you have no fig.
    Wishes 1 and 2 stand together.
    Around you: a palace.
    """
  expect answer(edit genie, "why 2") == """
    Wish 2: you wish for no palace forever.
    It is granted, because nothing stands in its way.
    No consistent outcome has it otherwise.
    """
  expect answer(edit genie, "ledger") == """
    Wish 1: you wish for a palace. [granted]
    Wish 2: you wish for no palace forever. [granted]
    Wish 3: you wish for no camel, no palace and no moat, if you have a fig. [refused]
    """
}

test "a wish on the table is in play, and a withdrawn one isn't" {
  var genie = Genie()
  _ = genie.hear("I wish for a camel")
  _ = genie.hear("withdraw 1")
  _ = genie.hear("Refuse this wish")
  expect answer(edit genie, "I wish the camel would vanish") == """
    Wish 3: you wish for no camel.
    No wish in play asks for "camel", so there is none to banish yet.
    That doesn't get us out. It's still so that wish 2 chases its own tail.
    Will you withdraw wish 2? It would cost you nothing that I've granted.
    """
  _ = genie.hear("I wish for a moat")
  expect answer(edit genie, "Banish the moat") == """
    Wish 5: you wish for no moat.
    That doesn't get us out. It's still so that wish 2 chases its own tail.
    Will you withdraw wish 2? It would cost you nothing that I've granted.
    """
  expect answer(edit genie, "yes") == """
    I rule a neat line through wish 2.
    The paradox is gone. I can breathe.
    Wish 3 is granted.
    Wish 4 is refused for now, because wish 5 allows no moat.
    Wish 5 is granted.
    Wishes 3 and 5 stand together.
    Around you: nothing but sand.
    """
}

test "nothing, anything and everything aren't things" {
  var genie = Genie()
  _ = genie.hear("I wish for a palace")
  expect answer(edit genie, "I wish for nothing") == turned_away
  expect answer(edit genie, "I wish for tea if there is anything") == turned_away
  expect answer(edit genie, "I wish everything would vanish") == turned_away
  expect answer(edit genie, "I wish for an everything bagel") == """
    Wish 2: you wish for an everything bagel.
    Wish 2 is granted.
    Wishes 1 and 2 stand together.
    I clap twice, and the smoke clears to reveal an everything bagel.
    Around you: a palace and an everything bagel.
    """
  expect answer(edit genie, "Banish everything") == """
    Wish 3: you wish that every wish be refused.
    A paradox! No set of grants is consistent: wish 3 chases its own tail.
      Wish 3: you wish that every wish be refused.
    Put the other wishes out of play, and walk around it with me.
      Suppose I grant wish 3.
        But then wish 3 must be refused, because it demands its own refusal.
      So suppose I refuse wish 3.
        But then wish 3 must be granted, because its refusal is just what it asked for.
    Every road ends in a contradiction, so the world stays as it was until we agree.
    Will you withdraw wish 3? It would cost you nothing that I've granted.
    (Say "yes" or "no", withdraw another, wish your way out, or say "never mind".)
    """
  expect answer(edit genie, "never mind") == """
    We'll say that you never made wish 3.
    Around you: a palace and an everything bagel.
    """
}

test "in a haggle, he asks for the number of a wish that I name by its place" {
  var genie = Genie()
  _ = genie.hear("I wish for a palace")
  _ = genie.hear("I wish the next wish were granted")
  _ = genie.hear("I wish the previous wish were refused")
  expect answer(edit genie, "withdraw the first one") == """
    Which one? Tell me its number.
    Will you withdraw wish 3? It would cost you nothing that I've granted.
    """
  expect answer(edit genie, "withdraw the previous wish") == """
    Which one? Tell me its number.
    Will you withdraw wish 3? It would cost you nothing that I've granted.
    """
  expect answer(edit genie, "withdraw 2 and the last") == """
    Which one? Tell me its number.
    Will you withdraw wish 3? It would cost you nothing that I've granted.
    """
  expect answer(edit genie, "withdraw 2") == """
    I rule a neat line through wish 2.
    The paradox is gone. I can breathe.
    Wish 3 is granted.
    Wishes 1 and 3 stand together.
    Around you: a palace.
    """
  expect answer(edit genie, "withdraw the first one") == """
    I rule a neat line through wish 1.
    Wish 3 stands alone.
    I reclassify a palace as a mirage.
    Around you: nothing but sand.
    """
  expect answer(edit genie, "ledger") == """
    Wish 1: you wish for a palace. [withdrawn]
    Wish 2: you wish that wish 3 be granted. [withdrawn]
    Wish 3: you wish that wish 2 be refused. [granted]
    """
}

test "except for, apart from and other than mean except, before a condition" {
  var genie = Genie()
  expect answer(edit genie, "I wish for a cup of tea except for when there is a storm") == """
    Wish 1: you wish for a cup of tea, if you have no storm.
    Wish 1 is granted.
    Wish 1 stands alone.
    I raise a cup of tea out of the sand.
    Around you: a cup of tea.
    """
  expect answer(edit genie, "I wish for a fig, except for if there is a storm") == """
    Wish 2: you wish for a fig, if you have no storm.
    Wish 2 is granted.
    Wishes 1 and 2 stand together.
    I clap twice, and the smoke clears to reveal a fig.
    Around you: a cup of tea and a fig.
    """
  expect answer(edit genie, "I wish to fly apart from when there is a storm") == """
    Wish 3: you wish for a license to fly, if you have no storm.
    Wish 3 is granted.
    Wishes 1, 2 and 3 stand together.
    I rummage in my sleeve and produce a license to fly.
    Around you: a cup of tea, a fig and a license to fly.
    """
  expect answer(edit genie, "I wish for a storm") == """
    Wish 4: you wish for a storm.
    Wish 4 is granted.
    I take back wish 1, because you have a storm.
    I take back wish 2, because you have a storm.
    I take back wish 3, because you have a storm.
    Wish 4 stands alone.
    I sigh, and the dunes close over a cup of tea, a fig and a license to fly.
    I pour a storm from the spout of the lamp.
    Around you: a storm.
    """
  expect answer(edit genie, "I wish for a cat other than while there is a storm") == """
    Wish 5: you wish for a cat, if you have no storm.
    Wish 5 is refused for now, because you have a storm.
    Wish 4 stands alone.
    Around you: a storm.
    """
}

test "asking for the palace to vanish forever doesn't give me another" {
  var genie = Genie()
  expect answer(edit genie, "I wish for a palace") == """
    Wish 1: you wish for a palace.
    Wish 1 is granted.
    Wish 1 stands alone.
    I raise a palace out of the sand.
    Around you: a palace.
    """
  expect answer(edit genie, "I want the palace to vanish forever") == turned_away
  expect answer(edit genie, "I wish for the palace to disappear right now") == turned_away
  expect answer(edit genie, "I want the palace to go away and a camel") == turned_away
  expect answer(edit genie, "I want the palace gone forever") == turned_away
  expect answer(edit genie, "I want the moat to be gone forever") == turned_away
  expect answer(edit genie, "I want a love gone wrong") == """
    Wish 2: you wish for a love gone wrong.
    Wish 2 is granted.
    Wishes 1 and 2 stand together.
    I clap twice, and the smoke clears to reveal a love gone wrong.
    Around you: a palace and a love gone wrong.
    """
  expect answer(edit genie, "I wish to disappear forever") == """
    Wish 3: you wish for a license to disappear forever.
    Wish 3 is granted.
    Wishes 1, 2 and 3 stand together.
    I rummage in my sleeve and produce a license to disappear forever.
    Around you: a palace, a love gone wrong and a license to disappear forever.
    """
  expect answer(edit genie, "I want the palace to vanish") == """
    Wish 4: you wish for no palace.
    Wish 4 is granted.
    I take back wish 1, because wish 4 allows no palace.
    Wishes 2, 3 and 4 stand together.
    I sigh, and the dunes close over a palace.
    Around you: a love gone wrong and a license to disappear forever.
    """
}

test "never any camels isn't camels, and a regret isn't a thing" {
  var genie = Genie()
  expect answer(edit genie, "I wish there were never any camels") == turned_away
  expect answer(edit genie, "I wish for a saddle if there is a camel") == """
    Wish 1: you wish for a saddle, if you have a camel.
    Wish 1 is refused for now, because you have no camel.
    No wish stands.
    Around you: nothing but sand.
    """
  expect answer(edit genie, "I wish I had never wished for a palace") == turned_away
  expect answer(edit genie, "I wish I had wished for a palace") == turned_away
  expect answer(edit genie, "I wish for a purse that never empties") == """
    Wish 2: you wish for a purse that never empties.
    Wish 2 is granted.
    Wish 2 stands alone.
    I clap twice, and the smoke clears to reveal a purse that never empties.
    Around you: a purse that never empties.
    """
  expect answer(edit genie, "I wish for a never-ending story") == """
    Wish 3: you wish for a never-ending story.
    Wish 3 is granted.
    Wishes 2 and 3 stand together.
    I rummage in my sleeve and produce a never-ending story.
    Around you: a purse that never empties and a never-ending story.
    """
  expect answer(edit genie, "I wish I had fried eggs") == """
    Wish 4: you wish for fried eggs.
    Wish 4 is granted.
    Wishes 2, 3 and 4 stand together.
    I pour fried eggs from the spout of the lamp.
    Around you: a purse that never empties, a never-ending story and fried eggs.
    """
}

test "the portrait of my cat is mine in any case, and isn't the portrait of yours" {
  var genie = Genie()
  expect answer(edit genie, "I wish for a Portrait of My Cat") == """
    Wish 1: you wish for a Portrait of Your Cat.
    Wish 1 is granted.
    Wish 1 stands alone.
    I raise a Portrait of Your Cat out of the sand.
    Around you: a Portrait of Your Cat.
    """
  expect answer(edit genie, "I wish for a dog unless there is a portrait of my cat") == """
    Wish 2: you wish for a dog, if you have no portrait of your cat.
    Wish 2 is refused for now, because you have a portrait of your cat.
    Wish 1 stands alone.
    Around you: a Portrait of Your Cat.
    """
  expect answer(edit genie, "Banish the portrait of your cat") == """
    Wish 3: you wish for no portrait of my cat.
    No wish in play asks for "portrait of my cat", so there is none to banish yet.
    Wish 3 is granted.
    Wishes 1 and 3 stand together.
    Around you: a Portrait of Your Cat.
    """
  expect answer(edit genie, "BANISH THE PORTRAIT OF MY CAT") == """
    Wish 4: you wish for no PORTRAIT OF YOUR CAT.
    Wish 4 is granted.
    I take back wish 1, because wish 4 allows no PORTRAIT OF YOUR CAT.
    I now grant wish 2, because you have no portrait of your cat.
    Wishes 2, 3 and 4 stand together.
    I sigh, and the dunes close over a Portrait of Your Cat.
    I pour a dog from the spout of the lamp.
    Around you: a dog.
    """
}

test "a statue of you isn't a statue of me" {
  var genie = Genie()
  expect answer(edit genie, "I wish for a statue of me") == """
    Wish 1: you wish for a statue of you.
    Wish 1 is granted.
    Wish 1 stands alone.
    I raise a statue of you out of the sand.
    Around you: a statue of you.
    """
  expect answer(edit genie, "I wish for a statue of you") == """
    Wish 2: you wish for a statue of me.
    Wish 2 is granted.
    Wishes 1 and 2 stand together.
    I clap twice, and the smoke clears to reveal a statue of me.
    Around you: a statue of you and a statue of me.
    """
  expect answer(edit genie, "Banish the statue of you") == """
    Wish 3: you wish for no statue of me.
    Wish 3 is granted.
    I take back wish 2, because wish 3 allows no statue of me.
    Wishes 1 and 3 stand together.
    I reclassify a statue of me as a mirage.
    Around you: a statue of you.
    """
  expect answer(edit genie, "I wish for a plinth if there is a statue of me") == """
    Wish 4: you wish for a plinth, if you have a statue of you.
    Wish 4 is granted.
    Wishes 1, 3 and 4 stand together.
    I pour a plinth from the spout of the lamp.
    Around you: a statue of you and a plinth.
    """
  expect answer(edit genie, "I wish for a cake that you baked") == """
    Wish 5: you wish for a cake that you baked.
    Wish 5 is granted.
    Wishes 1, 3, 4 and 5 stand together.
    I find a mirage of a cake that you baked, and have it notarized.
    Around you: a statue of you, a plinth and a cake that you baked.
    """
}

test "on a blank ledger, wish 1 hasn't been made yet" {
  var genie = Genie()
  expect answer(edit genie, "withdraw 1") == "You haven't made wish 1 yet."
  expect answer(edit genie, "why 1") == "You haven't made wish 1 yet."
}

test "one barn meets every wording of a condition, and no more wishes refuses the rest" {
  var genie = Genie()
  expect answer(edit genie, "I wish for a cat if there is a barn") == """
    Wish 1: you wish for a cat, if you have a barn.
    Wish 1 is refused for now, because you have no barn.
    No wish stands.
    Around you: nothing but sand.
    """
  expect answer(edit genie, "I wish for a cat provided there is a barn") == """
    Wish 2: you wish for a cat, if you have a barn.
    Wish 2 is refused for now, because you have no barn.
    No wish stands.
    Around you: nothing but sand.
    """
  expect answer(edit genie, "I wish for a cat as long as there is a barn") == """
    Wish 3: you wish for a cat, if you have a barn.
    Wish 3 is refused for now, because you have no barn.
    No wish stands.
    Around you: nothing but sand.
    """
  expect answer(edit genie, "I wish for a dog, depending on wish 5") == """
    Wish 4: you wish for a dog, if wish 5 is granted.
    Wish 4 is refused for now, because wish 5 hasn't been made yet.
    No wish stands.
    Around you: nothing but sand.
    """
  expect answer(edit genie, "I wish for a barn") == """
    Wish 5: you wish for a barn.
    Wish 5 is granted.
    I now grant wishes 1 to 4.
    Wishes 1 to 5 stand together.
    I find a mirage of a cat (3 times over), a dog and a barn, and have it notarized.
    Around you: a cat (3 times over), a dog and a barn.
    """
  expect answer(edit genie, "I wish for no more wishes") == """
    Wish 6: you wish that every later wish be refused.
    Wish 6 is granted.
    Wishes 1 to 6 stand together.
    Around you: a cat (3 times over), a dog and a barn.
    """
  expect answer(edit genie, "I wish for tea") == """
    Wish 7: you wish for tea.
    Wish 7 is refused for now, because wish 6 cancels it.
    Wishes 1 to 6 stand together.
    Around you: a cat (3 times over), a dog and a barn.
    """
  expect answer(edit genie, "Banish the barn") == """
    Wish 8: you wish for no barn.
    Wish 8 is refused for now, because wish 6 cancels it.
    Wishes 1 to 6 stand together.
    Around you: a cat (3 times over), a dog and a barn.
    """
}

test "gone banishes names in any case, but not with forever after it" {
  var genie = Genie()
  expect answer(edit genie, "I wish for a palace") == """
    Wish 1: you wish for a palace.
    Wish 1 is granted.
    Wish 1 stands alone.
    I raise a palace out of the sand.
    Around you: a palace.
    """
  expect answer(edit genie, "I wish for a camel") == """
    Wish 2: you wish for a camel.
    Wish 2 is granted.
    Wishes 1 and 2 stand together.
    I clap twice, and the smoke clears to reveal a camel.
    Around you: a palace and a camel.
    """
  expect answer(edit genie, "I want the palace and camel gone forever") == turned_away
  expect answer(edit genie, "I wish for My Cat") == """
    Wish 3: you wish for Your Cat.
    Wish 3 is granted.
    Wishes 1, 2 and 3 stand together.
    I rummage in my sleeve and produce Your Cat.
    Around you: a palace, a camel and Your Cat.
    """
  expect answer(edit genie, "I wish for IŞIK") == """
    Wish 4: you wish for IŞIK.
    Wish 4 is granted.
    Wishes 1 to 4 stand together.
    I pour IŞIK from the spout of the lamp.
    Around you: a palace, a camel, Your Cat and IŞIK.
    """
  expect answer(edit genie, "I want the ışık gone and the cat gone, too") == """
    Wish 5: you wish for no ışık and no cat.
    Wish 5 is granted.
    I take back wish 3, because wish 5 allows no cat.
    I take back wish 4, because wish 5 allows no ışık.
    Wishes 1, 2 and 5 stand together.
    I fold Your Cat and IŞIK back into the lamp.
    Around you: a palace and a camel.
    """
}
