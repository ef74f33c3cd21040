// Conversations in which we haggle over a paradox.
import ./genie { Genie }
import ./helpers { answer, genie_after }

test "the card paradox, haggled over and withdrawn" {
  var genie = genie_after(["I wish for tea", "I wish the next wish were granted"])
  expect answer(edit genie, "I wish the previous wish were refused") == """
    Wish 3: you wish that wish 2 be refused.
    A paradox! No set of grants is consistent: wishes 2 and 3 chase their own tails, and it takes both of them.
      Wish 2: you wish that wish 3 be granted.
      Wish 3: you wish that wish 2 be refused.
    Put the other wishes out of play, and walk around it with me.
      Suppose I grant wish 3.
        Then wish 2 must be granted, because wish 3 is granted.
        But then wish 3 must be refused, because wish 2 has come true, and is past canceling.
      So suppose I refuse wish 3.
        Then wish 2 must be refused, because wish 3 is refused.
        But then wish 3 must be granted, because wish 2 is refused, just as it asked.
    Every road ends in a contradiction, so the world stays as it was until we agree.
    Will you withdraw wish 3? It would cost you nothing that I've granted.
    (Say "yes" or "no", withdraw another, wish your way out, or say "never mind".)
    """
  expect answer(edit genie, "No, thank you.").contains("Will you withdraw wish 2?")
  expect answer(edit genie, "yes") == """
    I rule a neat line through wish 2.
    The paradox is gone. I can breathe.
    Wish 3 is granted.
    Wishes 1 and 3 stand together.
    Around you: tea.
    """
}

test "a circle of three ends with the second offer" {
  var genie = Genie()
  expect answer(edit genie, "Cancel wish 2") == """
    Wish 1: you wish that wish 2 be refused.
    Wish 1 is granted.
    Wish 1 stands alone.
    Around you: nothing but sand.
    """
  expect answer(edit genie, "Cancel wish 3") == """
    Wish 2: you wish that wish 3 be refused.
    Wish 2 is refused for now, because wish 1 cancels it.
    Wish 1 stands alone.
    Around you: nothing but sand.
    """
  expect answer(edit genie, "Cancel wish 1") == """
    Wish 3: you wish that wish 1 be refused.
    A paradox! No set of grants is consistent: wishes 1, 2 and 3 chase their own tails, and it takes all of them.
      Wish 1: you wish that wish 2 be refused.
      Wish 2: you wish that wish 3 be refused.
      Wish 3: you wish that wish 1 be refused.
    Walk around it with me.
      Suppose I grant wish 3.
        Then wish 1 must be refused, because wish 3 cancels it.
        Then wish 2 must be granted, because wish 1, which would cancel it, is refused.
        But then wish 3 must be refused, because wish 2 cancels it.
      So suppose I refuse wish 3.
        Then wish 1 must be granted, because wish 3, which would cancel it, is refused.
        Then wish 2 must be refused, because wish 1 cancels it.
        But then wish 3 must be granted, because wish 2, which would cancel it, is refused.
    Every road ends in a contradiction, so the world stays as it was until we agree.
    Will you withdraw wish 3? It would cost you nothing that I've granted.
    (Say "yes" or "no", withdraw another, wish your way out, or say "never mind".)
    """
  expect answer(edit genie, "no") == """
    You drive a hard bargain.
    Will you withdraw wish 2? It would cost you wish 1.
    """
  expect answer(edit genie, "yes") == """
    I rule a neat line through wish 2.
    The paradox is gone. I can breathe.
    Wish 3 is granted.
    I take back wish 1, because wish 3 cancels it.
    Wish 3 stands alone.
    Around you: nothing but sand.
    """
  expect answer(edit genie, "withdraw 2") == "You have already withdrawn wish 2."
  expect answer(edit genie, "why") == """
    Wish 3: you wish that wish 1 be refused.
    It is granted, because nothing stands in its way.
    No consistent outcome has it otherwise.
    """
}

test "an offer that's only a start leads to another paradox, and never mind undoes it" {
  var genie = Genie()
  expect answer(edit genie, "I wish for a cat") == """
    Wish 1: you wish for a cat.
    Wish 1 is granted.
    Wish 1 stands alone.
    I raise a cat out of the sand.
    Around you: a cat.
    """
  expect answer(edit genie, "I wish for a cat") == """
    Wish 2: you wish for a cat.
    Wish 2 is granted.
    Wishes 1 and 2 stand together.
    I clap twice, and the smoke clears to reveal a cat.
    Around you: a cat (twice over).
    """
  expect answer(edit genie, "Refuse this wish if there is a cat") == """
    Wish 3: you wish that this wish be refused, if you have a cat.
    A paradox! No set of grants is consistent: wishes 2 and 3 chase their own tails, and it takes both of them.
      Wish 2: you wish for a cat.
      Wish 3: you wish that this wish be refused, if you have a cat.
    Put the other wishes out of play, and walk around it with me.
      We know wish 2 must be granted, because nothing stands in its way.
      Suppose I grant wish 3.
        But then wish 3 must be refused, because it demands its own refusal.
      So suppose I refuse wish 3.
        But then wish 3 must be granted, because you have a cat and its refusal is just what it asked for.
    Every road ends in a contradiction, so the world stays as it was until we agree.
    Will you withdraw wish 3? It would cost you nothing that I've granted.
    (Say "yes" or "no", withdraw another, wish your way out, or say "never mind".)
    """
  expect answer(edit genie, "no") == """
    You drive a hard bargain.
    Will you withdraw wish 2? It won't end the matter, but it's a start.
    """
  expect answer(edit genie, "why this wish") == """
    Wish 3: you wish that this wish be refused, if you have a cat.
    It has no verdict until we're rid of the paradox.
    Will you withdraw wish 2? It won't end the matter, but it's a start.
    """
  expect answer(edit genie, "why 1") == """
    Wish 1: you wish for a cat.
    Until we agree, I can only read you what I wrote before the paradox:
    It is granted, because nothing stands in its way.
    No consistent outcome has it otherwise.
    Will you withdraw wish 2? It won't end the matter, but it's a start.
    """
  expect answer(edit genie, "yes") == """
    I rule a neat line through wish 2.
    A paradox! No set of grants is consistent: wishes 1 and 3 chase their own tails, and it takes both of them.
      Wish 1: you wish for a cat.
      Wish 3: you wish that this wish be refused, if you have a cat.
    Walk around it with me.
      We know wish 1 must be granted, because nothing stands in its way.
      Suppose I grant wish 3.
        But then wish 3 must be refused, because it demands its own refusal.
      So suppose I refuse wish 3.
        But then wish 3 must be granted, because you have a cat and its refusal is just what it asked for.
    Every road ends in a contradiction, so the world stays as it was until we agree.
    Will you withdraw wish 3? It would cost you wish 2, and so a cat.
    (Say "yes" or "no", withdraw another, wish your way out, or say "never mind".)
    """
  expect answer(edit genie, "look") == """
    Around you: a cat (twice over).
    Will you withdraw wish 3? It would cost you wish 2, and so a cat.
    """
  expect answer(edit genie, "never mind") == """
    We'll say that you never made wish 3.
    I rub out the line through wish 2.
    Around you: a cat (twice over).
    """
}

test "the world waits while we haggle, and a new wish can end the paradox" {
  var genie = genie_after(["refuse this wish"])
  expect answer(edit genie, "I wish for tea").contains("That doesn't get us out")
  expect genie.ledger.grants == []
  expect answer(edit genie, "cancel wish 1").ends_with("Around you: tea.")
  expect genie.haggle is none and genie.ledger.grants == [false, true, true]
}

test "a wish can end a paradox, and the outcomes are open again" {
  var genie = Genie()
  expect answer(edit genie, "I wish for a cat if there is a cat") == """
    Wish 1: you wish for a cat, if you have a cat.
    Wish 1 is granted.
    More than one outcome is consistent: wish 1 could go either way.
    I have picked one that disturbs no earlier grant. Say "outcomes" to see the rest.
    Wish 1 stands alone.
    I raise a cat out of the sand.
    Around you: a cat.
    """
  expect answer(edit genie, "Refuse this wish if wish 1 is granted or wish 1 is refused") == """
    Wish 2: you wish that this wish be refused, if wish 1 is granted or wish 1 is refused.
    A paradox! No set of grants is consistent: wish 2 chases its own tail.
      Wish 2: you wish that this wish be refused, if wish 1 is granted or wish 1 is refused.
    Put the other wishes out of play, and walk around it with me.
      Suppose I grant wish 2.
        But then wish 2 must be refused, because it demands its own refusal.
      So suppose I refuse wish 2.
        But then wish 2 must be granted, because wish 1 is out of play and its refusal is just what it asked for.
    Every road ends in a contradiction, so the world stays as it was until we agree.
    Will you withdraw wish 2? It would cost you nothing that I've granted.
    (Say "yes" or "no", withdraw another, wish your way out, or say "never mind".)
    """
  expect answer(edit genie, "Cancel wish 2") == """
    Wish 3: you wish that wish 2 be refused.
    The paradox is gone. I can breathe.
    Wish 2 is refused for now, because wish 3 cancels it.
    Wish 3 is granted.
    More than one outcome is consistent: wish 1 could go either way.
    I have picked one that disturbs no earlier grant. Say "outcomes" to see the rest.
    Wishes 1 and 3 stand together.
    Around you: a cat.
    """
  expect answer(edit genie, "Outcomes, please, where there is no cat") == """
    There is 1 consistent outcome where you have no cat.
      A: I would take back wish 1. Around you: nothing but sand.
    (Say "choose" and a letter.)
    """
}

test "never mind undoes both wishes and withdrawals" {
  var genie = genie_after(["cancel 2", "refuse this wish", "withdraw 1", "I wish for tea"])
  expect answer(edit genie, "never mind") == """
    We'll say that you never made wish 3.
    I rub out the line through wish 1.
    Around you: nothing but sand.
    """
  expect genie.haggle is none and genie.book().active == [0, 1]
}

test "while we haggle, why says that its reason is from before the paradox" {
  var genie = genie_after(["I wish the next wish were granted", "cancel the previous wish"])
  expect answer(edit genie, "why 1") == """
    Wish 1: you wish that wish 2 be granted.
    Until we agree, I can only read you what I wrote before the paradox:
    It is refused, because wish 2 hasn't been made yet.
    No consistent outcome has it otherwise.
    Will you withdraw wish 2? It would cost you nothing that I've granted.
    """
}

test "he asks which wish this one is, unless he has offered my latest" {
  var genie = Genie()
  expect answer(edit genie, "I wish the next wish were granted") == """
    Wish 1: you wish that wish 2 be granted.
    Wish 1 is refused for now, because wish 2 hasn't been made yet.
    No wish stands.
    Around you: nothing but sand.
    """
  _ = genie.hear("I wish the previous wish were refused")
  expect answer(edit genie, "no") == """
    You drive a hard bargain.
    Will you withdraw wish 1? It would cost you nothing that I've granted.
    """
  expect answer(edit genie, "withdraw this one") == """
    Which one? Tell me its number.
    Will you withdraw wish 1? It would cost you nothing that I've granted.
    """
  expect answer(edit genie, "withdraw this wish and wish 1") == """
    Which one? Tell me its number.
    Will you withdraw wish 1? It would cost you nothing that I've granted.
    """
  expect answer(edit genie, "ledger") == """
    Wish 1: you wish that wish 2 be granted. [refused]
    Wish 2: you wish that wish 1 be refused. [on the table]
    Will you withdraw wish 1? It would cost you nothing that I've granted.
    """
  expect answer(edit genie, "no") == """
    I have a family, you know. In a smaller lamp.
    But I have no other offer, short of "never mind", so I must ask again.
    Will you withdraw wish 2? It would cost you nothing that I've granted.
    """
  expect answer(edit genie, "withdraw this one") == """
    I rule a neat line through wish 2.
    The paradox is gone. I can breathe.
    No wish stands.
    Around you: nothing but sand.
    """
}

test "in a haggle, he asks for the number of a wish that I name by its place" {
  var genie = Genie()
  _ = genie.hear("I wish for a palace")
  _ = genie.hear("I wish the next wish were granted")
  _ = genie.hear("I wish the previous wish were refused")
  expect answer(edit genie, "withdraw the first one") == """
    Which one? Tell me its number.
    Will you withdraw wish 3? It would cost you nothing that I've granted.
    """
  expect answer(edit genie, "withdraw the previous wish") == """
    Which one? Tell me its number.
    Will you withdraw wish 3? It would cost you nothing that I've granted.
    """
  expect answer(edit genie, "withdraw 2 and the last") == """
    Which one? Tell me its number.
    Will you withdraw wish 3? It would cost you nothing that I've granted.
    """
  expect answer(edit genie, "withdraw 2") == """
    I rule a neat line through wish 2.
    The paradox is gone. I can breathe.
    Wish 3 is granted.
    Wishes 1 and 3 stand together.
    Around you: a palace.
    """
  expect answer(edit genie, "withdraw the first one") == """
    I rule a neat line through wish 1.
    Wish 3 stands alone.
    I reclassify a palace as a mirage.
    Around you: nothing but sand.
    """
  expect answer(edit genie, "ledger") == """
    Wish 1: you wish for a palace. [withdrawn]
    Wish 2: you wish that wish 3 be granted. [withdrawn]
    Wish 3: you wish that wish 2 be refused. [granted]
    """
}
