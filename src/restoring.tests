// Conversations in which I restore a wish, with the genie's whole answer to each line.
import ./genie { Genie }
import ./helpers { answer, genie_after, turned_away }

expect Genie().hear("help").any(line => line.starts_with("  restore 2 "))

test "a restored wish has its old number, so the wishes that name it find it" {
  var genie = Genie()
  expect answer(edit genie, "I wish for a palace") == """
    Wish 1: you wish for a palace.
    Wish 1 is granted.
    Wish 1 stands alone.
    I raise a palace out of the sand.
    Around you: a palace.
    """
  expect answer(edit genie, "I wish for a moat if wish 1 is granted") == """
    Wish 2: you wish for a moat, if wish 1 is granted.
    Wish 2 is granted.
    Wishes 1 and 2 stand together.
    I clap twice, and the smoke clears to reveal a moat.
    Around you: a palace and a moat.
    """
  expect answer(edit genie, "withdraw 1") == """
    I rule a neat line through wish 1.
    I take back wish 2, because wish 1 is out of play.
    No wish stands.
    With my apologies, I let the wind have a palace and a moat.
    Around you: nothing but sand.
    """
  expect answer(edit genie, "restore 1") == """
    I rub out the line through wish 1.
    Wish 1: you wish for a palace.
    Wish 1 is granted.
    I now grant wish 2, because wish 1 is granted.
    Wishes 1 and 2 stand together.
    I clap twice, and the smoke clears to reveal a palace and a moat.
    Around you: a palace and a moat.
    """
  expect answer(edit genie, "I wish for a camel") == """
    Wish 3: you wish for a camel.
    Wish 3 is granted.
    Wishes 1, 2 and 3 stand together.
    I rummage in my sleeve and produce a camel.
    Around you: a palace, a moat and a camel.
    """
  expect answer(edit genie, "ledger") == """
    Wish 1: you wish for a palace. [granted]
    Wish 2: you wish for a moat, if wish 1 is granted. [granted]
    Wish 3: you wish for a camel. [granted]
    """
}

test "a restored cancellation cancels again" {
  var genie = Genie()
  expect answer(edit genie, "I wish for a palace") == """
    Wish 1: you wish for a palace.
    Wish 1 is granted.
    Wish 1 stands alone.
    I raise a palace out of the sand.
    Around you: a palace.
    """
  expect answer(edit genie, "Cancel wish 1") == """
    Wish 2: you wish that wish 1 be refused.
    Wish 2 is granted.
    I take back wish 1, because wish 2 cancels it.
    Wish 2 stands alone.
    With my apologies, I let the wind have a palace.
    Around you: nothing but sand.
    """
  expect answer(edit genie, "withdraw 2") == """
    I rule a neat line through wish 2.
    I now grant wish 1, because nothing stands in its way.
    Wish 1 stands alone.
    I clap twice, and the smoke clears to reveal a palace.
    Around you: a palace.
    """
  expect answer(edit genie, "I wish for a camel") == """
    Wish 3: you wish for a camel.
    Wish 3 is granted.
    Wishes 1 and 3 stand together.
    I rummage in my sleeve and produce a camel.
    Around you: a palace and a camel.
    """
  expect answer(edit genie, "Restore wish 2, please") == """
    I rub out the line through wish 2.
    Wish 2: you wish that wish 1 be refused.
    Wish 2 is granted.
    I take back wish 1, because wish 2 cancels it.
    Wishes 2 and 3 stand together.
    I reclassify a palace as a mirage.
    Around you: a camel.
    """
  expect answer(edit genie, "why 1") == """
    Wish 1: you wish for a palace.
    It is refused, because wish 2 cancels it.
    No consistent outcome has it otherwise.
    """
}

test "a restored wish has its old place" {
  var genie = Genie()
  expect answer(edit genie, "I wish for a palace") == """
    Wish 1: you wish for a palace.
    Wish 1 is granted.
    Wish 1 stands alone.
    I raise a palace out of the sand.
    Around you: a palace.
    """
  expect answer(edit genie, "Refuse all earlier wishes") == """
    Wish 2: you wish that every earlier wish be refused.
    Wish 2 is granted.
    I take back wish 1, because wish 2 cancels it.
    Wish 2 stands alone.
    With my apologies, I let the wind have a palace.
    Around you: nothing but sand.
    """
  expect answer(edit genie, "withdraw 1") == """
    I rule a neat line through wish 1.
    Wish 2 stands alone.
    Around you: nothing but sand.
    """
  expect answer(edit genie, "I wish for a camel") == """
    Wish 3: you wish for a camel.
    Wish 3 is granted.
    Wishes 2 and 3 stand together.
    I rummage in my sleeve and produce a camel.
    Around you: a camel.
    """
  expect answer(edit genie, "restore 1") == """
    I rub out the line through wish 1.
    Wish 1: you wish for a palace.
    Wish 1 is refused for now, because wish 2 cancels it.
    Wishes 2 and 3 stand together.
    Around you: a camel.
    """
  expect answer(edit genie, "Cancel the previous wish") == """
    Wish 4: you wish that wish 3 be refused.
    Wish 4 is granted.
    I take back wish 3, because wish 4 cancels it.
    Wishes 2 and 4 stand together.
    I sigh, and the dunes close over a camel.
    Around you: nothing but sand.
    """
}

test "only a withdrawn wish is restored, and only by its number" {
  var genie = Genie()
  expect answer(edit genie, "restore 1") == "You haven't made wish 1 yet."
  expect answer(edit genie, "I wish for a palace") == """
    Wish 1: you wish for a palace.
    Wish 1 is granted.
    Wish 1 stands alone.
    I raise a palace out of the sand.
    Around you: a palace.
    """
  expect answer(edit genie, "I wish for a camel") == """
    Wish 2: you wish for a camel.
    Wish 2 is granted.
    Wishes 1 and 2 stand together.
    I clap twice, and the smoke clears to reveal a camel.
    Around you: a palace and a camel.
    """
  expect answer(edit genie, "withdraw 2") == """
    I rule a neat line through wish 2.
    Wish 1 stands alone.
    With my apologies, I let the wind have a camel.
    Around you: a palace.
    """
  expect answer(edit genie, "outcomes") == """
    There is 1 consistent outcome.
      A: As things stand. Around you: a palace.
    """
  expect answer(edit genie, "restore 1") == "Wish 1 is already in play."
  expect answer(edit genie, "restore wish 9") == "You haven't made wish 9 yet."
  expect answer(edit genie, "restore") == turned_away
  expect answer(edit genie, "Restore it") == turned_away
  expect answer(edit genie, "restore the camel") == turned_away
  expect answer(edit genie, "restore the last wish") == turned_away
  expect answer(edit genie, "restore 1 and 2") == turned_away
  expect answer(edit genie, "choose A") == "Things already stand that way."
  expect answer(edit genie, "ledger") == """
    Wish 1: you wish for a palace. [granted]
    Wish 2: you wish for a camel. [withdrawn]
    """
}

test "nothing is restored in a haggle" {
  var genie = Genie()
  expect answer(edit genie, "I wish for a palace") == """
    Wish 1: you wish for a palace.
    Wish 1 is granted.
    Wish 1 stands alone.
    I raise a palace out of the sand.
    Around you: a palace.
    """
  expect answer(edit genie, "withdraw 1") == """
    I rule a neat line through wish 1.
    No wish stands.
    I fold a palace back into the lamp.
    Around you: nothing but sand.
    """
  expect answer(edit genie, "Refuse this wish") == """
    Wish 2: you wish that this wish be refused.
    A paradox! No set of grants is consistent: wish 2 chases its own tail.
      Wish 2: you wish that this wish be refused.
    Walk around it with me.
      Suppose I grant wish 2.
        But then wish 2 must be refused, because it demands its own refusal.
      So suppose I refuse wish 2.
        But then wish 2 must be granted, because its refusal is just what it asked for.
    Every road ends in a contradiction, so the world stays as it was until we agree.
    Will you withdraw wish 2? It would cost you nothing that I've granted.
    (Say "yes" or "no", withdraw another, wish your way out, or say "never mind".)
    """
  expect answer(edit genie, "restore 1") == """
    Let's be rid of the paradox first.
    Will you withdraw wish 2? It would cost you nothing that I've granted.
    """
  expect answer(edit genie, "restore 9") == """
    Let's be rid of the paradox first.
    Will you withdraw wish 2? It would cost you nothing that I've granted.
    """
  expect answer(edit genie, "yes") == """
    I rule a neat line through wish 2.
    The paradox is gone. I can breathe.
    No wish stands.
    Around you: nothing but sand.
    """
  expect answer(edit genie, "Cancel wish 2") == """
    Wish 3: you wish that wish 2 be refused.
    Wish 3 is granted.
    Wish 3 stands alone.
    Around you: nothing but sand.
    """
  expect answer(edit genie, "restore 2") == """
    I rub out the line through wish 2.
    Wish 2: you wish that this wish be refused.
    Wish 2 is refused for now, because wish 3 cancels it.
    Wish 3 stands alone.
    Around you: nothing but sand.
    """
  expect answer(edit genie, "ledger") == """
    Wish 1: you wish for a palace. [withdrawn]
    Wish 2: you wish that this wish be refused. [refused]
    Wish 3: you wish that wish 2 be refused. [granted]
    """
}

test "he tells me again that a banishment fits nothing" {
  var genie = Genie()
  expect answer(edit genie, "Banish the camel") == """
    Wish 1: you wish for no camel.
    No wish in play asks for "camel", so there is none to banish yet.
    Wish 1 is granted.
    Wish 1 stands alone.
    Around you: nothing but sand.
    """
  expect answer(edit genie, "withdraw 1") == """
    I rule a neat line through wish 1.
    No wish stands.
    Around you: nothing but sand.
    """
  expect answer(edit genie, "restore 1") == """
    I rub out the line through wish 1.
    Wish 1: you wish for no camel.
    No wish in play asks for "camel", so there is none to banish yet.
    Wish 1 is granted.
    Wish 1 stands alone.
    Around you: nothing but sand.
    """
  expect answer(edit genie, "I wish for a camel") == """
    Wish 2: you wish for a camel.
    Wish 2 is refused for now, because wish 1 allows no camel.
    Wish 1 stands alone.
    Around you: nothing but sand.
    """
}

test "a restored wish that makes a paradox is on the table, until I back out" {
  var genie = genie_after(["I wish for tea", "Refuse this wish", "yes", "restore 2"])
  offer = "Will you withdraw wish 2? It would cost you nothing that I've granted."
  expect answer(edit genie, "ledger") == """
    Wish 1: you wish for tea. [granted]
    Wish 2: you wish that this wish be refused. [on the table]
    {offer}
    """
  expect answer(edit genie, "why 2") == """
    Wish 2: you wish that this wish be refused.
    It has no verdict until we're rid of the paradox.
    {offer}
    """

  for line in ["withdraw 1", "I wish for jam"] { _ = genie.hear(line) }
  expect answer(edit genie, "never mind") == """
    We'll say that you never made wish 3.
    I rub out the line through wish 1.
    I rule a neat line through wish 2.
    Around you: tea.
    """
  expect genie.book().active == [0]
}

test "a restored wish gets its verdict once the paradox is gone" {
  var genie = genie_after(["Refuse this wish", "yes", "restore 1"])
  expect answer(edit genie, "Cancel wish 1") == """
    Wish 2: you wish that wish 1 be refused.
    The paradox is gone. I can breathe.
    Wish 1 is refused for now, because wish 2 cancels it.
    Wish 2 is granted.
    Wish 2 stands alone.
    Around you: nothing but sand.
    """
}

test "a restored wish that sets a liar loose is on offer too" {
  var genie = genie_after(["Cancel 2", "withdraw 1", "Cancel 3", "Refuse this wish"])
  expect answer(edit genie, "restore 1").contains("wish 3 chases its own tail")
  expect answer(edit genie, "no").ends_with("wish 3? It would cost you wish 2.")
  expect answer(edit genie, "no").ends_with("wish 1? It would cost you nothing that I've granted.")
}

test "a restored wish has the verdict that it last had, even one that I chose" {
  var genie = Genie()
  expect answer(edit genie, "I wish for a cat if there is a cat") == """
    Wish 1: you wish for a cat, if you have a cat.
    Wish 1 is granted.
    More than one outcome is consistent: wish 1 could go either way.
    I have picked one that disturbs no earlier grant. Say "outcomes" to see the rest.
    Wish 1 stands alone.
    I raise a cat out of the sand.
    Around you: a cat.
    """
  expect answer(edit genie, "withdraw 1") == """
    I rule a neat line through wish 1.
    No wish stands.
    I fold a cat back into the lamp.
    Around you: nothing but sand.
    """
  expect answer(edit genie, "outcomes") == """
    There is 1 consistent outcome.
      A: As things stand. Around you: nothing but sand.
    """
  expect answer(edit genie, "restore 1") == """
    I rub out the line through wish 1.
    Wish 1: you wish for a cat, if you have a cat.
    Wish 1 is granted.
    More than one outcome is consistent: wish 1 could go either way.
    I have picked one that disturbs no earlier grant. Say "outcomes" to see the rest.
    Wish 1 stands alone.
    I raise a cat out of the sand.
    Around you: a cat.
    """
  expect answer(edit genie, "choose A")
    == "No outcome has that letter just now. Say \"outcomes\" for a list."
  expect answer(edit genie, "choose a world where there is no cat") == """
    As you prefer.
    I take back wish 1, because you have no cat.
    More than one outcome is consistent: wish 1 could go either way.
    No wish stands.
    I fold a cat back into the lamp.
    Around you: nothing but sand.
    """
  expect answer(edit genie, "withdraw 1") == """
    I rule a neat line through wish 1.
    No wish stands.
    Around you: nothing but sand.
    """
  expect answer(edit genie, "restore 1") == """
    I rub out the line through wish 1.
    Wish 1: you wish for a cat, if you have a cat.
    Wish 1 is refused for now, because you have no cat.
    More than one outcome is consistent: wish 1 could go either way.
    I have picked one that disturbs no earlier grant. Say "outcomes" to see the rest.
    No wish stands.
    Around you: nothing but sand.
    """
}

const cat: Str = "I wish for a cat if there is a cat"
const dog: Str = "I wish for a dog if there is a dog"

test "he remembers a verdict through other wishes, choices and haggles" {
  has_cat = each(true, false)
  var genie = genie_after([
    cat,
    "choose a world where there is {if has_cat { "a" } else { "no" }} cat",
    "withdraw 1",
    dog,
    "choose a world where there is no dog",
    "withdraw 2",
    "Refuse this wish if any other wish is granted or any other wish is refused",
  ])
  expect answer(edit genie, "restore 1").contains("A paradox!")

  for line in [each("never mind", "withdraw 1"), "withdraw 3", "restore 1"] { _ = genie.hear(line) }
  expect genie.ledger.grants == [has_cat, false, false]
}

test "a wish that never had a verdict is granted if it can be, as a new one is" {
  var genie = genie_after(["Refuse this wish", cat, "withdraw 1 and 2", "I wish for tea"])
  expect answer(edit genie, "restore 2").contains("Wish 2 is granted.")
}

test "a last verdict gives way if it's no longer consistent" {
  var genie = genie_after(["I wish for tea", "withdraw 1", "Banish the tea"])
  expect answer(edit genie, "restore 1")
    .contains("Wish 1 is refused for now, because wish 2 allows no")

  for line in ["withdraw 1 and 2", "restore 1"] { _ = genie.hear(line) }
  expect genie.ledger.grants == [true, false]
}

test "a last verdict gives way if it would cost a grant, but I can still choose it" {
  var genie = genie_after([
    "I wish for a cat unless there is a dog",
    "I wish for a dog unless there is a cat",
    "withdraw 1",
  ])
  expect answer(edit genie, "restore 1") == """
    I rub out the line through wish 1.
    Wish 1: you wish for a cat, if you have no dog.
    Wish 1 is refused for now, because you have a dog.
    More than one outcome is consistent: wishes 1 and 2 could go either way.
    I have picked one that disturbs no earlier grant. Say "outcomes" to see the rest.
    Wish 2 stands alone.
    Around you: a dog.
    """
  expect answer(edit genie, "choose a world where there is a cat").ends_with("Around you: a cat.")
}

test "after a haggle, a last verdict beats a new wish, but a wish that never had one doesn't" {
  rival: Str = "I wish for a cat unless there is a dog"
  has_had_verdict = each(true, false)
  var genie = genie_after(
    if has_had_verdict { [rival, "Refuse this wish"] } else { ["Refuse this wish", rival] }
  )
  restored = if has_had_verdict { 1 } else { 2 }
  for line in [
    "withdraw 1 and 2",
    "Refuse this wish if any other wish is granted or any other wish is refused",
    "restore {restored}",
    "I wish for a dog unless there is a cat",
  ] {
    _ = genie.hear(line)
  }

  expect answer(edit genie, "withdraw 3")
    .ends_with(if has_had_verdict { "a cat." } else { "a dog." })
}

test "this wish is the one that I last made or restored" {
  var genie = Genie()
  expect answer(edit genie, "I wish for a palace") == """
    Wish 1: you wish for a palace.
    Wish 1 is granted.
    Wish 1 stands alone.
    I raise a palace out of the sand.
    Around you: a palace.
    """
  expect answer(edit genie, "I wish for a camel") == """
    Wish 2: you wish for a camel.
    Wish 2 is granted.
    Wishes 1 and 2 stand together.
    I clap twice, and the smoke clears to reveal a camel.
    Around you: a palace and a camel.
    """
  expect answer(edit genie, "withdraw 1") == """
    I rule a neat line through wish 1.
    Wish 2 stands alone.
    With my apologies, I let the wind have a palace.
    Around you: a camel.
    """
  expect answer(edit genie, "restore 1") == """
    I rub out the line through wish 1.
    Wish 1: you wish for a palace.
    Wish 1 is granted.
    Wishes 1 and 2 stand together.
    I clap twice, and the smoke clears to reveal a palace.
    Around you: a palace and a camel.
    """
  expect answer(edit genie, "why this wish") == """
    Wish 1: you wish for a palace.
    It is granted, because nothing stands in its way.
    No consistent outcome has it otherwise.
    """
  expect answer(edit genie, "why") == """
    Wish 1: you wish for a palace.
    It is granted, because nothing stands in its way.
    No consistent outcome has it otherwise.
    """
  expect answer(edit genie, "withdraw this one") == """
    I rule a neat line through wish 1.
    Wish 2 stands alone.
    With my apologies, I let the wind have a palace.
    Around you: a camel.
    """
  expect answer(edit genie, "restore 1") == """
    I rub out the line through wish 1.
    Wish 1: you wish for a palace.
    Wish 1 is granted.
    Wishes 1 and 2 stand together.
    I clap twice, and the smoke clears to reveal a palace.
    Around you: a palace and a camel.
    """
  expect answer(edit genie, "I wish for a fig") == """
    Wish 3: you wish for a fig.
    Wish 3 is granted.
    Wishes 1, 2 and 3 stand together.
    I rummage in my sleeve and produce a fig.
    Around you: a palace, a camel and a fig.
    """
  expect answer(edit genie, "withdraw this wish") == """
    I rule a neat line through wish 3.
    Wishes 1 and 2 stand together.
    I reclassify a fig as a mirage.
    Around you: a palace and a camel.
    """
  expect answer(edit genie, "ledger") == """
    Wish 1: you wish for a palace. [granted]
    Wish 2: you wish for a camel. [granted]
    Wish 3: you wish for a fig. [withdrawn]
    """
}

test "in a haggle, he asks which one unless his offer is for the restored wish" {
  var genie = Genie()
  expect answer(edit genie, "I wish the next wish were granted") == """
    Wish 1: you wish that wish 2 be granted.
    Wish 1 is refused for now, because wish 2 hasn't been made yet.
    No wish stands.
    Around you: nothing but sand.
    """
  expect answer(edit genie, "I wish the previous wish were refused") == """
    Wish 2: you wish that wish 1 be refused.
    A paradox! No set of grants is consistent: wishes 1 and 2 chase their own tails, and it takes both of them.
      Wish 1: you wish that wish 2 be granted.
      Wish 2: you wish that wish 1 be refused.
    Walk around it with me.
      Suppose I grant wish 2.
        Then wish 1 must be granted, because wish 2 is granted.
        But then wish 2 must be refused, because wish 1 has come true, and is past canceling.
      So suppose I refuse wish 2.
        Then wish 1 must be refused, because wish 2 is refused.
        But then wish 2 must be granted, because wish 1 is refused, just as it asked.
    Every road ends in a contradiction, so the world stays as it was until we agree.
    Will you withdraw wish 2? It would cost you nothing that I've granted.
    (Say "yes" or "no", withdraw another, wish your way out, or say "never mind".)
    """
  expect answer(edit genie, "withdraw 1") == """
    I rule a neat line through wish 1.
    The paradox is gone. I can breathe.
    Wish 2 is granted.
    Wish 2 stands alone.
    Around you: nothing but sand.
    """
  expect answer(edit genie, "restore 1") == """
    I rub out the line through wish 1.
    Wish 1: you wish that wish 2 be granted.
    A paradox! No set of grants is consistent: wishes 1 and 2 chase their own tails, and it takes both of them.
      Wish 1: you wish that wish 2 be granted.
      Wish 2: you wish that wish 1 be refused.
    Walk around it with me.
      Suppose I grant wish 2.
        Then wish 1 must be granted, because wish 2 is granted.
        But then wish 2 must be refused, because wish 1 has come true, and is past canceling.
      So suppose I refuse wish 2.
        Then wish 1 must be refused, because wish 2 is refused.
        But then wish 2 must be granted, because wish 1 is refused, just as it asked.
    Every road ends in a contradiction, so the world stays as it was until we agree.
    Will you withdraw wish 1? It would cost you nothing that I've granted.
    (Say "yes" or "no", withdraw another, wish your way out, or say "never mind".)
    """
  expect answer(edit genie, "withdraw this one") == """
    I rule a neat line through wish 1.
    The paradox is gone. I can breathe.
    Wish 2 stands alone.
    Around you: nothing but sand.
    """
  expect answer(edit genie, "restore 1") == """
    I rub out the line through wish 1.
    Wish 1: you wish that wish 2 be granted.
    A paradox! No set of grants is consistent: wishes 1 and 2 chase their own tails, and it takes both of them.
      Wish 1: you wish that wish 2 be granted.
      Wish 2: you wish that wish 1 be refused.
    Walk around it with me.
      Suppose I grant wish 2.
        Then wish 1 must be granted, because wish 2 is granted.
        But then wish 2 must be refused, because wish 1 has come true, and is past canceling.
      So suppose I refuse wish 2.
        Then wish 1 must be refused, because wish 2 is refused.
        But then wish 2 must be granted, because wish 1 is refused, just as it asked.
    Every road ends in a contradiction, so the world stays as it was until we agree.
    Will you withdraw wish 1? It would cost you nothing that I've granted.
    (Say "yes" or "no", withdraw another, wish your way out, or say "never mind".)
    """
  expect answer(edit genie, "no") == """
    You drive a hard bargain.
    Will you withdraw wish 2? It would cost you wish 2.
    """
  expect answer(edit genie, "withdraw this one") == """
    Which one? Tell me its number.
    Will you withdraw wish 2? It would cost you wish 2.
    """
  expect answer(edit genie, "never mind") == """
    I rule a neat line through wish 1.
    Around you: nothing but sand.
    """
  expect answer(edit genie, "ledger") == """
    Wish 1: you wish that wish 2 be granted. [withdrawn]
    Wish 2: you wish that wish 1 be refused. [granted]
    """
}

test "restoring a wish doesn't move the previous, the last or the next" {
  var genie = genie_after(["I wish for tea", "I wish for jam", "withdraw 1", "restore 1"])
  expect answer(edit genie, "withdraw the next wish") == "You haven't made wish 3 yet."
  expect answer(edit genie, "withdraw the {each("previous", "last")} wish")
    .starts_with("I rule a neat line through wish 2.")
}

test "I can wish to restore a wish, though restoring paintings takes a license" {
  var genie = genie_after(["I wish for a palace", "I wish for a camel", "I wish to withdraw 2"])
  expect answer(edit genie, "I wish to restore 2") == """
    I rub out the line through wish 2.
    Wish 2: you wish for a camel.
    Wish 2 is granted.
    Wishes 1 and 2 stand together.
    I clap twice, and the smoke clears to reveal a camel.
    Around you: a palace and a camel.
    """
  expect answer(edit genie, "I wish to restore wish 2") == "Wish 2 is already in play."
  expect answer(edit genie, "I wish to restore 3 paintings") == """
    Wish 3: you wish for a license to restore 3 paintings.
    Wish 3 is granted.
    Wishes 1, 2 and 3 stand together.
    I rummage in my sleeve and produce a license to restore 3 paintings.
    Around you: a palace, a camel and a license to restore 3 paintings.
    """
}

test "after never mind, this wish is the restored one again, even once it's withdrawn" {
  var genie = Genie()
  expect answer(edit genie, "I wish for a palace") == """
    Wish 1: you wish for a palace.
    Wish 1 is granted.
    Wish 1 stands alone.
    I raise a palace out of the sand.
    Around you: a palace.
    """
  expect answer(edit genie, "I wish for a camel") == """
    Wish 2: you wish for a camel.
    Wish 2 is granted.
    Wishes 1 and 2 stand together.
    I clap twice, and the smoke clears to reveal a camel.
    Around you: a palace and a camel.
    """
  expect answer(edit genie, "withdraw 1") == """
    I rule a neat line through wish 1.
    Wish 2 stands alone.
    With my apologies, I let the wind have a palace.
    Around you: a camel.
    """
  expect answer(edit genie, "restore 1") == """
    I rub out the line through wish 1.
    Wish 1: you wish for a palace.
    Wish 1 is granted.
    Wishes 1 and 2 stand together.
    I clap twice, and the smoke clears to reveal a palace.
    Around you: a palace and a camel.
    """
  expect answer(edit genie, "Refuse this wish") == """
    Wish 3: you wish that this wish be refused.
    A paradox! No set of grants is consistent: wish 3 chases its own tail.
      Wish 3: you wish that this wish be refused.
    Put the other wishes out of play, and walk around it with me.
      Suppose I grant wish 3.
        But then wish 3 must be refused, because it demands its own refusal.
      So suppose I refuse wish 3.
        But then wish 3 must be granted, because its refusal is just what it asked for.
    Every road ends in a contradiction, so the world stays as it was until we agree.
    Will you withdraw wish 3? It would cost you nothing that I've granted.
    (Say "yes" or "no", withdraw another, wish your way out, or say "never mind".)
    """
  expect answer(edit genie, "never mind") == """
    We'll say that you never made wish 3.
    Around you: a palace and a camel.
    """
  expect answer(edit genie, "why") == """
    Wish 1: you wish for a palace.
    It is granted, because nothing stands in its way.
    No consistent outcome has it otherwise.
    """
  expect answer(edit genie, "withdraw this wish") == """
    I rule a neat line through wish 1.
    Wish 2 stands alone.
    With my apologies, I let the wind have a palace.
    Around you: a camel.
    """
  expect answer(edit genie, "withdraw this wish") == "You have already withdrawn wish 1."
  expect answer(edit genie, "why") == """
    Wish 2: you wish for a camel.
    It is granted, because nothing stands in its way.
    No consistent outcome has it otherwise.
    """
}
