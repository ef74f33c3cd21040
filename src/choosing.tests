// Conversations about the other outcomes, with the genie's whole answer to each line.
import ./genie { Genie }
import ./helpers { answer, genie_after, turned_away }

test "he shows the cat and the dog, and I may have either" {
  var genie = Genie()
  _ = genie.hear("I wish for a cat unless there is a dog")
  expect answer(edit genie, "I wish for a dog unless there is a cat") == """
    Wish 2: you wish for a dog, if you have no cat.
    Wish 2 is refused for now, because you have a cat.
    More than one outcome is consistent: wishes 1 and 2 could go either way.
    I have picked one that disturbs no earlier grant. Say "outcomes" to see the rest.
    Wish 1 stands alone.
    Around you: a cat.
    """
  expect answer(edit genie, "outcomes") == """
    There are 2 consistent outcomes.
      A: As things stand. Around you: a cat.
      B: I would grant wish 2, and take back wish 1. Around you: a dog.
    (Say "choose" and a letter.)
    """
  expect answer(edit genie, "choose B") == """
    As you prefer.
    I take back wish 1, because you have a dog.
    I now grant wish 2, because you have no cat.
    More than one outcome is consistent: wishes 1 and 2 could go either way.
    Wish 2 stands alone.
    With my apologies, I let the wind have a cat.
    I clap twice, and the smoke clears to reveal a dog.
    Around you: a dog.
    """
  expect answer(edit genie, "ledger") == """
    Wish 1: you wish for a cat, if you have no dog. [refused, but could go either way]
    Wish 2: you wish for a dog, if you have no cat. [granted, but could go either way]
    """
  expect answer(edit genie, "I wish for a kennel if there is a dog") == """
    Wish 3: you wish for a kennel, if you have a dog.
    Wish 3 is granted.
    More than one outcome is consistent: wishes 1, 2 and 3 could go either way.
    I have picked one that disturbs no earlier grant. Say "outcomes" to see the rest.
    Wishes 2 and 3 stand together.
    I rummage in my sleeve and produce a kennel.
    Around you: a dog and a kennel.
    """
  expect answer(edit genie, "outcomes") == """
    There are 2 consistent outcomes.
      A: As things stand. Around you: a dog and a kennel.
      B: I would grant wish 1, and take back wishes 2 and 3. Around you: a cat.
    (Say "choose" and a letter.)
    """
  expect answer(edit genie, "choose a") == "Things already stand that way."
  expect answer(edit genie, "choose b") == """
    As you prefer.
    I take back wish 2, because you have a cat.
    I take back wish 3, because you have no dog.
    I now grant wish 1, because you have no dog.
    More than one outcome is consistent: wishes 1, 2 and 3 could go either way.
    Wish 1 stands alone.
    I reclassify a dog and a kennel as a mirage.
    I rummage in my sleeve and produce a cat.
    Around you: a cat.
    """
}

test "he lists at most eight, and a tie goes to the newest wish" {
  var genie = Genie()
  _ = genie.hear("I wish for a fig if there is a fig")
  _ = genie.hear("I wish for a plum if there is a plum")
  _ = genie.hear("I wish for a pear if there is a pear")
  _ = genie.hear("I wish for a lime if there is a lime")
  expect answer(edit genie, "outcomes") == """
    There are more than 8 consistent outcomes.
      A: As things stand. Around you: a fig, a plum, a pear and a lime.
      B: I would take back wish 1. Around you: a plum, a pear and a lime.
      C: I would take back wish 2. Around you: a fig, a pear and a lime.
      D: I would take back wish 3. Around you: a fig, a plum and a lime.
      E: I would take back wish 4. Around you: a fig, a plum and a pear.
      F: I would take back wishes 1 and 2. Around you: a pear and a lime.
      G: I would take back wishes 1 and 3. Around you: a plum and a lime.
      H: I would take back wishes 2 and 3. Around you: a fig and a lime.
    (Say "choose" and a letter.)
    """
  expect answer(edit genie, "choose H") == """
    As you prefer.
    I take back wish 2, because you have no plum.
    I take back wish 3, because you have no pear.
    More than one outcome is consistent: wishes 1 to 4 could go either way.
    Wishes 1 and 4 stand together.
    I sigh, and the dunes close over a plum and a pear.
    Around you: a fig and a lime.
    """
  expect answer(edit genie, "outcomes where wish 4 is granted") == """
    There are 8 consistent outcomes where wish 4 is granted.
      A: As things stand. Around you: a fig and a lime.
      B: I would grant wishes 2 and 3. Around you: a fig, a plum, a pear and a lime.
      C: I would grant wish 3. Around you: a fig, a pear and a lime.
      D: I would grant wish 2. Around you: a fig, a plum and a lime.
      E: I would grant wishes 2 and 3, and take back wish 1. Around you: a plum, a pear and a lime.
      F: I would grant wish 3, and take back wish 1. Around you: a pear and a lime.
      G: I would grant wish 2, and take back wish 1. Around you: a plum and a lime.
      H: I would take back wish 1. Around you: a lime.
    (Say "choose" and a letter.)
    """
  expect answer(edit genie, "choose a world where every wish is refused") == """
    As you prefer.
    I take back wish 1, because you have no fig.
    I take back wish 4, because you have no lime.
    More than one outcome is consistent: wishes 1 to 4 could go either way.
    No wish stands.
    I sigh, and the dunes close over a fig and a lime.
    Around you: nothing but sand.
    """
}

test "a condition narrows the list, or chooses from it" {
  var genie = Genie()
  _ = genie.hear("I wish for a cat unless there is a dog")
  _ = genie.hear("I wish for a dog unless there is a cat")
  _ = genie.hear("I wish for tea unless there is coffee")
  _ = genie.hear("I wish for coffee unless there is tea")
  expect answer(edit genie, "outcomes") == """
    There are 4 consistent outcomes.
      A: As things stand. Around you: a cat and tea.
      B: I would grant wish 4, and take back wish 3. Around you: a cat and coffee.
      C: I would grant wish 2, and take back wish 1. Around you: a dog and tea.
      D: I would grant wishes 2 and 4, and take back wishes 1 and 3. Around you: a dog and coffee.
    (Say "choose" and a letter.)
    """
  expect answer(edit genie, "outcomes where there is a dog") == """
    There are 2 consistent outcomes where you have a dog.
      A: I would grant wish 2, and take back wish 1. Around you: a dog and tea.
      B: I would grant wishes 2 and 4, and take back wishes 1 and 3. Around you: a dog and coffee.
    (Say "choose" and a letter.)
    """
  expect answer(edit genie, "choose B") == """
    As you prefer.
    I take back wish 1, because you have a dog.
    I take back wish 3, because you have some coffee.
    I now grant wish 2, because you have no cat.
    I now grant wish 4, because you have no tea.
    More than one outcome is consistent: wishes 1 to 4 could go either way.
    Wishes 2 and 4 stand together.
    I sigh, and the dunes close over a cat and tea.
    I pour a dog and coffee from the spout of the lamp.
    Around you: a dog and coffee.
    """
  expect answer(edit genie, "outcomes where wishes 1 and 2 are granted")
    == "There is no consistent outcome where wish 1 is granted and wish 2 is granted."
  expect answer(edit genie, "choose a world where there is a cat and there is a dog")
    == "There is no consistent outcome where you have a cat and you have a dog."
  expect answer(edit genie, "choose a world where there is a cat or there is no coffee") == """
    As you prefer.
    I take back wish 2, because you have a cat.
    I now grant wish 1, because you have no dog.
    More than one outcome is consistent: wishes 1 to 4 could go either way.
    Wishes 1 and 4 stand together.
    I sigh, and the dunes close over a dog.
    I pour a cat from the spout of the lamp.
    Around you: a cat and coffee.
    """
  expect answer(edit genie, "choose a world where wish 3 is granted") == """
    As you prefer.
    I take back wish 4, because you have some tea.
    I now grant wish 3, because you have no coffee.
    More than one outcome is consistent: wishes 1 to 4 could go either way.
    Wishes 1 and 3 stand together.
    I sigh, and the dunes close over coffee.
    I pour tea from the spout of the lamp.
    Around you: a cat and tea.
    """
}

test "letters lapse, and a condition belongs to no wish" {
  var genie = Genie()
  expect answer(edit genie, "choose A")
    == "No outcome has that letter just now. Say \"outcomes\" for a list."
  expect answer(edit genie, "outcomes") == """
    There is 1 consistent outcome.
      A: As things stand. Around you: nothing but sand.
    """
  expect answer(edit genie, "choose A") == "Things already stand that way."
  expect answer(edit genie, "Cancel the next wish") == """
    Wish 1: you wish that wish 2 be refused.
    Wish 1 is granted.
    Wish 1 stands alone.
    Around you: nothing but sand.
    """
  expect answer(edit genie, "Cancel the previous wish") == """
    Wish 2: you wish that wish 1 be refused.
    Wish 2 is refused for now, because wish 1 cancels it.
    More than one outcome is consistent: wishes 1 and 2 could go either way.
    I have picked one that disturbs no earlier grant. Say "outcomes" to see the rest.
    Wish 1 stands alone.
    Around you: nothing but sand.
    """
  expect answer(edit genie, "outcomes") == """
    There are 2 consistent outcomes.
      A: As things stand. Around you: nothing but sand.
      B: I would grant wish 2, and take back wish 1. Around you: nothing but sand.
    (Say "choose" and a letter.)
    """
  expect answer(edit genie, "I wish for a palace if wish 1 is granted") == """
    Wish 3: you wish for a palace, if wish 1 is granted.
    Wish 3 is granted.
    More than one outcome is consistent: wishes 1, 2 and 3 could go either way.
    I have picked one that disturbs no earlier grant. Say "outcomes" to see the rest.
    Wishes 1 and 3 stand together.
    I rummage in my sleeve and produce a palace.
    Around you: a palace.
    """
  expect answer(edit genie, "choose B")
    == "No outcome has that letter just now. Say \"outcomes\" for a list."
  expect answer(edit genie, "outcomes") == """
    There are 2 consistent outcomes.
      A: As things stand. Around you: a palace.
      B: I would grant wish 2, and take back wishes 1 and 3. Around you: nothing but sand.
    (Say "choose" and a letter.)
    """
  expect answer(edit genie, "choose C")
    == "No outcome has that letter just now. Say \"outcomes\" for a list."
  expect answer(edit genie, "choose 2") == turned_away
  expect answer(edit genie, "outcomes where this wish is granted") == turned_away
  expect answer(edit genie, "choose a world where every earlier wish is granted") == turned_away
  expect answer(edit genie, "choose a world where wish 2 is granted or wish 9 is granted")
    == "You haven't made wish 9 yet."
  expect answer(edit genie, "choose B") == """
    As you prefer.
    I take back wish 1, because wish 2 cancels it.
    I take back wish 3, because wish 1 is refused.
    I now grant wish 2, because wish 1, which would cancel it, is refused.
    More than one outcome is consistent: wishes 1, 2 and 3 could go either way.
    Wish 2 stands alone.
    I reclassify a palace as a mirage.
    Around you: nothing but sand.
    """
  expect answer(edit genie, "choose B")
    == "No outcome has that letter just now. Say \"outcomes\" for a list."
  expect answer(edit genie, "outcomes") == """
    There are 2 consistent outcomes.
      A: As things stand. Around you: nothing but sand.
      B: I would grant wishes 1 and 3, and take back wish 2. Around you: a palace.
    (Say "choose" and a letter.)
    """
  expect answer(edit genie, "withdraw 3") == """
    I rule a neat line through wish 3.
    More than one outcome is consistent: wishes 1 and 2 could go either way.
    I have picked one that disturbs no earlier grant. Say "outcomes" to see the rest.
    Wish 2 stands alone.
    Around you: nothing but sand.
    """
  expect answer(edit genie, "choose B")
    == "No outcome has that letter just now. Say \"outcomes\" for a list."
  expect answer(edit genie, "outcomes where wish 3 is refused and wish 2 is granted") == """
    There is 1 consistent outcome where wish 3 is refused and wish 2 is granted.
      A: As things stand. Around you: nothing but sand.
    """
}

test "a haggle has no outcomes, and goes back to the one that I chose" {
  var genie = Genie()
  expect answer(edit genie, "I wish for a cat unless there is a dog") == """
    Wish 1: you wish for a cat, if you have no dog.
    Wish 1 is granted.
    Wish 1 stands alone.
    I raise a cat out of the sand.
    Around you: a cat.
    """
  expect answer(edit genie, "I wish for a dog unless there is a cat") == """
    Wish 2: you wish for a dog, if you have no cat.
    Wish 2 is refused for now, because you have a cat.
    More than one outcome is consistent: wishes 1 and 2 could go either way.
    I have picked one that disturbs no earlier grant. Say "outcomes" to see the rest.
    Wish 1 stands alone.
    Around you: a cat.
    """
  expect answer(edit genie, "choose a world where there is a dog") == """
    As you prefer.
    I take back wish 1, because you have a dog.
    I now grant wish 2, because you have no cat.
    More than one outcome is consistent: wishes 1 and 2 could go either way.
    Wish 2 stands alone.
    With my apologies, I let the wind have a cat.
    I clap twice, and the smoke clears to reveal a dog.
    Around you: a dog.
    """
  expect answer(edit genie, "outcomes") == """
    There are 2 consistent outcomes.
      A: As things stand. Around you: a dog.
      B: I would grant wish 1, and take back wish 2. Around you: a cat.
    (Say "choose" and a letter.)
    """
  expect answer(edit genie, "Kindly refuse this wish") == """
    Wish 3: you wish that this wish be refused.
    A paradox! No set of grants is consistent: wish 3 chases its own tail.
      Wish 3: you wish that this wish be refused.
    Put the other wishes out of play, and walk around it with me.
      Suppose I grant wish 3.
        But then wish 3 must be refused, because it demands its own refusal.
      So suppose I refuse wish 3.
        But then wish 3 must be granted, because its refusal is just what it asked for.
    Every road ends in a contradiction, so the world stays as it was until we agree.
    Will you withdraw wish 3? It would cost you nothing that I've granted.
    (Say "yes" or "no", withdraw another, wish your way out, or say "never mind".)
    """
  expect answer(edit genie, "outcomes") == """
    There is no consistent outcome until we're rid of the paradox.
    Will you withdraw wish 3? It would cost you nothing that I've granted.
    """
  expect answer(edit genie, "choose B") == """
    There is no consistent outcome until we're rid of the paradox.
    Will you withdraw wish 3? It would cost you nothing that I've granted.
    """
  expect answer(edit genie, "choose a world where there is a cat") == """
    There is no consistent outcome until we're rid of the paradox.
    Will you withdraw wish 3? It would cost you nothing that I've granted.
    """
  expect answer(edit genie, "withdraw 2") == """
    I rule a neat line through wish 2.
    That doesn't get us out. It's still so that wish 3 chases its own tail.
    Will you withdraw wish 3? It would cost you wish 2, and so a dog.
    """
  expect answer(edit genie, "never mind") == """
    We'll say that you never made wish 3.
    I rub out the line through wish 2.
    Around you: a dog.
    """
  expect answer(edit genie, "choose B")
    == "No outcome has that letter just now. Say \"outcomes\" for a list."
  expect answer(edit genie, "ledger") == """
    Wish 1: you wish for a cat, if you have no dog. [refused, but could go either way]
    Wish 2: you wish for a dog, if you have no cat. [granted, but could go either way]
    """
}

test "a chosen world lasts through why and a withdrawal" {
  var genie = Genie()
  _ = genie.hear("I wish for a cat unless there is a dog")
  _ = genie.hear("I wish for a dog unless there is a cat")
  _ = genie.hear("I wish for a palace")
  _ = genie.hear("Banish the palace if there is a dog")
  _ = genie.hear("I wish wish 2 were granted")
  expect answer(edit genie, "outcomes where there is a dog and there is a palace")
    == "There is no consistent outcome where you have a dog and you have a palace."
  expect answer(edit genie, "choose a world where wish 5 is granted") == """
    As you prefer.
    I take back wish 1, because you have a dog.
    I take back wish 3, because wish 4 allows no palace.
    I now grant wish 2, because you have no cat.
    I now grant wish 4, because you have a dog.
    I now grant wish 5, because wish 2 is granted.
    More than one outcome is consistent: wishes 1 to 5 could go either way.
    Wishes 2, 4 and 5 stand together.
    I fold a cat and a palace back into the lamp.
    I find a mirage of a dog, and have it notarized.
    Around you: a dog.
    """
  expect answer(edit genie, "why 3") == """
    Wish 3: you wish for a palace.
    It is refused, because wish 4 allows no palace.
    It could go either way: it would be just as consistent to grant wishes 1 and 3, and refuse wishes 2, 4 and 5.
    """
  expect answer(edit genie, "withdraw 4") == """
    I rule a neat line through wish 4.
    I now grant wish 3, because nothing stands in its way.
    More than one outcome is consistent: wishes 1, 2 and 5 could go either way.
    I have picked one that disturbs no earlier grant. Say "outcomes" to see the rest.
    Wishes 2, 3 and 5 stand together.
    I find a mirage of a palace, and have it notarized.
    Around you: a dog and a palace.
    """
}

test "there is one outcome until there's a choice, and none in a haggle" {
  var genie = Genie()
  expect answer(edit genie, "Outcomes, please") == """
    There is 1 consistent outcome.
      A: As things stand. Around you: nothing but sand.
    """
  _ = genie.hear("Kindly refuse this wish")
  expect answer(edit genie, "outcomes") == """
    There is no consistent outcome until we're rid of the paradox.
    Will you withdraw wish 1? It would cost you nothing that I've granted.
    """
}

fn genie_with_a_list() -> Genie {
  genie_after(["Cancel the next wish", "Cancel the previous wish", "I wish for tea", "outcomes"])
}

test "letters lapse once a wish is made or withdrawn, or a choice changes the grants" {
  var genie = genie_with_a_list()
  _ = genie.hear(each("I wish for jam", "withdraw 3", "choose B", "refuse this wish"))
  _ = genie.hear("never mind")
  expect answer(edit genie, each("choose A", "choose B"))
    == "No outcome has that letter just now. Say \"outcomes\" for a list."
}

test "letters outlast a line that changes nothing" {
  var genie = genie_with_a_list()
  _ = genie.hear(each("choose A", "choose Z", "withdraw 9", "why", "never mind", "what?"))
  condition = each("there is jam", "wish 9 is granted")
  _ = genie.hear(each("outcomes where {condition}", "choose a world where {condition}"))
  expect answer(edit genie, "choose a world where there is tea") == "Things already stand that way."
  expect answer(edit genie, "choose B").starts_with("As you prefer.")
}

const conditions: [Str] = [
  "there is no tea",
  "I have this tea or a dog",
  "the previous wish is granted",
  "wish 1 or the second one isn't granted, and there's some tea",
  "any wish is refused",
  "everything is granted or no wish is granted",
  "there is tea, but not if wish 2 is granted",
  "wish 2 is granted or there is a dog unless there is jam",
]

test "a condition is read back as a wish's would be" {
  condition = conditions[each(0..conditions.size)]
  var genie = genie_with_a_list()
  heading = genie.hear("Outcomes, please, where {condition}?")[0]
  entry = genie.hear("I wish for jam if {condition}")[0]
  expect heading.cut_text(" where ").1
    == (entry.cut_text(", if ").1 else panic("it has a condition"))
}

test "a condition that only a wish could have is turned away" {
  subject = each(
    "this",
    "this wish",
    "this one",
    "itself",
    "the next wish",
    "wish 1 or the next",
    "every earlier wish",
    "every previous wish",
    "any later wish",
    "no other wish",
    "everything else",
  )
  opening = each("", "wish 9 is granted or ", "there is tea unless ")
  var genie = genie_with_a_list()
  untouched = genie
  command = each("outcomes", "choose a world")
  expect answer(edit genie, "{command} where {opening}{subject} is granted") == turned_away
  expect genie == untouched
}

test "so is one that's missing, or has more after it" {
  var genie = genie_with_a_list()
  rest = each("where", "where a dog", "if there is tea", "where there is tea, I wish for jam")
  expect answer(edit genie, "{each("outcomes", "choose a world")} {rest}") == turned_away
}

test "he tells me of the first wish that I name and haven't made" {
  var genie = genie_with_a_list()
  expect answer(edit genie, "outcomes where wish 4 is refused") == "You haven't made wish 4 yet."
  expect answer(edit genie, "outcomes where there is tea or wishes 1, 9 and 5 are granted")
    == "You haven't made wish 9 yet."
}
