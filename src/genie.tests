import ./helpers { answer, genie_after, turned_away }

test "a withdrawal that can't be made changes nothing" {
  var genie = genie_after(["I wish for tea", "I wish for jam", "withdraw the last wish"])
  expect answer(edit genie, "withdraw 1 and 2") == "You have already withdrawn wish 2."
  expect answer(edit genie, "withdraw 1, 3") == "You haven't made wish 3 yet."
  expect answer(edit genie, each("yes", "no", "never mind")) == nothing_to_haggle
  expect genie.book().active == [0]
}

test "the ledger shows where each wish stands" {
  var genie =
    genie_after(["I wish for tea", "withdraw 1", "cancel 3", "cancel 2", "refuse this wish"])
  expect answer(edit genie, "ledger") == """
    Wish 1: you wish for tea. [withdrawn]
    Wish 2: you wish that wish 3 be refused. [granted, but could go either way]
    Wish 3: you wish that wish 2 be refused. [refused, but could go either way]
    Wish 4: you wish that this wish be refused. [on the table]
    Will you withdraw wish 4? It would cost you nothing that I've granted.
    """
  expect answer(edit genie, "why").starts_with("A paradox!")
  expect answer(edit genie, "why 4").contains("no verdict")
}

test "why gives a reason, and the other way that it could go" {
  var genie = genie_after(["cancel 2", "cancel 1", "I wish for tea"])
  expect answer(edit genie, each("Why wish 2?", "why not 2", "Why is wish 2 refused?")) == """
    Wish 2: you wish that wish 1 be refused.
    It is refused, because wish 1 cancels it.
    It could go either way: it would be just as consistent to grant wish 2, and refuse wish 1.
    """
  expect answer(edit genie, "why") == """
    Wish 3: you wish for tea.
    It is granted, because nothing stands in its way.
    No consistent outcome has it otherwise.
    """
  expect answer(edit genie, "look") == "Around you: tea."
}

test "every example in the help is understood" {
  examples = help.lines().filter(line => line.starts_with("  ") and not line[2..].contains("  "))
  expect examples.size == 9

  var genie = Genie()
  expect answer(edit genie, examples[each(0..9)].cut('(').0).starts_with("Wish 1: you wish")
}

test "on a blank ledger, wish 1 hasn't been made yet" {
  var genie = Genie()
  expect answer(edit genie, "withdraw 1") == "You haven't made wish 1 yet."
  expect answer(edit genie, "why 1") == "You haven't made wish 1 yet."
}

test "he tells me that a wish hasn't been made, however few there are" (ahead: u32) {
  for made in 0..3 {
    var genie = genie_after(List.filled(made, "I wish for tea"[..]))
    for verb in ["withdraw", "why", "explain", "restore"] {
      number = made + 1 + ahead
      expect answer(edit genie, "{verb} {number}") == "You haven't made wish {number} yet."
    }

    for verb in ["withdraw", "why"] {
      expect answer(edit genie, "{verb} the third wish") == "You haven't made wish 3 yet."
      expect answer(edit genie, "{verb} the next wish") == "You haven't made wish {made + 1} yet."
      expect answer(edit genie, "{verb} the palace") == turned_away
      expect answer(edit genie, "{verb} 0").starts_with("No wish will ever have that number.")
    }
  }
}

test "he speaks of a previous wish when my words need one" {
  line = "{each("withdraw", "why")} {each("this", "this wish", "itself", "the previous wish")}"
  expect Genie().hear(line) == ["There is no previous wish in the ledger."]
}

test "on a blank ledger, he says so of any this, even among words that he can't read" {
  line = "{each("withdraw", "why")} {each("this palace", "0 and this", "tea and itself")}"
  expect Genie().hear(line) == ["There is no previous wish in the ledger."]
}
