// Conversations about the other outcomes, with the genie's whole answer to each line.
import ./genie { Genie }

fn Genie.answer(edit self, line: Str) -> Text { @hear(line).join("\n") }

test "he shows the cat and the dog, and I may have either" {
  var genie = Genie()
  _ = genie.hear("I wish for a cat unless there is a dog")
  expect genie.answer("I wish for a dog unless there is a cat") == """
    Wish 2: you wish for a dog, if you have no cat.
    Wish 2 is refused for now, because you have a cat.
    More than one outcome is consistent: wishes 1 and 2 could go either way.
    I have picked one that disturbs no earlier grant. Say "outcomes" to see the rest.
    Wish 1 stands alone.
    Around you: a cat.
    """
  expect genie.answer("outcomes") == """
    There are 2 consistent outcomes.
      A: As things stand. Around you: a cat.
      B: I would grant wish 2, and take back wish 1. Around you: a dog.
    (Say "choose" and a letter.)
    """
}

test "he lists at most eight, and a tie goes to the newest wish" {
  var genie = Genie()
  _ = genie.hear("I wish for a fig if there is a fig")
  _ = genie.hear("I wish for a plum if there is a plum")
  _ = genie.hear("I wish for a pear if there is a pear")
  _ = genie.hear("I wish for a lime if there is a lime")
  expect genie.answer("outcomes") == """
    There are more than 8 consistent outcomes.
      A: As things stand. Around you: a fig, a plum, a pear and a lime.
      B: I would take back wish 1. Around you: a plum, a pear and a lime.
      C: I would take back wish 2. Around you: a fig, a pear and a lime.
      D: I would take back wish 3. Around you: a fig, a plum and a lime.
      E: I would take back wish 4. Around you: a fig, a plum and a pear.
      F: I would take back wishes 1 and 2. Around you: a pear and a lime.
      G: I would take back wishes 1 and 3. Around you: a plum and a lime.
      H: I would take back wishes 2 and 3. Around you: a fig and a lime.
    (Say "choose" and a letter.)
    """
}

test "there is one outcome until there's a choice, and none in a haggle" {
  var genie = Genie()
  expect genie.answer("Outcomes, please") == """
    There is 1 consistent outcome.
      A: As things stand. Around you: nothing but sand.
    """
  _ = genie.hear("Kindly refuse this wish")
  expect genie.answer("outcomes") == """
    There is no consistent outcome until we're rid of the paradox.
    Will you withdraw wish 1? It would cost you nothing that I've granted.
    """
}
