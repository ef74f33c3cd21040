import ./helpers { ledger_of }

fn after_last(lines: [Str]) -> Text {
  outcome(ledger_of(lines[..lines.size - 1]), ledger_of(lines)).join("\n")
}

test "a palace appears, and then vanishes" {
  expect after_last(["I wish for a palace"]) == """
    Wish 1 is granted.
    Wish 1 stands alone.
    I raise a palace out of the sand.
    Around you: a palace.
    """
  expect after_last(["I wish for a palace", "cancel 1"]) == """
    Wish 2 is granted.
    I take back wish 1, because wish 2 cancels it.
    Wish 2 stands alone.
    With my apologies, I let the wind have a palace.
    Around you: nothing but sand.
    """
}

test "he says when there was a choice" {
  expect after_last(["cancel the next wish", "cancel the previous wish"]) == """
    Wish 2 is refused for now, because wish 1 cancels it.
    More than one outcome is consistent: wishes 1 and 2 could go either way.
    I have picked one that disturbs no earlier grant. Say "outcomes" to see the rest.
    Wish 1 stands alone.
    Around you: nothing but sand.
    """
}

test "many changes are told together" {
  lines: [Str] = ["I wish for a cat if there is a barn"].repeat(4) + ["I wish for a barn"]
  expect after_last(lines) == """
    Wish 5 is granted.
    I now grant wishes 1 to 4.
    Wishes 1 to 5 stand together.
    I find a mirage of a cat (4 times over) and a barn, and have it notarized.
    Around you: a cat (4 times over) and a barn.
    """
}
