// Conversations in which my wishes have conditions, in everyday words that are easy to misread.
import ./genie { Genie }
import ./helpers { answer, turned_away, understood_as }

test "one barn meets every wording of a condition, and no more wishes refuses the rest" {
  var genie = Genie()
  expect answer(edit genie, "I wish for a cat if there is a barn") == """
    Wish 1: you wish for a cat, if you have a barn.
    Wish 1 is refused for now, because you have no barn.
    No wish stands.
    Around you: nothing but sand.
    """
  expect answer(edit genie, "I wish for a cat provided there is a barn") == """
    Wish 2: you wish for a cat, if you have a barn.
    Wish 2 is refused for now, because you have no barn.
    No wish stands.
    Around you: nothing but sand.
    """
  expect answer(edit genie, "I wish for a cat as long as there is a barn") == """
    Wish 3: you wish for a cat, if you have a barn.
    Wish 3 is refused for now, because you have no barn.
    No wish stands.
    Around you: nothing but sand.
    """
  expect answer(edit genie, "I wish for a dog, depending on wish 5") == """
    Wish 4: you wish for a dog, if wish 5 is granted.
    Wish 4 is refused for now, because wish 5 hasn't been made yet.
    No wish stands.
    Around you: nothing but sand.
    """
  expect answer(edit genie, "I wish for a barn") == """
    Wish 5: you wish for a barn.
    Wish 5 is granted.
    I now grant wishes 1 to 4.
    Wishes 1 to 5 stand together.
    I find a mirage of a cat (3 times over), a dog and a barn, and have it notarized.
    Around you: a cat (3 times over), a dog and a barn.
    """
  expect answer(edit genie, "I wish for no more wishes") == """
    Wish 6: you wish that every later wish be refused.
    Wish 6 is granted.
    Wishes 1 to 6 stand together.
    Around you: a cat (3 times over), a dog and a barn.
    """
  expect answer(edit genie, "I wish for tea") == """
    Wish 7: you wish for tea.
    Wish 7 is refused for now, because wish 6 cancels it.
    Wishes 1 to 6 stand together.
    Around you: a cat (3 times over), a dog and a barn.
    """
  expect answer(edit genie, "Banish the barn") == """
    Wish 8: you wish for no barn.
    Wish 8 is refused for now, because wish 6 cancels it.
    Wishes 1 to 6 stand together.
    Around you: a cat (3 times over), a dog and a barn.
    """
}

test "not if and except when mean unless" {
  var genie = Genie()
  expect answer(edit genie, "I wish for a moat, but not if there is a palace") == """
    Wish 1: you wish for a moat, if you have no palace.
    Wish 1 is granted.
    Wish 1 stands alone.
    I raise a moat out of the sand.
    Around you: a moat.
    """
  expect answer(edit genie, "I wish for a tent except when there is a palace") == """
    Wish 2: you wish for a tent, if you have no palace.
    Wish 2 is granted.
    Wishes 1 and 2 stand together.
    I clap twice, and the smoke clears to reveal a tent.
    Around you: a moat and a tent.
    """
  expect answer(edit genie, "I wish for a flag only when there is a palace") == """
    Wish 3: you wish for a flag, if you have a palace.
    Wish 3 is refused for now, because you have no palace.
    Wishes 1 and 2 stand together.
    Around you: a moat and a tent.
    """
  expect answer(edit genie, "I wish for a fig even if there is a palace") == turned_away
  expect answer(edit genie, "I wish for a palace") == """
    Wish 4: you wish for a palace.
    Wish 4 is granted.
    I take back wish 1, because you have a palace.
    I take back wish 2, because you have a palace.
    I now grant wish 3, because you have a palace.
    Wishes 3 and 4 stand together.
    I sigh, and the dunes close over a moat and a tent.
    I pour a flag and a palace from the spout of the lamp.
    Around you: a flag and a palace.
    """
}

test "except for, apart from and other than mean except, before a condition" {
  var genie = Genie()
  expect answer(edit genie, "I wish for a cup of tea except for when there is a storm") == """
    Wish 1: you wish for a cup of tea, if you have no storm.
    Wish 1 is granted.
    Wish 1 stands alone.
    I raise a cup of tea out of the sand.
    Around you: a cup of tea.
    """
  expect answer(edit genie, "I wish for a fig, except for if there is a storm") == """
    Wish 2: you wish for a fig, if you have no storm.
    Wish 2 is granted.
    Wishes 1 and 2 stand together.
    I clap twice, and the smoke clears to reveal a fig.
    Around you: a cup of tea and a fig.
    """
  expect answer(edit genie, "I wish to fly apart from when there is a storm") == """
    Wish 3: you wish for a license to fly, if you have no storm.
    Wish 3 is granted.
    Wishes 1, 2 and 3 stand together.
    I rummage in my sleeve and produce a license to fly.
    Around you: a cup of tea, a fig and a license to fly.
    """
  expect answer(edit genie, "I wish for a storm") == """
    Wish 4: you wish for a storm.
    Wish 4 is granted.
    I take back wish 1, because you have a storm.
    I take back wish 2, because you have a storm.
    I take back wish 3, because you have a storm.
    Wish 4 stands alone.
    I sigh, and the dunes close over a cup of tea, a fig and a license to fly.
    I pour a storm from the spout of the lamp.
    Around you: a storm.
    """
  expect answer(edit genie, "I wish for a cat other than while there is a storm") == """
    Wish 5: you wish for a cat, if you have no storm.
    Wish 5 is refused for now, because you have a storm.
    Wish 4 stands alone.
    Around you: a storm.
    """
}

test "a word before while or whenever is part of the condition" {
  expect understood_as("I wish for tea except while there is a palace")
    == "for tea, if you have no palace."
  expect understood_as("I wish to fly, but not while there is a palace")
    == "for a license to fly, if you have no palace."
  expect understood_as("I wish for tea only as long as there is a palace")
    == "for tea, if you have a palace."
  expect understood_as("I wish for tea even while there is a palace") == turned_away
  expect understood_as("I wish for a cup of tea but not unless there is a palace") == turned_away
}

test "the second half of a condition isn't read backward" {
  line = each(
    "I wish for tea if there isn't a palace or a camel",
    "I wish for tea unless there is a cat, and only when there is a dog",
    "I wish for tea if wish 2 is granted, and a palace",
  )
  expect understood_as(line) == turned_away
}

test "there is no more gold only when there is no gold" {
  var genie = Genie()
  _ = genie.hear("I wish for gold")
  expect answer(edit genie, "I wish for tea if there is no more gold")
    .ends_with("Around you: gold.")
}
