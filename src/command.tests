// The proof that nothing is withdrawn unless I agree starts from a Command. These check which lines
// become one.
import ./helpers { book_of }

// Wish 3, the newest, has been withdrawn.
fn heard(line: Str) -> Command? {
  book = book_of(["I wish for tea", "I wish for jam", "I wish for figs"]).without(2)
  read_command(line, book) catch _ { return none }
}

const consents: [Str] = ["yes", "y", "ok", "fine", "deal", "very well", "withdraw it"]

test "the ways to agree, to decline and to back out" {
  expect consents.all(line => heard(line) == :yes)
  expect heard(each("Yes, please!", "OK.", "Genie, withdraw it")) == :yes
  expect heard(each("no", "n", "Never!", "no deal", "No, thank you")) == :no
  expect heard(each("never mind", "nevermind", "Never mind, thanks.")) == :never_mind
}

test heard {
  "withdraw 2, 1 and 2"               => :withdraw([0, 1], :by_number)
  "I wish to withdraw the first wish" => :withdraw([0], :by_place)
  "No, withdraw wish 2"               => :withdraw([1], :by_number)
  "withdraw this wish"                => :withdraw([2], :as_this)
  "I withdraw THIS ONE and wish 1"    => :withdraw([0, 2], :as_this)
  "I wish to withdraw this, please"   => :withdraw([2], :as_this)
  "withdraw the previous wish"        => :withdraw([1], :by_place)
  "withdraw this and the LAST"        => :withdraw([1, 2], :by_place)
  "withdraw 1 and the next one"       => :withdraw([0, 3], :by_place)
  "why 2 and 1"                       => :why([0, 1])
  "cancel the previous wish"          => :wish(Wish { ask: :cancel([:one(1)]), condition: :all_of([]) })
}

const hedges: [Str] = [
  "no",
  "not",
  "never",
  "don't",
  "do not",
  "I won't",
  "why",
  "maybe",
  "if wish 1 is granted",
  "unless there is tea",
  "or 2",
  "but not 1",
]

test "a consent that's denied or hedged isn't one" {
  for consent in consents
      + ["withdraw 1", "I withdraw wish 1", "withdraw this one", "withdraw the last"] {
    for hedge in hedges {
      for line in ["{hedge} {consent}", "{consent} {hedge}", "{consent}, {hedge}"] {
        expect heard(line) is not some(:yes | :withdraw(_, _))
      }
    }
  }
}

test "a choice is one letter, in either case" {
  expect heard(each("choose B", "Choose b.", "Kindly choose B, please")) == :choose(1)
  expect heard("choose a") == :choose(0) and heard("choose Z") == :choose(25)
  expect heard("choose {each("", "2", "AB", "A or B", "é", "@", "a world", "the first")}") is none
}

test "any courtesy that may end a line may come before where" {
  courtesy = each(",", " please", ", thanks,", " thank you", ", genie", ", genie, please,")
  expect heard("outcomes{courtesy}") == :outcomes(:all_of([]))
  expect heard("outcomes{courtesy} where 1 is granted") == :outcomes(:verdict(0, true))
}

test "restore takes one wish, by number" {
  expect heard(each("restore 2", "Restore wish 2, please", "kindly restore #2.")) == :restore(1)
  expect heard("restore wish number 9") == :restore(8)
  for rest in ["", "it", "wish", "this wish", "the first", "the palace", "1 and 2", "1,2", "2 2"] {
    expect heard("restore {rest}") is none
  }

  for hedge in hedges {
    expect heard("restore 2 {hedge}") is none and heard("{hedge} restore 2") is none
  }

  expect read_command("restore 0", Book()) fails Problem.bad_number
  expect heard("I wish to restore the palace") is some(:wish(_))
}

test "wishing to withdraw or restore a wish is the same as telling him to" (wish: Size) {
  for verb in ["withdraw", "restore", "RESTORE"] {
    for form in ["", "#", "wish ", "wish number "] {
      for ending in ["", ".", ", please"] {
        order = "{verb} {form}{wish + 1}{ending}"
        expect heard(order) is not none and heard("I wish to {order}") == heard(order)
      }
    }
  }
}

expect read_command("I wish to restore 0", Book()) fails Problem.bad_number

test "a number that counts things is no wish's, however large" {
  count = each("0", "3", "99999999999999999999")
  expect heard("I wish to restore {count} paintings") is some(:wish(wish))
    and wish.ask is :things([license])
    and license.noun == "license to restore {count} paintings"
}
