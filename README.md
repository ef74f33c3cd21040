# Kindly Refuse This Wish

This is a terminal game for lovers of paradox. A genie keeps a numbered ledger of your wishes, which
may ask for things or be about other wishes. After each one he works out a consistent set of grants
and describes the world that results. If there is no such set, he walks you around the paradox and
haggles over which wish to withdraw.

## Running it
Build the program with `stet build`, and start it with `tmp/main`. There's no prompt, so just type
one wish on each line. `help` shows the forms that he knows, and `quit` sends him home. The ledger
isn't saved, so it lasts for one run.

He also reads from a pipe. This command makes two wishes:

    printf '%s\n' 'I wish for a palace' 'Cancel wish 1' | tmp/main

This is all that he says to them:

    The lamp coughs, and out comes a genie with a ledger under his arm.
    "Your wishes are unlimited. I ask only that they be consistent.
    Try: I wish for a palace. Then: cancel wish 1. Or ask me for help."

    Wish 1: you wish for a palace.
    Wish 1 is granted.
    Wish 1 stands alone.
    I raise a palace out of the sand.
    Around you: a palace.

    Wish 2: you wish that wish 1 be refused.
    Wish 2 is granted.
    I take back wish 1, because wish 2 cancels it.
    Wish 2 stands alone.
    With my apologies, I let the wind have a palace.
    Around you: nothing but sand.

    He blots the ledger, bows, and pours himself back into the lamp.

## Talking to him
A wish may ask for things (`I wish for a palace and a camel`), banish them (`Banish the palace`),
cancel other wishes (`Cancel wish 2`) or endorse them (`I wish the next wish were granted`). Any
wish may have a condition, as in `I wish for a moat if there is a palace`. He gives each wish a
number, and reads it back as he has understood it. If he can't read a line, he turns it away.

These commands aren't wishes, and use no number.

| Say | What he does |
|-|-|
| `ledger` | He lists every wish with its verdict. |
| `look` | He describes the world. |
| `why 2` | He gives the reason for wish 2's verdict, and says whether it could go the other way. |
| `withdraw 2` | He strikes wish 2 out, and judges the rest again. You may name several wishes. |
| `restore 2` | He brings a withdrawn wish back. |

In `withdraw` and `why`, "this wish" is the one that you last made or restored.

### Haggling
A paradox is a ledger for which no set of grants is consistent. If your first wish is `Kindly refuse
this wish`, he answers:

    Wish 1: you wish that this wish be refused.
    A paradox! No set of grants is consistent: wish 1 chases its own tail.
      Wish 1: you wish that this wish be refused.
    Walk around it with me.
      Suppose I grant wish 1.
        But then wish 1 must be refused, because it demands its own refusal.
      So suppose I refuse wish 1.
        But then wish 1 must be granted, because its refusal is just what it asked for.
    Every road ends in a contradiction, so the world stays as it was until we agree.
    Will you withdraw wish 1? It would cost you nothing that I've granted.
    (Say "yes" or "no", withdraw another, wish your way out, or say "never mind".)

You're then in a haggle, which lasts until the paradox is gone.

| Say | What he does |
|-|-|
| `yes` | He withdraws the wish that he has offered. |
| `no` | He makes his next offer. |
| `withdraw 2` | He withdraws that wish instead. |
| Any wish | He adds it to the ledger, where it may end the paradox, as `Cancel wish 1` would here. |
| `why` | He walks around the paradox again. |
| `never mind` | He undoes every change since the ledger was last consistent. |

Here are some pairs of wishes to try, each on a fresh ledger.

| First | Then | What comes of it |
|-|-|-|
| `Cancel the next wish` | `Cancel the previous wish` | It could go either way. |
| `I wish the next wish were granted` | `I wish the previous wish were refused` | The two make a paradox. |
| `I wish for a cat unless there is a mouse` | `I wish for a mouse if there is a cat` | So do these. |

### The other outcomes
After `I wish for a cat unless there is a dog` and `I wish for a dog unless there is a cat`, you
have the cat. You can have the dog without changing a wish. If you say `outcomes`, he answers:

    There are 2 consistent outcomes.
      A: As things stand. Around you: a cat.
      B: I would grant wish 2, and take back wish 1. Around you: a dog.
    (Say "choose" and a letter.)

| Say | What he does |
|-|-|
| `outcomes` | He lists up to eight: the present one, then those that take back the fewest grants. |
| `outcomes where there is a dog` | He lists only those that meet the condition. |
| `choose B` | He moves to that outcome of his latest list. |
| `choose a world where there is a dog` | He moves to the first that `outcomes where` would list. |

None of these uses a number, or changes anything in a haggle. A condition is anything that may
follow "if", but it belongs to no wish, so it can't speak of this wish, the next, or earlier, later
or other wishes. Letters lapse once a wish is made, withdrawn or restored, or a choice changes the
grants. He treats the grants that you choose as his own, and disturbs them as little as he can.

### Restoring a wish
A restored wish has its old number and its old place, so the wishes that named it find it again. It
has the verdict that it last had in play, unless that's no longer consistent, or would make him take
back more grants than he has to. One that never had a verdict is judged as a new wish would be. If
it makes a paradox, you haggle, and `never mind` strikes it out again.

`restore` takes one wish, by number, as in `restore 2` or `restore wish 2`. It changes nothing in a
haggle, or if the wish isn't withdrawn.

## His rules
- A wish is granted exactly when its condition is met and no granted wish cancels it. A wish for
  no palace and no camel cancels every wish for either, earlier or later.
- A wish that others be granted is granted exactly when they are, and its own condition is met.
  It's then past canceling, so a wish to cancel it is refused.
- A wish that hasn't been made is neither granted nor refused. A withdrawn one keeps its number and
  counts as refused, but "every earlier wish" and the like leave it out.
- A change that makes a paradox stays on the table, and the world stays as it was, until you
  withdraw something, wish your way out or say `never mind`.
- A paradox lists only wishes that are needed: they're a paradox with all the others withdrawn, and
  stop being one if any of them is withdrawn too.

That last rule has a limit. After `I wish for tea`, `I wish for a cat if there is no cat or there is
tea` and `Refuse this wish if there is a cat`, he lists wish 2 alone, since it's a paradox without
the tea. Listing all three would tell it better, but they aren't all needed. He may also list such a
quiet wish in a tangle that no one withdrawal ends, or in which two wishes could play the same part.

## How he reads a name
He knows no more English than these rules.
- An article is a, an, the, some, any, all, both, each, every, another, my, your, this, these or
  those, or a pair such as "all the" or "both of my". It makes no difference to what's meant.
- A list is divided at each comma, and at "and" before an article or "no". In a wish for things, any
  other "and" stays inside one name, so fish and chips is one thing, which goes if you banish
  either.
- A banishment is also divided at any "and" that comes before a name's trimmings. So `Banish fish
  and chips` takes a plain fish too, but the palace of gold and silver is one name. In a condition,
  every "and" ends the name.
- A name is at most one article, then a kind, and then any trimmings. Those begin at of, with, in,
  on, at, by, for, from, to, full, made, that, which, named, called, near, under, over, above,
  below, behind, beside, beneath, inside, outside, around, beyond, without or like, but never at the
  first word of the kind. So an inside joke is a joke, and a full moon is a moon.
- "Too", "again", "now", "anymore", "as well" and "please" are dropped from the end of a name.
- He turns a name away if its kind has "a", "an", "not", "never", "nor", "but", "instead", "except",
  "until" or "wished", as "a moat but not a palace" does. He does the same if any part of it has
  "no", "or", a verb such as "is" or "cancel", or talk of wishes.
- He turns away a name that's only "nothing", "anything" or "everything", with or without an
  article. `Banish everything` and `Cancel everything` are about wishes, and refuse them all.
- After "I want" or "I wish for", he won't grant a name with "to vanish", "to disappear", "to go
  away" or "to be gone" inside it. Nor will he grant one with "gone" inside it, if a wish in play
  asks for what comes before "gone". Otherwise a love gone wrong is a thing.
- A thing answers to the last words of its kind, with all of its trimmings or none. A golden palace
  near the sea is a palace and a golden palace, but it isn't a sea.
- Names are compared by the words that you typed, and not as he reads them back. So a statue of me
  isn't a statue of you.
- Case and regular plurals don't matter. He doesn't know irregular ones, so mice aren't a mouse.
- He doesn't count things. Three camels are camels, and banishing a camel takes them all.

So "a big, red palace" is two things. And `I wish for the power to disappear` is turned away, unless
you've wished for some power, in which case it banishes that. If you banish something that no wish
in play asks for, he says so, which is how you learn that he took "the palace forever" for a name.

## Limits of his English
- `Banish 3 camels` is turned away, though `Banish the 3 camels` works. So is a wish for a name that
  begins with a number of 18 digits or more. He takes both numbers for a wish's.
- Words that he doesn't know stay in a name. That happens with "a palace already", "tea rather than
  coffee", a condition in brackets, "until" in trimmings, quotation marks, and "thanks" before a
  second condition. A name in a condition gets no notice when it fits nothing.
- A second wish after a condition becomes part of that condition, as the dog does in `I wish for a
  cat if there is a palace, and a dog if there is a camel`.
- `I want a camel and the palace gone` banishes both, if both are asked for.
- `withdraw this wish and the previous one` may name just one wish, since both can mean the newest.
- `I want to restore 2` asks for a license, though `I wish to restore 2` restores the wish.
- "Yourself", and a "you" inside a name, aren't turned around, so two things can read back alike.
- He can't tell `I wish I had listened` from `I wish I had fried eggs`, so he grants both as things.

## What is proved, and what is only tested
`stet prove --thorough` checks the proofs, and `stet test --thorough --scripts` runs the tests.

src/meaning.stet states "His rules" of the wishes themselves, and an outcome is consistent when it
follows them. The proofs are about each line as he has read it, which may not be as you meant it, so
check his read-back.

For every ledger, it's **proved** that:
- The grants are always consistent, even while you haggle, and he finds a paradox only when no set
  of grants would be.
- So a granted wish's condition is met, the wishes that it endorses are granted, and those that it
  cancels aren't, whether by number or as "all earlier wishes" and the like. A withdrawn wish is
  never granted. A wish for things is granted if its condition is met and no granted wish cancels
  it.
- No consistent outcome takes back fewer earlier grants than the one that he picks. One that you
  choose may take back more.
- The wishes that he finds could go either way are exactly the ones that could.
- The wishes that he blames for a paradox would still be a paradox if all the others were withdrawn.
  Withdrawing any one of them as well would end it.
- Call a wish a way out if withdrawing it alone would end the paradox. If the ways out are a paradox
  by themselves, as they usually are, he blames only ways out. Otherwise he may blame a wish that
  would only be trouble with the rest withdrawn.
- The world holds just the things that the granted wishes ask for.
- While a wish to banish things is granted, nothing in the world answers to any of their names.
- "If" and "unless" with the same condition are never both met. One of them is, once the wishes that
  the condition names have been made.

For every conversation, it's **proved** that:
- `withdraw` takes out just the wishes that you name, or changes nothing if one isn't in play. `yes`
  takes out just the wish on offer. Nothing else withdraws or rewrites a wish, except that `never
  mind` undoes a `restore` that made a paradox.
- `restore` brings back the withdrawn wish that you name, with its number, its words and its place,
  and no other wish is restored, withdrawn or rewritten. In a haggle, or for a wish that isn't
  withdrawn, it changes nothing.
- A withdrawn wish's last verdict is remembered, whatever you say meanwhile. When it's restored, at
  once or after a haggle, it has that verdict again, unless that would be inconsistent or would take
  back more grants.
- He keeps track of the wish that you last made or restored, leaving out what `never mind` undid.
  `withdraw this one` changes nothing while his offer is for any other. That he reads "this one" as
  that wish is only tested.
- In a haggle, `withdraw the first one` and the like never change anything.
- The ledger and its grants stay as they were throughout a haggle. `never mind` always ends the
  haggle and goes back to them. So it forgets any wishes that you made in the haggle, and brings
  back any older ones that you withdrew.
- `yes` ends the paradox exactly when the offer says that it will, and then costs just the grants
  that the offer lists. An offer that's only "a start" lists none, though its wish may be one.
- He has an offer for each wish that he blames. Those that end the paradox come first, then the
  cheapest, then the newest. Withdrawing a wish that he doesn't offer may cost you less.
- If any names in a new or restored banishment fit nothing that a wish in play asks for, he follows
  the read-back with a line about just those names. Its wording is only tested, and so is his
  leaving it out at other times.
- `outcomes` lists the consistent outcomes that meet your condition, each once. If there are more
  than eight, he lists eight and knows that there are more. The present outcome comes first if it
  qualifies, the rest are in order of how many grants they take back, and none that's left out takes
  back fewer.
- `choose B` gives you exactly the second outcome of his latest list, or changes nothing if there's
  none or the letters have lapsed. They do lapse when a wish or a grant changes.
- `choose a world where` gives you an outcome that meets your condition, and none that does takes
  back fewer grants. It changes no grant if there's no such outcome, or you already have one.
- `outcomes` and `choose` change no wish, and `outcomes` changes no grant. They change nothing at
  all in a haggle, or if their condition names a wish that you haven't made.
- A line that he can't read changes nothing and uses no number.

The proofs begin once a line has been read, and end before his answer is put into words. So it's
only **tested** that:
- He reads your English rightly. That covers which lines he turns away, which command a line is,
  what a wish asks for and on what condition, which wish or letter you mean, and which things answer
  to a name.
- He reads a wish back as it was meant, and tells you the verdicts, the world, the paradox, the
  offer and the outcomes that he has worked out, each under its own letter.
- Each reason is true and is enough for its verdict, and each step of a walk around a paradox
  follows, with a contradiction at the end of every road.
- He never blames wishes that stand together and have nothing to do with the rest.
- A tie goes to the new wish, and in a list to the outcome that grants the newest wish on which they
  differ.
- A restored wish that never had a verdict is judged as a new one.
- Letters don't lapse sooner than they should.
- He also offers a new or restored wish that set a paradox loose, and `no` goes through every offer.

Thousands of random conversations, of up to seven wishes, are compared with a model that tries every
set of grants. They take up each offer, and check each reason, each step of each walk, each list and
each choice. Names, rarer wordings and reading a wish back have tests of their own.

It isn't proved that he always answers, or how soon. Ledgers of a thousand wishes in chains, circles
and pairs take a few seconds at most for each answer, whether they're linked by number or by things.
A paradox can take longer if its wishes each depend on hundreds of others. And the problem is as
hard as satisfiability, so fifty wishes that are tied into a single knot, with several conditions
each, can make him think for minutes or more.

With 500 pairs of wishes that cancel each other, `outcomes` and `choose` take a few hundredths of a
second, or a few seconds if the condition has hundreds of parts. A condition can tie wishes into a
knot too, if it has many "or"s that share them.
