# Notes

## Open questions about the spec
- **In a haggle, should `why this wish` get "Which one?" too?** He asks that only of `withdraw`,
  since an explanation changes nothing, and begins with the wish's number.

## Rules that must always hold
1. The granted wishes satisfy every condition in the active ledger, even while we haggle.
2. The genie cries paradox only when no consistent set of grants exists.
3. A paradox lists only wishes that are needed to produce it.
4. Of the consistent outcomes, he picks one that takes back the fewest earlier grants. Only a choice
   of mine may take back more.
5. He says that a wish could go either way exactly when it could.
6. I have a palace exactly when a wish for one is granted.
7. No wish is withdrawn unless I agree, and I can always back out of a paradox.
8. While a wish to banish things is granted, none of those things is around me.
9. A line that he turns away changes nothing and uses no number.
10. He never withdraws a wish when my words could as well mean another.
11. Each name in a new or restored banishment either fits something that a wish in play asks for, or
    he tells me that it doesn't.
12. He lists only consistent outcomes that meet my condition, each once, and leaves none out unless
    he says that there are more.
13. A choice gives me exactly the outcome that he showed under that letter, or one that meets my
    condition at the cost of the fewest grants. It changes no wish.
14. A restored wish keeps its number and its words, and no other wish is restored, withdrawn or
    rewritten.
15. In a haggle, or for a wish that isn't withdrawn, `restore` changes nothing.
16. Just after he reads back a new or restored wish, "withdraw this wish" never strikes out another.
17. The case of my letters never changes which things a name fits.

## Other rules
- A set of grants is consistent when it follows "His rules" in README.md. He can't refuse a wish at
  will.
- Several sets of wishes may be "needed" in README.md's sense. If the wishes whose withdrawal would
  each end the paradox are a paradox by themselves, he lists only those. He never lists a wish from
  a group that's consistent and has nothing to do with the rest.
- Only taking a grant back "disturbs" it. Granting a wish that had been refused disturbs nothing.
- The ledger isn't saved, and lasts for one run.
- Among outcomes that take back equally few grants, he prefers one that gives a restored wish its
  last verdict, and then one that grants the new wish. A restored wish that never had a verdict
  counts as new, but gives way to the newest wish if that was made since.
- A restored wish's own old grant isn't counted as one to keep, since I gave that up. After "a cat
  unless there is a dog", "a dog unless there is a cat", `withdraw 1` and `restore 1`, I keep the
  dog, and can `choose` the cat.
- A wish's last verdict is the one in the last consistent ledger that had it in play, even if I
  chose that outcome. A haggle gives no verdicts.
- `restore` reads a number as `withdraw` does, so "restore #2" works, and "restore 0" is told that
  no wish will have that number. "I wish to restore" means `restore` if just a wish's number
  follows. Otherwise, as with "the palace" or "3 paintings", it's a wish for a license.
- A restored wish that makes a paradox is on the table, with no verdict, as a new one would be.
- "The previous wish" is the newest one, by number, that hasn't been withdrawn. In `withdraw` and
  `why`, "the next wish" is the one that I haven't made yet.
- In `withdraw` and `why`, "this wish" is the one that was last made or restored, leaving out what
  `never mind` undid, even if it has since been withdrawn. Outside a haggle, a bare `why` explains
  that wish while it's in play, and otherwise the newest that is.
- While his offer is for any other wish, a `withdraw` that has "this", "this one", "this wish",
  "this very wish" or "itself" changes nothing. He asks for its number, and repeats the offer. One
  that he can't read, such as "withdraw this or 2", is turned away. "Withdraw it" means yes.
- In a haggle, a `withdraw` that names any wish by its place, as "the first one", "the last", "the
  next" and "the previous wish" do, gets that question whatever he has offered, and changes nothing.
- A bare "this" means "this wish", so it's never the name of a thing.
- After cancel, refuse, revoke, deny, undo or "do not grant", words that name no wish are a
  banishment only if an active wish asks for each thing, whether that wish is granted, refused or on
  the table. Otherwise the line is turned away. "Banish" may name anything.
- "And" binds more tightly than "or".
- "There is" can be left out only right after another thing, as in "if there is a cat or a dog".
  "If there isn't a cat or a dog" is turned away. So is "and if" or "only when" inside an "unless".
- "When", "whenever", "while", "provided" and "as long as" mean "if", with or without "only" before
  them. After "not", "never", "except", "except for", "apart from" or "other than", they and "if"
  mean "unless". After "even", "just" or "especially" they're turned away, and so is "unless" after
  any of those words.
- He reads back "my" as "your", "me" as "you", "myself" as "yourself" and "your" as "my", in the
  case that I typed, even in an article. A "you" that's the last word of a name or a license reads
  back as "me". Other articles read back in lower case.
- In a name, Turkish's dotted and dotless i count as one letter, since "I" is the capital of both.
- A comma between digits divides nothing, so "1,000 camels" is one name, and "cancel 1,2" is turned
  away.
- "A palace and nothing" and "nothing else" are each granted as one thing.
- A wish for several things is granted or refused whole, so banishing one of them loses them all.
- Any form of banishment may list several things. After "no", each that follows a comma or has an
  article needs its own "no", so "no silver and a camel" is turned away, but "no fish and chips"
  isn't. An "and" after a verb that banishes always divides the list.
- A banishment reads back as "no palace, no camel and no moat". As a reason, it names the first
  thing in its list that the canceled wish asks for.
- If any of a new banishment's names fit nothing that an active wish asks for, the line after its
  read-back gives just those, spelled, ordered and repeated as they are there. He says it once,
  whatever the verdict, and the wish still counts.
- "Would" or "to" before "vanish", "disappear", "go away" or "be gone" banishes, and so do "were
  gone" and "didn't exist". "Never to vanish" and "a ring that would vanish" are turned away.
- The forms with "to" banish only if an active wish asks for each thing, as after "cancel".
  Otherwise the line is turned away. In a list with several verbs, each name goes by the next one.
- After "I want" or "I wish for", a final "gone" means "to be gone". Each name in that list may have
  its own, as in "I want the palace gone and the camel gone".
- A name with a "gone" inside it, after "I want" or "I wish for", is also turned away if wishes in
  play ask for each of the things before that "gone", as in "the palace and camel gone forever".
- After "I wish" with no "for", a sentence is turned away unless he knows its verb. So is "I wish a
  palace", which has none.
- A wish to do or be something is granted as a license to. It keeps its words, as in "a license to
  be a king again".
- "Too", "now" and the like may also follow a comma at the end of a list, or a verb that banishes,
  as in "I wish the palace didn't exist anymore". A name that has nothing else is turned away.
- "Please", "thanks" and ", genie" are ignored at the end of a line, or just before a condition.
- His offers start with the one that ends the paradox at the cost of the fewest grants, and then the
  newest wish, by number. They may include a new or restored wish that set the paradox loose but
  isn't needed for it.
- An offer's price is every grant that I'd be without, compared with the last consistent ledger. So
  it includes any that I've already withdrawn during the haggle. An offer that's only "a start"
  names no price, since `never mind` can still undo it.
- While we haggle, `why 1` gives the reason as it stood when the ledger was last consistent, and
  says so.
- `never mind` undoes every wish, withdrawal and `restore` since the ledger was last consistent, and
  frees the new wishes' numbers. Of a restored wish he says "I rule a neat line through wish 2."
- `outcomes` lists the present outcome first, and then those that take back the fewest of its
  grants. In a tie, the one that grants the newest wish on which they differ comes first. He lists
  at most eight, and gives the hint about `choose` only if one of them isn't the present one.
- Letters lapse once a wish is made, withdrawn or restored, even if `never mind` undoes that, or
  once a choice changes the grants. "There is no consistent outcome where ..." isn't a list, so the
  letters of the list before it can still be chosen.
- Any one letter from A to Z is read as a letter, and "choose 2" is turned away.
- A choice is told as a withdrawal's changes are, but without "I have picked". The chosen grants are
  then the earlier ones, for my next wish, his offers and `never mind`.
- After "where" comes anything that may follow "if", including further clauses such as "unless there
  is a cat". "This wish", "the next wish" and earlier, later or other wishes are turned away, but
  "the previous wish", "every wish" and "this palace" aren't. If it names wishes that haven't been
  made, he tells me only of the one that it names first.
- In a haggle, `outcomes` and `choose` change nothing. He says that there's no consistent outcome,
  even if the condition names a wish that I haven't made, and repeats the offer.
- In a circle of 1,001 wishes, linked by number or by things, each answer takes a few seconds at
  most.
- With 500 pairs of wishes that cancel each other, `outcomes` and `choose` answer within a few
  seconds.
- Lines are wrapped on a terminal, and never in a pipe or a file. There's no prompt.
- The end of input ends the run with exit code 0, even in the middle of a haggle.
