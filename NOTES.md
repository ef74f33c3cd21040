# Notes

## Rules that must always hold
1. The granted wishes satisfy every condition in the active ledger, even while we haggle.
2. The genie cries paradox only when no consistent set of grants exists.
3. A paradox lists only wishes that are needed to produce it.
4. Of the consistent outcomes, he picks one that takes back the fewest earlier grants. Only a choice
   of mine may take back more.
5. He says that a wish could go either way exactly when it could.
6. I have a palace exactly when a wish for one is granted.
7. No wish is withdrawn unless I agree, and I can always back out of a paradox.
8. While a wish to banish things is granted, none of those things is around me.
9. A line that he turns away changes nothing and uses no number.
10. He never withdraws a wish when my words could as well mean another. So just after he reads back
    a new or restored wish, "withdraw this wish" never strikes out any other.
11. Each name in a new or restored banishment either fits something that a wish in play asks for, or
    he tells me that it doesn't.
12. He lists only consistent outcomes that meet my condition, each once, and leaves none out unless
    he says that there are more.
13. A choice gives me exactly the outcome that he showed under that letter, or one that meets my
    condition at the cost of the fewest grants. It changes no wish.
14. A restored wish keeps its number and its words, and no other wish is restored, withdrawn or
    rewritten. In a haggle, or for a wish that isn't withdrawn, `restore` changes nothing.
15. The case of my letters never changes which things a name fits.

## Other rules
These are the ones that neither SPEC.md nor README.md gives.

### Verdicts
- Only taking a grant back "disturbs" it. Granting a wish that had been refused disturbs nothing.
- A wish for several things is granted or refused whole, so banishing one of them loses them all.
- A restored wish's last verdict is the one in the last consistent ledger that had it in play, even
  if I chose that outcome. A haggle gives no verdicts, so a restored wish that makes a paradox is on
  the table without one. In a tie, its last verdict comes before a new wish's grant, but if it never
  had one, it gives way to the newest wish if that was made since. Its own old grant isn't counted
  as one to keep: after "a cat unless there is a dog", "a dog unless there is a cat", `withdraw 1`
  and `restore 1`, I keep the dog.

### Which wish I mean
- "This wish" may also be "this", "this one", "this very wish" or "itself", so a bare "this" is
  never a thing. In `withdraw` and `why`, it's still my latest wish if that has since been
  withdrawn. While his offer is for any other wish, a `withdraw` that uses it gets "Which one?" and
  the offer again, but `why this wish` is answered, since an explanation changes nothing.
- "The previous wish" is the newest one, by number, that hasn't been withdrawn. In `withdraw` and
  `why`, "the next wish" is the one that I haven't made yet. In a haggle, a `withdraw` that names
  any wish by its place, as those do and "the first one" and "the last" do, gets "Which one?"
  whatever he has offered.
- Outside a haggle, a bare `why` explains "this wish" while it's in play, and otherwise the newest
  wish that is.
- `restore` reads a number as `withdraw` does, so "restore #2" works, and "restore 0" is told that
  no wish will have that number. "I wish to restore" means `restore` if just a wish's number
  follows. Otherwise, as with "the palace" or "3 paintings", it's a wish for a license.

### Wishes and names
- After "I wish" with no "for", a sentence is turned away unless he knows its verb. So is "I wish a
  palace", which has none.
- A wish to do or be something is granted as a license to. It keeps its words, as in "a license to
  be a king again".
- "Please", "thanks" and ", genie" are ignored at the end of a line, and between what I ask for and
  the condition that follows it. "Thanks" isn't ignored after a condition, unless the line ends
  there.
- "Too", "now" and the like may also follow a comma at the end of a list, or a verb that banishes,
  as in "I wish the palace didn't exist anymore". A name that has nothing else is turned away.
- A comma between digits divides nothing, so "1,000 camels" is one name, and "cancel 1,2" is turned
  away.
- In a name, Turkish's dotted and dotless i count as one letter, since "I" is the capital of both.
- He reads back "my" as "your", "me" as "you", "myself" as "yourself" and "your" as "my", in the
  case that I typed, even in an article. A "you" that's the last word of a name or a license reads
  back as "me". Other articles read back in lower case.

### Banishments
- "Would" or "to" before "vanish", "disappear", "go away" or "be gone" banishes, and so do "were
  gone" and "didn't exist". After "I want" or "I wish for", a final "gone" means "to be gone".
  "Never to vanish" and "a ring that would vanish" are turned away.
- Some words are doubtful: cancel, refuse, revoke, deny, undo and "do not grant" before words that
  name no wish, and the forms with "to". They banish only if an active wish asks for each thing,
  whether that wish is granted, refused or on the table. Otherwise the line is turned away. "Banish"
  needs no such wish, but like "cancel" it takes a number just after it for a wish's.
- After "I want" or "I wish for", a "gone" inside a name is turned away if wishes in play ask for
  each of the things before it, as in "the palace and camel gone forever".
- Any form of banishment may list several things. After "no", each that follows a comma or has an
  article needs its own "no", so "no silver and a camel" is turned away, but "no fish and chips"
  isn't. Each name may have its own verb, as in "I want the palace gone and the camel gone", and
  otherwise goes by the next one. An "and" after such a verb always divides the list.
- A banishment reads back as "no palace, no camel and no moat". As a reason, it names the first
  thing in its list that the canceled wish asks for.
- The line about names that fit nothing has them spelled, ordered and repeated as the read-back
  does. He says it once, whatever the verdict, and the wish still counts.

### Conditions
- "And" binds more tightly than "or".
- "There is" can be left out only right after another thing, as in "if there is a cat or a dog".
  "If there isn't a cat or a dog" is turned away. So is "and if" or "only when" inside an "unless".
- "When", "whenever", "while", "provided" and "as long as" mean "if", with or without "only" before
  them. After "not", "never", "except", "except for", "apart from" or "other than", they and "if"
  mean "unless". After "even", "just" or "especially" they're turned away, and so is "unless" after
  any of those words.
- The condition after "where" may have further clauses, such as "unless there is a cat", and may
  speak of "the previous wish", "every wish" or "this palace". If it names wishes that haven't been
  made, he tells me only of the one that it names first.

### Haggles
- "Withdraw it" means yes.
- An offer's price is every grant that I'd be without, compared with the last consistent ledger. So
  it includes any that I've already withdrawn during the haggle.
- `why 1` gives the reason as it stood when the ledger was last consistent, and says so.
- `never mind` frees the numbers of the wishes that it forgets. Of a restored wish he says "I rule a
  neat line through wish 2."
- To `outcomes` and `choose` he says that there's no consistent outcome, even if the condition names
  a wish that I haven't made, and repeats the offer.

### Outcomes
- He gives the hint about `choose` only if he has listed an outcome that isn't the present one.
- Letters lapse even if `never mind` undoes the change. "There is no consistent outcome where ..."
  isn't a list, so the letters of the list before it can still be chosen.
- Any one letter from A to Z is read as a letter, and "choose 2" is turned away.
- A choice is told as a withdrawal's changes are, but without "I have picked".

### Running
- Each answer takes a few seconds at most in a circle of 1,001 wishes, linked by number or by
  things, and so do `outcomes` and `choose` among 500 pairs of wishes that cancel each other.
- Lines are wrapped on a terminal, and never in a pipe or a file.
- The end of input ends the run with exit code 0, even in the middle of a haggle.
