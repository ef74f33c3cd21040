# Reviews

## 2027-01-09, of commit 156763c

### What I tried
- 6,000 random conversations of 40 lines and up to nine wishes, through the built program, against
  a brute-force model that I wrote from README.md. They make and withdraw wishes, haggle, restore
  and choose. The grants, the fewest taken back, "either way", last verdicts, the wishes of each
  paradox and whether an offer ends it all agreed, and nothing panicked.
- About 190 wordings, odd and ordinary, and `restore` beside haggles, banishments and `never mind`.
- Chains, circles, rows and pairs of up to about 1,000 wishes, linked by number and by things, and
  120 random ledgers of 30 or 50 wishes, with each answer timed.
- Terminals from 1 to 40 columns wide, CRLF, a byte order mark, a NUL, a 30 MB line, no final
  newline, and his own output as input. All were fine.

### Bugs, worst first
**1. A paradox among 1,000 wishes for things takes up to a minute and a half.**

    awk 'BEGIN { for (i = 1; i <= 1001; i++)
      printf "I wish for a cat%d unless there is a cat%d\n", i, i % 1001 + 1 }' | tmp/main

- Right: README.md says that a thousand wishes in chains, circles and pairs "take under a second
  for each answer". This is one plain circle, with one condition for each wish. Written with "unless
  wish 2 is granted" and so on, the same circle takes 0.7 s.
- Seen: the right paradox, but after 91 s. `yes` and then `restore 1001` took 102 s more. A circle
  of 501 takes 13 s, and one of 301 about 5 s.
- Pairs are slow too. After 500 of `I wish for a cat1 unless there is a dog1` and `I wish for a dog1
  unless there is a cat1`, `refuse this wish if any earlier wish is granted` took 14 s in one run
  and 26 s in another. After 500 pairs that cancel each other by number, it takes 0.15 s.

**2. A name that begins with digits is sometimes turned away.**
- Input: `I wish for 3 camels`, and then `Banish 3 camels` or `Cancel 3 camels`.
- Right: the camels go. NOTES.md says that "Banish" may name anything, and that "cancel" banishes
  what an active wish asks for. `Banish the 3 camels` works.
- Seen: "I don't follow, and I never guess at a wish."
- Input: `I wish for 100000000000000000 gold coins`.
- Right: it's granted, as it is with one zero fewer, or with commas. It names no wish.
- Seen: "No wish will ever have that number. The ledger starts at 1, and my arm gets tired."

**3. "Thanks" before a second condition becomes part of a name.**
- Input: `I wish for a palace`, and then `I wish for a cat if there is a palace thanks unless there
  is a dog`.
- Right: the cat is granted. NOTES.md says that "thanks" is ignored just before a condition.
- Seen: "Wish 2 is refused for now, because you have no palace thanks." With commas around "thanks"
  or "please", the line is turned away.

### For the owner to decide
Each of these follows a rule or a gap that README.md or NOTES.md gives, but could hurt a user.
- **Just after `restore 1`, `withdraw this wish` strikes out another wish.** With a palace and a
  camel, `withdraw 1`, `restore 1` and `withdraw this wish` lose the camel, though he has just read
  back the palace. That's the second open question in NOTES.md, and it sits badly with rule 10, that
  he never withdraws a wish when my words could as well mean another.
- **He can blame a quiet wish, and miss a free way out.** Say `I wish for tea`, `I wish for a cat if
  there is no cat or there is tea`, `I wish for a fig`, `Refuse this wish if there is a cat and no
  fig` and `withdraw 3`. He blames wish 2 alone, offers it at the cost of the cat, and after `no`
  says "I have no other offer". `withdraw 4` ends the paradox and keeps the cat.
- **A name in a condition gets no notice when it fits nothing,** as one in a banishment does. With a
  palace standing, `I wish for a dog unless there is a palace already` is granted, since he looks
  for a "palace already". "Yet", "here" and "left" join the name too. `I wish for a cat unless I
  have one` looks for a "one", and "if there are no more than 3 camels" for a "than 3 camels".
- **Some sentences are taken in a sense that few would mean.** Only the read-back shows it.
  - `I wish for a cat if there is a palace, and a dog if there is a camel` asks for no dog. It makes
    having one a condition of the cat.
  - `I wish for a cat if there is a palace or a camel, and if there is a moat` grants the cat with a
    palace and no moat.
  - `I wish for a dog unless there is a palace, or if there is a cat` has a cat forbid the dog.
  - `I wish for a palace and for a camel` is one thing, and `banish the camel` finds no camel.
  - `I wish for a vote of thanks` grants "a vote of".
- **`I wish to restore 2` uses a number, and grants "a license to restore 2",** though `I wish to
  withdraw 2` withdraws it.
- **`never mind` forgets every wish that was made in a haggle,** even a camel that had nothing to do
  with the paradox. He says so only afterwards, and they can't be restored.
