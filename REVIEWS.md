# Reviews

## 2027-01-09, of commit 156763c

### What I tried
- 6,000 random conversations of 40 lines and up to nine wishes, through the built program, against
  a brute-force model that I wrote from README.md. They make and withdraw wishes, haggle, restore
  and choose. The grants, the fewest taken back, "either way", last verdicts, the wishes of each
  paradox and whether an offer ends it all agreed, and nothing panicked.
- About 190 wordings, odd and ordinary, and `restore` beside haggles, banishments and `never mind`.
- Chains, circles, rows and pairs of up to about 1,000 wishes, linked by number and by things, and
  120 random ledgers of 30 or 50 wishes, with each answer timed.
- Terminals from 1 to 40 columns wide, CRLF, a byte order mark, a NUL, a 30 MB line, no final
  newline, and his own output as input. All were fine.

### Bugs, worst first
**1. A paradox among 1,000 wishes for things takes up to a minute and a half.**

    awk 'BEGIN { for (i = 1; i <= 1001; i++)
      printf "I wish for a cat%d unless there is a cat%d\n", i, i % 1001 + 1 }' | tmp/main

- Right: README.md says that a thousand wishes in chains, circles and pairs "take under a second
  for each answer". This is one plain circle, with one condition for each wish. Written with "unless
  wish 2 is granted" and so on, the same circle takes 0.7 s.
- Seen: the right paradox, but after 91 s. `yes` and then `restore 1001` took 102 s more. A circle
  of 501 takes 13 s, and one of 301 about 5 s.
- Pairs are slow too. After 500 of `I wish for a cat1 unless there is a dog1` and `I wish for a dog1
  unless there is a cat1`, `refuse this wish if any earlier wish is granted` took 14 s in one run
  and 26 s in another. After 500 pairs that cancel each other by number, it takes 0.15 s.

**2. A name that begins with digits is sometimes turned away.**
- Input: `I wish for 3 camels`, and then `Banish 3 camels` or `Cancel 3 camels`.
- Right: the camels go. NOTES.md says that "Banish" may name anything, and that "cancel" banishes
  what an active wish asks for. `Banish the 3 camels` works.
- Seen: "I don't follow, and I never guess at a wish."
- Input: `I wish for 100000000000000000 gold coins`.
- Right: it's granted, as it is with one zero fewer, or with commas. It names no wish.
- Seen: "No wish will ever have that number. The ledger starts at 1, and my arm gets tired."

**3. "Thanks" before a second condition becomes part of a name.**
- Input: `I wish for a palace`, and then `I wish for a cat if there is a palace thanks unless there
  is a dog`.
- Right: the cat is granted. NOTES.md says that "thanks" is ignored just before a condition.
- Seen: "Wish 2 is refused for now, because you have no palace thanks." With commas around "thanks"
  or "please", the line is turned away.

### For the owner to decide
Each of these follows a rule or a gap that README.md or NOTES.md gives, but could hurt a user.
- **Just after `restore 1`, `withdraw this wish` strikes out another wish.** With a palace and a
  camel, `withdraw 1`, `restore 1` and `withdraw this wish` lose the camel, though he has just read
  back the palace. That's the second open question in NOTES.md, and it sits badly with rule 10, that
  he never withdraws a wish when my words could as well mean another.
- **He can blame a quiet wish, and miss a free way out.** Say `I wish for tea`, `I wish for a cat if
  there is no cat or there is tea`, `I wish for a fig`, `Refuse this wish if there is a cat and no
  fig` and `withdraw 3`. He blames wish 2 alone, offers it at the cost of the cat, and after `no`
  says "I have no other offer". `withdraw 4` ends the paradox and keeps the cat.
- **A name in a condition gets no notice when it fits nothing,** as one in a banishment does. With a
  palace standing, `I wish for a dog unless there is a palace already` is granted, since he looks
  for a "palace already". "Yet", "here" and "left" join the name too. `I wish for a cat unless I
  have one` looks for a "one", and "if there are no more than 3 camels" for a "than 3 camels".
- **Some sentences are taken in a sense that few would mean.** Only the read-back shows it.
  - `I wish for a cat if there is a palace, and a dog if there is a camel` asks for no dog. It makes
    having one a condition of the cat.
  - `I wish for a cat if there is a palace or a camel, and if there is a moat` grants the cat with a
    palace and no moat.
  - `I wish for a dog unless there is a palace, or if there is a cat` has a cat forbid the dog.
  - `I wish for a palace and for a camel` is one thing, and `banish the camel` finds no camel.
  - `I wish for a vote of thanks` grants "a vote of".
- **`I wish to restore 2` uses a number, and grants "a license to restore 2",** though `I wish to
  withdraw 2` withdraws it.
- **`never mind` forgets every wish that was made in a haggle,** even a camel that had nothing to do
  with the paradox. He says so only afterwards, and they can't be restored.

## 2027-01-09, of commit 2cc7665
The code is the same as in the review above, so its findings still stand, and aren't repeated.

### What I tried
- Everyday sentences that come close to a form that he knows: words after a verb that banishes,
  other ways to say "except", regrets, capitals, pronouns, punctuation and two sentences on a line.
  All four bugs came from these.
- 120,000 lines in 4,000 conversations, most of them with his own keywords dropped in at random.
  Nothing panicked. Nor did very large wish numbers, or names made of invisible characters.
- 1,500 ledgers of up to 77 wishes, in which a small group of wishes is repeated and tied together
  by a shared thing or by "any earlier wish". No answer took 4 s, or ran to 1,000 lines.
- `outcomes`, `choose`, `why`, `restore` and haggles in chains, circles, rows and pairs of 1,000
  wishes, linked by number. The slowest answer took 2 s, in a ring of wishes that each cancel both
  neighbors. Also 100 wishes that each speak of all earlier, later or other wishes. Those were
  quick, except when each is a paradox: the 77th `cancel everything` in one haggle took 2.6 s.
- A folder as input, a full disk as output and a stray argument. Each gets a message and an exit
  code that isn't 0. The 28 given cases print just what they should.

### Bugs, worst first
**4. Asking for a thing to vanish "forever" gives me another one.**
- Input: `I wish for a palace`, and then `I want the palace to vanish forever`.
- Right: the palace goes, or the line is turned away, as `I wish the palace would vanish forever`
  is. NOTES.md says that "to" before "vanish" banishes if an active wish asks for the thing, and
  that otherwise the line is turned away. Without "forever", the palace goes.
- Seen: it's granted as a thing. "Around you: a palace and the palace to vanish forever." That
  counts as a palace, so after `withdraw 1`, `I wish for a moat if there is a palace` is granted.
- `I wish for the palace to disappear right now`, `I want the palace to go away and a camel` and `I
  want the palace gone forever` are granted as things too.

**5. "Except for when" is read as "if", which is its opposite.**
- Input: `I wish for a cup of tea except for when there is a storm`, and then `I wish for a storm`.
- Right: I have the tea until the storm comes, as I do with "except when". Or the line is turned
  away, as `I wish for a fig except for when there is a storm` is.
- Seen: "you wish for a cup of tea except for, if you have a storm." It's refused while there's no
  storm, and then "I now grant wish 1, because you have a storm."
- So is `I wish to fly except for when there is a storm`. "Apart from when" and "other than when"
  are reversed even after a plain name, as in `I wish for a cat apart from when there is a storm`.

**6. After "I wish there were" or "I wish I had", "never" and a verb are granted as a thing.**
- Input: `I wish there were never any camels`, and then `I wish for a saddle if there is a camel`.
- Right: camels are banished, or the line is turned away, as `I wish there were never a palace` is.
  Either way there's no camel, and so no saddle.
- Seen: "I raise never any camels out of the sand." They count as camels, and the saddle is granted.
- Input: `I wish for a palace`, and then `I wish I had never wished for a palace`.
- Right: it's turned away. NOTES.md says so of a sentence whose verb he doesn't know, and README.md
  of a name that has talk of wishes.
- Seen: it uses a number. "Around you: a palace and never wished for a palace." `I wish I had
  listened to my mother` is granted as "listened to your mother".

**7. "My" and "me" in a name's trimmings make it fit the wrong things.**
- Input: `I wish for a Portrait of My Cat`, `I wish for a dog unless there is a portrait of my cat`
  and `Banish the portrait of my cat`.
- Right: the dog is refused, and then the portrait goes. README.md says that case doesn't matter.
- Seen: the dog is granted beside the portrait, with no notice. The banishment gets `No wish in play
  asks for "portrait of your cat"`, and the portrait stays. `Banish the portrait of your cat` takes
  it. A first line that's all in capitals does the same.
- Input: `I wish for a statue of me`, `I wish for a statue of you` and `Banish the statue of you`.
- Right: my statue stays, since its trimmings are different.
- Seen: "a statue of you (twice over)", and then he takes back both.

### For the owner to decide
Each of these follows a rule that README.md or NOTES.md gives, but could hurt a user.
- **`withdraw this wish and the previous one` strikes out only one wish.** Both phrases mean the
  newest. So `withdraw the previous wish` takes the newest too, though I may mean the one before
  "this wish". That sits badly with rule 10.
- **`I want a camel and the palace gone` banishes the camel too,** if I already have one, since
  each name goes by the next verb. It could as well ask for another camel.
- **A thing can answer to the wrong word,** where its trimmings begin with a word that he doesn't
  know. The read-back looks right, so nothing warns me.
  - `I wish for tea rather than coffee` meets "if there is coffee", and not "if there is tea".
  - "A palace next to the sea" and "a palace bigger than the moon" aren't palaces, and `banish the
    moon` takes the second.
- **A condition can be lost in a name's trimmings.** `I wish for a cup of tea (if I have a dog)` and
  `I wish for a pot of gold until I have a palace` are granted outright, each as one thing.
- **Only ".", "!" and "?" are trimmed from words, and they don't end a sentence.** After `I wish for
  a palace;` or `I wish for a palace. I want gold.`, he says that I have no palace. After `I wish
  for "a camel"`, with its quotation marks, I have no camel.
