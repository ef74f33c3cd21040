#!/bin/sh
# Gives the built program long ledgers, and input that isn't text.
set -e

repeat() { yes "$2" | head -n "$1"; }
has() { grep -qF -- "$1" out || { echo "expected: $1"; tail -n 5 out | cut -c 1-200; exit 1; }; }

# A chain of cancellations, in which each new wish flips every verdict.
{ echo 'I wish for a palace'; repeat 1000 'cancel the previous wish'; } | "$PROGRAM" > out
[ "$(grep -c 'Around you: a palace\.' out)" = 501 ]
[ "$(grep -c 'Around you: nothing but sand\.' out)" = 500 ]

# An odd circle needs every one of its wishes, and no others.
{ echo 'I wish for tea'; repeat 1000 'cancel the next wish'; echo 'cancel 2'; echo yes; } |
  "$PROGRAM" > out
has 'wishes 2 to 1002 chase their own tails'
has 'The paradox is gone.'

# One liar among 2^200 outcomes.
{ repeat 400 "$(printf 'cancel the next wish\ncancel the previous wish')"; echo 'refuse this wish'; } |
  "$PROGRAM" > out
has 'wishes 1 to 400 could go either way'
has 'wish 401 chases its own tail'

# Every wish against every other.
repeat 100 'cancel all other wishes' | "$PROGRAM" > out
[ "$(grep -c 'Wish 1 stands alone' out)" = 100 ]

# A thing with a very long name.
{ echo "I wish for a $(repeat 100000 very | tr '\n' ' ') big cat"; echo 'banish the big cat'; } |
  "$PROGRAM" > out
has 'I take back wish 1'

# One wish for thousands of things, and one that cancels each by name.
list() { seq 5000 | sed "s/.*/$1 cat&/" | paste -sd , - | sed 's/,/, /g'; }
{ echo "I wish for $(list a)"; echo "cancel $(list the)"; } | "$PROGRAM" > out
has 'no cat4999 and no cat5000.'
has 'I take back wish 1, because wish 2 allows no cat1.'

# Thousands of names with only "and" between them, and then each with a verb of its own.
joined() { seq 5000 | sed "s/.*/$1&$2/" | paste -sd , - | sed 's/,/ and /g'; }
{
  echo "I wish for $(list a)"
  echo "banish $(joined dog)"
  echo "I want $(joined cat ' gone')"
} | "$PROGRAM" > out
has '"dog4999" or "dog5000", so there is none to banish yet.'
has 'I take back wish 1, because wish 3 allows no cat1.'

# Bytes that aren't UTF-8, and a terminal escape.
printf 'I wish for a \377\033[2J cat\n' | "$PROGRAM" > out
has 'Wish 1 is granted.'
if grep -q "$(printf '\033')" out; then echo 'an escape got through'; exit 1; fi

# 500 pairs have 2^500 outcomes. Conditions tie them together by "or", by "and" and in a chain.
each_pair() { seq 2 "$1" 998 | awk -v form="$2" -v joiner="$3" \
  '{ printf "%s" form, (NR > 1 ? joiner : ""), $1, $1 + 2 } END { print "" }'; }
{
  repeat 1000 "$(printf 'cancel the next wish\ncancel the previous wish')"
  echo outcomes
  echo 'outcomes where every wish is refused'
  echo "outcomes where $(each_pair 4 'wishes %d and %d are granted' ' or ')"
  echo "outcomes where $(each_pair 4 'wish %d or %d is granted' ' and ')"
  echo "outcomes where $(each_pair 2 'wish %d or %d is granted' ' and ')"
  echo outcomes
  echo 'choose H'
  echo 'choose a world where wish 2 is granted or wish 4 is granted'
} | timeout 60 "$PROGRAM" > out
[ "$(grep -c 'There are more than 8 consistent outcomes' out)" = 5 ]
has 'H: I would grant wish 988, and take back wish 987.'
has 'There is no consistent outcome where every wish is refused.'
has 'A: I would grant wishes 998 and 1000, and take back wishes 997 and 999.'
[ "$(grep -c 'A: I would grant wishes 4, 8, 12, ' out)" = 2 ]
has 'I now grant wish 988, because'
has 'I now grant wish 4, because'

# A row of wishes, each of which cancels both of its neighbors.
{ echo 'cancel 2'; repeat 499 'cancel the next wish and the previous wish'; echo outcomes; } |
  timeout 60 "$PROGRAM" > out
has 'B: I would grant wish 500, and take back wish 499.'

# Wishes are restored among 500 pairs, and one closes an odd circle of 1,001.
{
  repeat 1000 "$(printf 'cancel the next wish\ncancel the previous wish')"
  printf 'withdraw 1 and 2\nrestore 1\nrestore 2\nwithdraw 501\nrestore 501\n'
} | timeout 60 "$PROGRAM" > out
[ "$(grep -c 'Wish 1 is granted' out)" = 2 ]
[ "$(grep -c 'Wish 2 is refused for now' out)" = 2 ]
has 'Wish 501 is refused for now, because wish 502 cancels it.'

{ repeat 1000 'cancel the next wish'; printf 'withdraw 500\ncancel 1\nrestore 500\nnever mind\n'; } |
  timeout 60 "$PROGRAM" > out
has 'wishes 1 to 1001 chase their own tails'
[ "$(grep -c 'I rule a neat line through wish 500\.' out)" = 2 ]

# The same circle, linked by things.
{
  seq 1001 | awk '{ print "I wish for a cat" $1 " unless there is a cat" ($1 % 1001 + 1) }'
  printf 'yes\nrestore 1001\n'
} | timeout 30 "$PROGRAM" > out
[ "$(grep -c 'wishes 1 to 1001 chase their own tails' out)" = 2 ]
[ "$(grep -c 'Will you withdraw wish 1001? It would cost you nothing' out)" = 2 ]
has 'The paradox is gone.'
