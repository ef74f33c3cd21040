#!/bin/sh
# Gives the built program long ledgers, and input that isn't text.
set -e

repeat() { yes "$2" | head -n "$1"; }
has() { grep -qF -- "$1" out || { echo "expected: $1"; tail -n 5 out | cut -c 1-200; exit 1; }; }

# A chain of cancellations, in which each new wish flips every verdict.
{ echo 'I wish for a palace'; repeat 1000 'cancel the previous wish'; } | "$PROGRAM" > out
[ "$(grep -c 'Around you: a palace\.' out)" = 501 ]
[ "$(grep -c 'Around you: nothing but sand\.' out)" = 500 ]

# An odd circle needs every one of its wishes, and no others.
{ echo 'I wish for tea'; repeat 1000 'cancel the next wish'; echo 'cancel 2'; echo yes; } |
  "$PROGRAM" > out
has 'wishes 2 to 1002 chase their own tails'
has 'The paradox is gone.'

# One liar among 2^200 outcomes.
{ repeat 400 "$(printf 'cancel the next wish\ncancel the previous wish')"; echo 'refuse this wish'; } |
  "$PROGRAM" > out
has 'wishes 1 to 400 could go either way'
has 'wish 401 chases its own tail'

# Every wish against every other.
repeat 100 'cancel all other wishes' | "$PROGRAM" > out
[ "$(grep -c 'Wish 1 stands alone' out)" = 100 ]

# A thing with a very long name.
{ echo "I wish for a $(repeat 100000 very | tr '\n' ' ') big cat"; echo 'banish the big cat'; } |
  "$PROGRAM" > out
has 'I take back wish 1'

# One wish for thousands of things, and one that cancels each by name.
list() { seq 5000 | sed "s/.*/$1 cat&/" | paste -sd , - | sed 's/,/, /g'; }
{ echo "I wish for $(list a)"; echo "cancel $(list the)"; } | "$PROGRAM" > out
has 'no cat4999 and no cat5000.'
has 'I take back wish 1, because wish 2 allows no cat1.'

# Thousands of names with only "and" between them, and then each with a verb of its own.
joined() { seq 5000 | sed "s/.*/$1&$2/" | paste -sd , - | sed 's/,/ and /g'; }
{
  echo "I wish for $(list a)"
  echo "banish $(joined dog)"
  echo "I want $(joined cat ' gone')"
} | "$PROGRAM" > out
has '"dog4999" or "dog5000", so there is none to banish yet.'
has 'I take back wish 1, because wish 3 allows no cat1.'

# Bytes that aren't UTF-8, and a terminal escape.
printf 'I wish for a \377\033[2J cat\n' | "$PROGRAM" > out
has 'Wish 1 is granted.'
if grep -q "$(printf '\033')" out; then echo 'an escape got through'; exit 1; fi
