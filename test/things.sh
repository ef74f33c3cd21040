#!/bin/sh
# A long ledger that's linked by things has to be about as quick as one that's linked by number,
# whatever its shape, and whichever word tells the things apart.
set -e

# Prints wishes that are each granted unless the next is, and the last unless the first is. $1 is
# the wish, with a %d for each of the two, and $2 and $3 are the first and last numbers.
circle() {
  seq "$2" "$3" | awk -v form="$1" -v first="$2" -v last="$3" \
    '{ printf form "\n", $1, ($1 == last ? first : $1 + 1) }'
}

start=$(date +%s)
{ circle 'I wish for a cat%d unless wish %d is granted' 1 1001; printf 'yes\nrestore 1001\n'; } |
  "$PROGRAM" > out
limit=$((($(date +%s) - start + 1) * 10))

# Gives him standard input, and looks for $1 in his answers.
answers() {
  timeout "$limit" "$PROGRAM" > out || { echo "no answer in $limit s: $1"; exit 1; }
  grep -qF -- "$1" out || { echo "expected: $1"; exit 1; }
}

circle 'I wish for a golden cup of tea %d unless there are cups of tea %d' 1 1001 |
  answers 'wishes 1 to 1001 chase their own tails'

circle 'I wish for a t%d cat\nBanish the t%d cats if the previous wish is granted' 1 501 |
  answers 'wishes 1 to 1002 chase their own tails'

cats='I wish for a cat%d unless there is a cat%d'
{
  for first in $(seq 1 2 999); do circle "$cats" "$first" $((first + 1)); done
  echo 'Refuse this wish if any earlier wish is granted'
} | answers 'A paradox!'

# Two circles, which are both closed at the end.
{
  circle "$cats" 1 501 | sed '$d'
  circle "$cats" 502 1002
  echo 'I wish for a cat501 unless there is a cat1'
} | answers "It won't end the matter"
