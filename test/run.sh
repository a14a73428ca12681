#!/bin/sh
# Gives the built program, $PROGRAM, the largest and the oddest input.
set -eu

repeat() { yes "$1" | head -n "$2" | tr -d '\n'; }

# The costliest addresses that fit on an envelope. The first leaves room for him to try every answer.
{
  echo "to the person$(repeat ' nearest person' 95)"
  echo "to the person$(repeat ' nearest person' 99)"
  echo "to $(repeat '(' 99)the person$(repeat ')' 99)"
  echo "to the person$(repeat "'s neighbor" 99)"
} | "$PROGRAM" --seed 1 > out
test "$(grep -c 'I count' out)" = 4

# Full envelopes of "one" and of landmarks, one that the supplied "and"s overfill, and a huge day.
{
  echo "to the one$(repeat ' nearest a one' 65) nearest white one"
  echo "to person$(repeat ' before the pond' 50)"
  echo "to the person$(repeat ' before the pond' 50)"
  echo "send the letter to $(repeat 'pond who is by ' 250000)"
  echo "look -$(repeat '0' 1000000)1"
} | "$PROGRAM" --seed 1 > out
test "$(grep -c 'I count' out)" = 2
test "$(grep -c 'I stop reading at 200 words' out)" = 2
grep -q '^You can look back at any day' out

# A huge address, a huge message, and bytes that aren't text.
{
  echo "to $(repeat 'the ' 1000000)"
  echo "to the oldest person: $(repeat 'hello ' 1000000)"
  printf 'to the youngest person: \377\033[2J\000\r\nsleep\n'
} | "$PROGRAM" --seed 1 > out
grep -q 'I stop reading at 200 words' out
test "$(grep -c 'written on the evening of day 1' out)" = 2
if grep -q "$(printf '\033')" out; then exit 1; fi

# Ten years of letters.
{
  yes 'to the oldest person
sleep' | head -n 7300
  echo 'look 1'
} | "$PROGRAM" --seed 1 > out
grep -q '=== Day 3651 ===' out
grep -q 'as it was on day 1:' out

# The hard game: a huge address, a huge message, the dearest parcel and a huge name for one.
{
  printf 'to the house opposite the black terrier\nto the oldest person\nsleep\n'
  echo "send ladder to $(repeat 'freckled ' 1000000)"
  echo "advice $(repeat 'ladder' 1000000)"
  echo "send ladder to oldest person$(repeat ' nearest person' 99): $(repeat 'hello ' 1000000)"
  echo 'sleep'
} | "$PROGRAM" --seed 1 --hard > out
grep -q 'I stop reading at 200 words' out
grep -q '^You have no ladderladder' out
grep -q '^Postage: 200p. Purse: -188p.$' out

# Ten years of advice, which never runs out.
{
  printf 'to the house opposite the black terrier\nsleep\n'
  yes 'advice ladder
sleep' | head -n 7300
} | "$PROGRAM" --seed 1 --hard > out
test "$(grep -c '^Advice: 5p' out)" = 3650
grep -q 'Purse: 3662p.$' out
