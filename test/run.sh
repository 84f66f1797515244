#!/bin/sh
# Plays the built program, $PROGRAM. It runs in an empty folder.
set -eu

expect_text() {
  tr '\n' ' ' < out | grep -qF -- "$1" || { echo "expected '$1' in:"; tail -n 40 out; exit 1; }
}

# A whole game. It also shows that this seed still gives the night that it always has.
"$PROGRAM" --seed 42 > out <<'GAME'
drag mussel
radio bea late
radio the fiddler
too late
drag herring
drag kettle
radio nuala late
drag seal
radio morag late
name yusuf
GAME
expect_text 'The first message through is for Yusuf'
expect_text '21:34  THAT WAS THE CABLE'
expect_text 'Never saw it done better'

# The same night, on hard.
"$PROGRAM" --seed 42 --hard > out <<'GAME'
drag mussel
radio bea late
because end, anchor
radio oskar end because bunting
drag herring
drag kettle
radio nuala late because your anchor, the kite string, the end
drag seal
radio morag
late because end, Oskar's lights, the baker's anchor
name yusuf
GAME
expect_text '4 of 4 cleared, 4 hauls, 0 hasty calls, 0 hints'
expect_text 'That was --seed 42 --hard.'

# The two games that README.md shows.
printf '%s\n' 'drag mussel' 'radio bea late' 'radio oskar late' 'drag herring' 'drag kettle' \
  'radio nuala late' 'drag seal' 'radio morag late' 'name yusuf' | "$PROGRAM" --seed 42 > out
expect_text '4 of 4 cleared, 4 hauls, 0 hasty calls, 0 hints'
printf '%s\n' 'drag herring' 'radio bea late' 'because end, kite string, anchor' |
  "$PROGRAM" --seed 42 --hard > out
expect_text 'your kite string lay over the severed end. You lost the anchor rope after the kite string.'

# A very long working is read to its last entry, and judged.
{ printf 'drag mussel\nradio bea late because '; yes 'end,' | head -n 300000 | tr -d '\n'; echo rope; } |
  "$PROGRAM" --seed 42 --hard > out
expect_text 'No single tangle or account has the severed end'

# So is a very long name of a thing to follow.
{ printf 'follow '; yes 'string' | head -n 300000 | tr '\n' ' '; echo lights; } |
  "$PROGRAM" --seed 42 > out
expect_text "You follow Oskar's string of lights:"

# A second person is heard at the end of a very long call.
{ printf 'radio bea '; yes 'fog´s end' | head -n 300000 | tr '\n' ' '; echo 'Oskar´s'; } |
  "$PROGRAM" --seed 42 --hard > out
expect_text 'Who? Put one name'

# The search for a fair night ends, for many seeds and for the largest.
for seed in $(seq 0 500) -9223372036854775808 9223372036854775807; do
  "$PROGRAM" --seed "$seed" < /dev/null > out
  expect_text "(seed $seed)"
done

# Neither a very long line nor a great many lines costs a haul.
{ yes fog | head -c 5000000 | tr '\n' ' '; echo; yes 'drag nowhere' | head -n 20000; echo chart; } |
  "$PROGRAM" --seed 42 | tail -n 10 > out
expect_text "There's time for 5 more hauls"
