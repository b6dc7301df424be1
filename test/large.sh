#!/bin/sh
# Runs the built program, $PROGRAM, on a real search and on the largest designs that it accepts.
set -eu

"$PROGRAM" --time-limit 10m "$(dirname "$0")/../designs/castle.txt" > out 2> err
grep -q '^Fastest plan: 377 ticks' out
grep -Eq '^States examined: [0-9]+,[0-9]{3},' err

for opening in fortress:410 next_age:646 army:226; do
  "$PROGRAM" --time-limit 10m "$(dirname "$0")/../designs/${opening%:*}.txt" > out
  grep -q "^Fastest plan: ${opening#*:} ticks" out
done

# This one is wide enough to share each layer among the cores. Every run has to print the same.
sed 's/limit 10, time 20/limit 11, time 20/; s/^goal.*/goal 1 keep, 6 archer, 200 gold, 400 food/' \
  "$(dirname "$0")/../designs/fortress.txt" > wide
"$PROGRAM" --time-limit 10m wide > out 2> err
grep -q '^Fastest plan: 392 ticks' out
"$PROGRAM" --time-limit 10m wide 2> err_again | cmp - out
cmp err err_again

# Every lane is in use and gets full. Each kind waits for the one before, and the last finishes on
# the last tick.
{
  for r in 0 1 2 3 4 5 6; do echo "resource r$r cap 32767"; done
  echo "building k0 start 1 limit 1 yields 32767 r0 32767 r1 32767 r2 32767 r3 32767 r4 32767 r5"
  echo "  32767 r6"
  echo "building k1 start 126 limit 127 time 1057"
  for k in $(seq 2 31); do
    echo "building k$k start 126 limit 127 time 1057 cost 32767 r$((k % 7)) needs 127 k$((k - 1))"
  done
  echo "goal 127 k31, 32767 r6"
} > full
"$PROGRAM" full > out
grep -q '^Fastest plan: 32,767 ticks' out

# With no caps, each stock keeps all of that income, and the last has only paid for four kinds.
sed 's/ cap 32767//' full > uncapped
"$PROGRAM" uncapped > out
grep -q '^Fastest plan: 32,767 ticks' out
grep -q "goal met .* $((32767 * (32767 - 4)))\$" out
if grep -q storage out; then exit 1; fi

# The unit can't change the time, though in a smaller one these stocks outgrow their lanes.
for opening in next_age:646 army:226; do
  awk '/^resource/ { $4 *= 25 } /^(building|worker)/ {
    for (i = 3; i < NF; i++) if ($(i + 1) ~ /^(food|wood|gold|minerals|gas),?$/) $i *= 25
  } { print }' "$(dirname "$0")/../designs/${opening%:*}.txt" > scaled
  "$PROGRAM" --time-limit 10m scaled > out
  grep -q "^Fastest plan: ${opening#*:} ticks" out
done

# This needs some 4,000 purchases, which is far too many to settle. It has to stop and say so.
{
  for r in 0 1 2 3 4 5 6; do echo "resource r$r start 100 cap 20000"; done
  for k in $(seq 0 31); do
    echo "building k$k start 1 limit 127 time $((20 + k)) cost $((10 + k)) r$((k % 7))"
    echo "  yields 1 r$(((k + 3) % 7))"
  done
  echo goal
  for k in $(seq 0 31); do echo "127 k$k"; done
} > huge
code=0
"$PROGRAM" --time-limit 2s huge > out || code=$?
[ "$code" = 3 ]
grep -q "Some branches weren't tried" out

# This order lists every one of those purchases.
for _ in $(seq 126); do seq -f 'k%g' 0 31; done > order
code=0
"$PROGRAM" --time-limit 2s --order order huge > out || code=$?
[ "$code" = 3 ]
[ "$(grep -Ec '^ *[0-9]+  k[0-9]+ #' out)" = 4032 ]

# It also has to stop with no caps, and amounts that give every state a surplus to keep.
sed -E 's/ cap 20000//; s/cost ([0-9]+)/cost \100/; s/yields 1/yields 50/' huge > huge_uncapped
for option in '' '--order order'; do
  code=0
  "$PROGRAM" --time-limit 2s $option huge_uncapped > out || code=$?
  [ "$code" = 3 ]
  grep -q "Some branches weren't tried" out
done

# Here every kind is a workplace for others, so the agendas could be split for a long time.
{
  for r in 0 1 2 3 4 5 6; do echo "resource r$r start 100 cap 20000"; done
  echo "building k0 start 1 limit 127 time 9 cost 30 r0 yields 1 r0 1 r1 1 r2 1 r3 1 r4 1 r5 1 r6"
  for k in $(seq 1 31); do
    echo "building k$k limit 127 time $((20 + k)) cost $((10 + k)) r$((k % 7)) uses k$((k / 2))"
  done
  echo goal
  for k in $(seq 16 31); do echo "127 k$k"; done
} > nested
code=0
"$PROGRAM" --time-limit 2s nested > out 2> err || code=$?
[ "$code" = 3 ]
grep -Eq '^States examined: [1-9]' err
