#!/bin/sh
# Where $PROGRAM can't settle a design, its best plan has to be as good as an order written by hand.
set -eu
is_poor=false

# The design is $1, the order is $2, and that takes $3 ticks.
expect_no_slower() {
  echo "$2" > order
  "$PROGRAM" --time-limit 0s --order order "$1" > out 2> err || [ $? = 3 ]
  [ "$(ticks)" = "$3" ]
  "$PROGRAM" --time-limit 0s "$1" > out 2> err || [ $? = 3 ]
  grep -q '^No plan was found' out

  "$PROGRAM" --time-limit 10s "$1" > out 2> err || [ $? = 3 ]
  [ "$(ticks)" -le "$3" ] || { echo "$1 takes $3 by hand: $(head -n 1 out)"; is_poor=true; }
}

ticks() { awk '/goal met/ { print $1 }' out; }

sed '/^building mill/s/time 35/time 600/' "$(dirname "$0")/../designs/next_age.txt" > slow_mill
expect_no_slower slow_mill 'house, 2 woodcutter, mining_camp, miner, mill, barracks, house,
  next_age, house, 2 range, 2 archer, range, 8 archer' 1074

buildings=$(seq -f '127 b%g' 16)
{
  echo "resource wood start 100 cap 20000"
  echo "building hall start 1 limit 127 time 9 cost 20 wood yields 1 wood"
  for k in $(seq 16); do
    echo "building b$k limit 127 time $((10 + k)) cost $((10 + k)) wood uses hall"
  done
  echo "goal $buildings"
} > halls
expect_no_slower halls "126 hall $buildings" 417

[ $is_poor = false ]
