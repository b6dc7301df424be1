#!/bin/sh
# Draws designs that $PROGRAM can seldom settle, from the seed $1, each with the order that a designer
# would try first. With no order, its best plan has to be at least as fast.
#
# It takes a few minutes, and needs the cores to itself.
set -eu
folder=$(mktemp -d)
trap 'rm -r "$folder"' EXIT
is_poor=false

# Prints a design of the shape $1, drawn from the seed $2, and writes its order.
draw() {
  awk -v shape="$1" -v seed="$2" -v order="$folder/order" '
    function between(low, high) {
      seed = seed * 16807 % 2147483647
      return low + seed % (high - low + 1)
    }

    BEGIN { between(0, 0) }

    shape == "long_job" {
      if ($2 == "mill") sub(/time 35/, "time " between(450, 900))
      if ($2 == "next_age") sub(/400 gold/, between(300, 500) " gold")
      print
    }

    function many_buildings() {
      halls = between(40, 127)
      pits = between(0, 1) * between(20, 127)
      print "resource wood start 100 cap", between(500, 20000), "resource stone"
      print "building hall start 1 limit", halls, "time", between(5, 20), "yields 1 wood"
      print "  cost", between(10, 40), "wood"
      print "building pit limit", pits, "time 12 cost 25 wood uses hall yields 1 stone"
      for (k = between(6, 30); k > 0; k--) {
        count = between(40, 127)
        print "building b" k, "limit", count, "time", between(5, 40), "uses hall"
        print "  cost", between(5, 40), (pits && k % 2 ? "stone" : "wood")
        goal = goal " " count " b" k
      }
      print "goal" goal
      print halls - 1, "hall", (pits ? pits " pit" : ""), goal > order
    }

    END {
      if (shape == "long_job") print "house, 2 woodcutter, mining_camp, miner, mill" > order
      else many_buildings()
    }' "$(dirname "$0")/../designs/next_age.txt"
}

ticks() { "$PROGRAM" "$@" "$folder/design" 2> /dev/null | awk '/goal met/ { print $1 }'; }

seed=${1-1}
for shape in long_job many_buildings; do
  for _ in 1 2 3 4 5 6 7 8; do
    seed=$((seed + 1))
    draw $shape $seed > "$folder/design"
    by_hand=$(ticks --time-limit 2s --order "$folder/order")
    found=$(ticks --time-limit 10s)
    if ! { [ -n "$found" ] && [ "$found" -le "$by_hand" ]; }; then
      echo "$shape, seed $seed: $by_hand ticks by hand, but it found ${found:-no plan}"
      is_poor=true
    fi
  done
done

[ $is_poor = false ]
