#!/bin/sh
# A run of $PROGRAM may pass its time limit by a tenth, or by half a second if that's more. This
# draws designs that are slow in each known way, from the seed $1, and stops each at several points.
#
# It takes a few minutes, and needs the cores to itself.
set -eu
. "$(dirname "$0")/../test/helpers.sh"
folder=$(mktemp -d)
trap 'rm -r "$folder"' EXIT
is_late=false

# Prints a design of the shape $1, drawn from the seed $2. Some shapes also write an order.
draw() {
  drawn=$(awk -v shape="$1" -v seed="$2" -v order="$folder/order" '
    function between(low, high) {
      seed = seed * 16807 % 2147483647
      return low + seed % (high - low + 1)
    }

    function large_groups() {
      print "resource food start 30 cap 200  resource wood start 30  resource stone start 30"
      print "building hall start 1 limit 4 time 20 cost 20 food, 20 wood, 20 stone"
      print "  yields 3 food, 1 wood, 2 stone"
      print "building camp limit 20 time", between(380, 480), "yields 1 wood"
      print "  cost", between(40, 70), "food", between(50, 80), "stone"
      print "building manor limit 25 time", between(160, 210), "yields 3 food, 1 wood"
      print "  cost", between(55, 85), "food", between(180, 220), "wood", between(40, 70), "stone"
      print "goal 25 manor"
    }

    # These are just the times, for one_builder.
    function wide_layers() { for (k = between(24, 31); k > 0; k--) print between(10, 40) }

    # Thousands of jobs run at once, for most of the ticks that there are.
    function long_jobs(last_cost) {
      for (r = 0; r < 7; r++) { print "resource r" r, "start 100 cap 20000"; all = all " 1 r" r }
      print "building hall start 1 limit 1 houses 30000 yields" all
      for (k = between(27, 29); k > 0; k--) {
        print "worker w" k, "limit 127 time", between(27000, 28000), "cost 1 r" k % 7, "yields" all
        workers = workers " 127 w" k
      }
      print "worker last limit 1 time 5 uses hall needs 127 w1 cost", last_cost, "r0"
      print "goal" workers, (shape == "stuck_order" ? "1 flag" : "1 last")
      if (shape == "stuck_order") print "building flag limit 1 time 1"
      if (shape ~ /order/) print workers, "last" > order
    }

    BEGIN {
      between(0, 0)
      if (shape == "large_groups") large_groups()
      else if (shape == "wide_layers") wide_layers()
      else long_jobs(shape == "stuck_order" ? 30000 : 1)
    }')
  if [ "$1" = wide_layers ]; then one_builder $drawn; else echo "$drawn"; fi
}

seed=${1-1}
for shape in large_groups wide_layers long_jobs long_order stuck_order; do
  for limit in 0 200 500 1000 2000 3000 4000 5000 7000 12000; do
    seed=$((seed + 1))
    : > "$folder/order"
    draw $shape $seed > "$folder/design"
    set -- --time-limit ${limit}ms "$folder/design"
    [ ! -s "$folder/order" ] || set -- --order "$folder/order" "$@"

    code=0
    start=$(date +%s%3N)
    "$PROGRAM" "$@" > "$folder/out" 2>&1 || code=$?
    over=$(($(date +%s%3N) - start - limit))
    case $code in 0 | 1 | 3) ;; *) cat "$folder/out"; exit 1 ;; esac
    if [ $over -gt 500 ] && [ $over -gt $((limit / 10)) ]; then
      echo "$shape, seed $seed: $over ms past a limit of $limit ms"
      is_late=true
    fi
  done
done

[ $is_late = false ]
