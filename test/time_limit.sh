#!/bin/sh
# The built program, $PROGRAM, has to answer soon after its time limit.
set -eu
. "$(dirname "$0")/helpers.sh"
is_late=false

# The design is $1, and the limit is $2 seconds. Whether it's settled by then depends on the machine,
# so the exit code is 0 or 3. The other scripts share the cores, so this allows a second extra.
expect_on_time() {
  code=0
  timeout $(($2 + 1)).5 "$PROGRAM" --time-limit "$2s" "$1" > out || code=$?
  case $code in
    0) grep -q '^Fastest plan' out ;;
    3) grep -q "Some branches weren't tried" out ;;
    124) echo "$1: still running 1.5 s after its limit of $2 s"; is_late=true ;;
    *) echo "$1: exit code $code"; exit 1 ;;
  esac
}

# A plan of 2,400 sheds is soon found. Any of them might be one too many.
{
  echo "resource wood cap 100  building mill start 1 limit 1 yields 10000 wood"
  for k in $(seq 1 20); do echo "building shed$k limit 127 time $((600 + k)) stores 1 wood"; done
  echo "goal 2500 wood"
} > sheds

# Prints a design whose plans have thousands of steps, and more to choose from than they need. Its
# buildings have the properties $1, where N stands for one of five resources that trickle in, and $2
# is the goal. Their number and times are drawn from the seed $3.
long_design() {
  awk -v properties="$1" -v goal="$2" -v seed="$3" '
    function below(n) { seed = seed * 16807 % 2147483647; return seed % n }
    BEGIN {
      print "resource wood cap 1  resource gold cap 32767"
      for (r = 0; r < 5; r++) print "resource r" r " cap 1"
      print "building mill start 1 limit 1 houses 1 yields 10000 wood 1 r0 1 r1 1 r2 1 r3 1 r4"
      for (k = 20 + below(4); k > 0; k--) {
        own = properties
        sub("N", "r" k % 5, own)
        print "building k" k " limit 127 time " 2000 + below(30) " " own
      }
      for (w = 0; w < 8; w++) print "worker w" w " limit 127 time 500"
      print "goal " goal
    }'
}

workers=$(for w in 0 1 2 3 4 5 6 7; do printf '127 w%s ' $w; done)
long_design 'stores 1 wood cost 1 N' '2400 wood' 2 > storage
long_design 'yields 1 gold' '32767 gold' 3 > income
long_design 'houses 1' "$workers" 4 > housing

# This plan is short, but the layers are very wide.
one_builder $(seq 11 35) > wide

# Here one group can have 100,000 states, hardly any of which beats another.
cat > manors <<END
resource food start 30 cap 200
resource wood start 30
resource stone start 30
building hall start 1 limit 4 time 20 cost 20 food, 20 wood, 20 stone yields 3 food, 1 wood, 2 stone
building camp limit 20 time 430 cost 50 food, 75 stone yields 1 wood
building manor limit 25 time 185 cost 75 food, 200 wood, 65 stone yields 3 food, 1 wood
goal 25 manor
END

for design in sheds storage income housing wide; do expect_on_time $design 5; done
for seconds in 6 7 8; do expect_on_time manors $seconds; done
[ $is_late = false ]
[ "$(grep -Eo -m 1 '[0-9,]+ ticks' out | tr -dc 0-9)" -le 803 ]
