#!/bin/sh
# The built program, $PROGRAM, has to answer soon after its time limit.
set -eu
is_late=false

# Whether the design is settled by then depends on the machine, so the exit code is 0 or 3.
expect_on_time() {
  code=0
  timeout 9.9 "$PROGRAM" --time-limit 5s "$1" > out || code=$?
  case $code in
    0) grep -q '^Fastest plan' out ;;
    3) grep -q "Some branches weren't tried" out ;;
    124) echo "$1: still running at nearly twice its limit of 5 s"; is_late=true ;;
    *) echo "$1: exit code $code"; exit 1 ;;
  esac
}

# A plan of 2,400 sheds is soon found. Any of them might be one too many.
{
  echo "resource wood cap 100  building mill start 1 limit 1 yields 10000 wood"
  for k in $(seq 1 20); do echo "building shed$k limit 127 time $((600 + k)) stores 1 wood"; done
  echo "goal 2500 wood"
} > sheds

# Prints a design whose plans have thousands of steps, and more to choose from than they need. Its
# buildings have the properties $1, where N stands for one of five resources that trickle in, and $2
# is the goal. Their number and times are drawn from the seed $3.
long_design() {
  awk -v properties="$1" -v goal="$2" -v seed="$3" '
    function below(n) { seed = seed * 16807 % 2147483647; return seed % n }
    BEGIN {
      print "resource wood cap 1  resource gold cap 32767"
      for (r = 0; r < 5; r++) print "resource r" r " cap 1"
      print "building mill start 1 limit 1 houses 1 yields 10000 wood 1 r0 1 r1 1 r2 1 r3 1 r4"
      for (k = 20 + below(4); k > 0; k--) {
        own = properties
        sub("N", "r" k % 5, own)
        print "building k" k " limit 127 time " 2000 + below(30) " " own
      }
      for (w = 0; w < 8; w++) print "worker w" w " limit 127 time 500"
      print "goal " goal
    }'
}

workers=$(for w in 0 1 2 3 4 5 6 7; do printf '127 w%s ' $w; done)
long_design 'stores 1 wood cost 1 N' '2400 wood' 2 > storage
long_design 'yields 1 gold' '32767 gold' 3 > income
long_design 'houses 1' "$workers" 4 > housing

# This plan is short, but the layers are very wide.
{
  echo "worker builder start 1 limit 1"
  for k in $(seq 1 25); do echo "building k$k limit 1 time $((10 + k)) uses builder"; done
  echo goal
  for k in $(seq 1 25); do echo "1 k$k"; done
} > orders

for design in sheds storage income housing orders; do expect_on_time $design; done
[ $is_late = false ]
