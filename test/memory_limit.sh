#!/bin/sh
# The built program, $PROGRAM, has to keep to its memory limit, and still print its best plan.
set -eu
. "$(dirname "$0")/helpers.sh"
[ -x /usr/bin/time ] || { echo "GNU time is needed to measure memory" > "$SKIP_FILE"; exit 0; }

# Runs the design $1 with a limit of $2 MB and any option in $3, and sets its exit code and its peak
# in kB.
run() {
  code=0
  /usr/bin/time -o usage -f %M "$PROGRAM" --memory-limit "$2" --time-limit 5m ${3-} "$1" \
    > out 2> err || code=$?
  peak=$(($(tail -n 1 usage) * 1024 / 1000))
}

complain() {
  echo "$1: exit code $code, a peak of $peak kB: $(head -n 1 out) $(cat err)"
  exit 1
}

expect_stop() {
  run "$1" "$2"
  [ $code = 3 ] && [ $peak -le $(($2 * 1250)) ] || complain "$1"
  grep -q '^Best plan found: .* raise --memory-limit ' out && grep -q 'goal met' out || complain "$1"
}

one_builder $(seq 11 35) > many_groups
expect_stop many_groups 200
grep -q '^Best plan found: 575 ticks' out

# This order's own time is soon settled, but not the fastest.
seq -f 'k%g' 20 > order
run many_groups 100 '--order order'
[ $code = 3 ] && [ $peak -le 125000 ] || complain order
grep -q '^This order takes 575 ticks at best.* raise --memory-limit to compare' out || complain order

# Here the groups are few, and each has thousands of states.
cat > large_groups <<END
resource gold start 37 cap 2000
building mill start 1 limit 1 yields 2 gold
worker builder start 1 limit 4 time 30 cost 20 gold
building mine  limit 15 time 38 cost 81 gold yields 1 gold uses builder
building wall  limit 11 time 17 cost 9 gold uses builder
building stall limit 18 time 7  cost 64 gold yields 1 gold uses builder
goal 15 mine, 11 wall, 18 stall
END
expect_stop large_groups 100

# With no cap and amounts that outgrow a lane, each of those states keeps a surplus too.
sed -E 's/ cap 2000//; s/start 37/start 3700/; s/([0-9]+) gold/\100 gold/g' \
  large_groups > surpluses
expect_stop surpluses 100

# Here each state has hundreds of jobs running.
{
  for k in 1 2 3 4; do echo "building field$k limit 127 time 574 yields 1 food"; done
  echo "resource food cap 1"
  one_builder $(seq 11 35)
  for k in 1 2 3 4; do echo "127 field$k"; done
} > many_jobs
expect_stop many_jobs 100

# A design that's settled in some amount of memory is settled in the same way with twice that.
expect_no_change() {
  run "$1" 100000 "${2-}"
  [ $code = 0 ] || complain "$1"
  cat out err > unlimited
  run "$1" $((peak > 50000 ? peak / 500 + 1 : 100)) "${2-}"
  cat out err | cmp - unlimited || complain "$1"
}

one_builder $(seq 11 27) > fewer_groups
expect_no_change fewer_groups

# That holds over all of an order's searches.
echo 'building flag limit 1 time 1 uses builder' >> fewer_groups
echo flag > order
expect_no_change fewer_groups '--order order'

cat > uneven_groups <<END
resource wood start 70 cap 2000  resource stone start 166 cap 30000  resource gold start 135 cap 300
building mill start 1 limit 1 yields 3 wood, 5 stone, 4 gold
worker builder start 3 limit 3
building tower  limit 20 time 52 cost 20 wood, 36 stone, 76 gold uses builder
building quarry limit 7  time 28 cost 45 wood, 5 stone yields 1 stone uses builder
building wall   limit 8  time 28 uses builder
goal 20 tower, 7 quarry, 8 wall
END
expect_no_change uneven_groups
