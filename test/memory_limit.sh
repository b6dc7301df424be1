#!/bin/sh
# The built program, $PROGRAM, has to keep to its memory limit, and still print its best plan.
set -eu
[ -x /usr/bin/time ] || { echo "GNU time is needed to measure memory" > "$SKIP_FILE"; exit 0; }

# Runs the design $1 with a limit of $2 MB, and sets its exit code and its peak in kB.
run() {
  code=0
  /usr/bin/time -o usage -f %M "$PROGRAM" --memory-limit "$2" --time-limit 5m "$1" > out 2> err \
    || code=$?
  peak=$(($(tail -n 1 usage) * 1024 / 1000))
}

complain() {
  echo "$1: exit code $code, a peak of $peak kB: $(head -n 1 out) $(cat err)"
  exit 1
}

expect_stop() {
  run "$1" "$2"
  [ $code = 3 ] && [ $peak -le $(($2 * 1250)) ] || complain "$1"
  grep -q '^Best plan found: .* raise --memory-limit ' out && grep -q 'goal met' out || complain "$1"
}

# Prints a design in which one builder can raise $1 buildings in any order.
orders() {
  echo "worker builder start 1 limit 1"
  for k in $(seq 1 "$1"); do echo "building k$k limit 1 time $((10 + k)) uses builder"; done
  echo goal
  for k in $(seq 1 "$1"); do echo "1 k$k"; done
}

orders 25 > many_groups
expect_stop many_groups 200
grep -q '^Best plan found: 575 ticks' out
