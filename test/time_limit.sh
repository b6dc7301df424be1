#!/bin/sh
# The built program, $PROGRAM, has to answer soon after its time limit.
set -eu

# Whether the design is settled by then depends on the machine, so the exit code is 0 or 3.
expect_on_time() {
  code=0
  timeout 15 "$PROGRAM" --time-limit 5s "$1" > out || code=$?
  case $code in
    0) grep -q '^Fastest plan' out ;;
    3) grep -q "Some branches weren't tried" out ;;
    124) echo "$1: still running 10 s after its limit of 5 s"; exit 1 ;;
    *) echo "$1: exit code $code"; exit 1 ;;
  esac
}

# A plan of 2,400 sheds is soon found. Any of them might be one too many.
{
  echo "resource wood cap 100  building mill start 1 limit 1 yields 10000 wood"
  for k in $(seq 1 20); do echo "building shed$k limit 127 time $((600 + k)) stores 1 wood"; done
  echo "goal 2500 wood"
} > sheds
expect_on_time sheds
