#!/bin/sh
# The full openings are too large for the plain search. But the order of a design's lines can't
# change its fastest time, though it changes the lanes, the agendas and what each core is given.
set -eu

for name in army castle fortress next_age; do
  design=$(dirname "$0")/../designs/$name.txt
  "$PROGRAM" --time-limit 10m "$design" > out
  fastest=$(head -n 1 out)

  # One declaration on each line.
  sed 's/#.*//' "$design" | awk '/^[a-z]/ { print "" } { printf " %s", $0 } END { print "" }' > lines
  for order in '-k 2' '-r -k 2' '-r'; do
    sort $order lines > reordered
    "$PROGRAM" --time-limit 10m reordered > out
    [ "$(head -n 1 out)" = "$fastest" ] || { echo "$name, sort $order: $(head -n 1 out)"; exit 1; }
  done
done
