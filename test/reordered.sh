#!/bin/sh
# The full openings are too large for the plain search. But the order of a design's lines can't
# change its fastest time, though it changes the lanes, the agendas and what each core is given.
set -eu
. "$(dirname "$0")/helpers.sh"

for name in army castle fortress next_age; do
  design=$(dirname "$0")/../designs/$name.txt
  "$PROGRAM" --time-limit 10m "$design" > out
  fastest=$(head -n 1 out)

  for order in '-k 2' '-r -k 2' '-r'; do
    reorder "$design" "$order" > reordered
    "$PROGRAM" --time-limit 10m reordered > out
    [ "$(head -n 1 out)" = "$fastest" ] || { echo "$name, sort $order: $(head -n 1 out)"; exit 1; }
  done
done
