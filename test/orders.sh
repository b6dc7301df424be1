#!/bin/sh
# A player's whole order for each full opening has to settle within the default limits. Its losses
# have to add up, and to be the same with the design's lines in another order.
set -eu
. "$(dirname "$0")/helpers.sh"

# The design is $1, the order's best time is $2, and the fastest is $3. It reads the order.
expect_settled() {
  design=$(dirname "$0")/../designs/$1.txt
  cat > order
  "$PROGRAM" --order order "$design" > out
  headline="This order takes $2 ticks at best. The fastest plan takes $3 ticks."
  [ "$(head -n 1 out | tr -d ,)" = "$headline" ] || { echo "$1: $(head -n 1 out)"; exit 1; }
  lost=$(grep -Eo '[0-9]+ at step' out | awk '{ sum += $1 } END { print sum }')
  [ "$lost" = $(($2 - $3)) ] || { echo "$1: the losses add up to $lost"; exit 1; }

  grep '^Ticks lost' out > losses
  reorder "$design" '-r -k 2' > reordered
  "$PROGRAM" --order order reordered | grep '^Ticks lost' | cmp - losses
}

expect_settled army 349 226 <<END
  refinery, gatherer, depot, gatherer, depot, gatherer, depot, gatherer, barracks, gatherer,
  factory, soldier, 2 barracks, 2 gatherer, soldier, factory, soldier, tank, 6 soldier, tank,
  3 soldier, tank, 4 soldier
END

expect_settled castle 663 377 <<END
  builder, mill, house, 2 woodcutter, house, woodcutter, 2 house, woodcutter, house, woodcutter,
  farmer, woodcutter, quarry, 3 mason, mine, miner, barracks, archer, mason, miner, mason,
  2 archer, miner, 2 archer, mill, farmer, miner, storehouse, keep
END

expect_settled next_age 1155 646 <<END
  woodcutter, house, farmer, 2 woodcutter, farmer, woodcutter, house, farmer, woodcutter,
  3 farmer, 2 house, woodcutter, farmer, house, woodcutter, farmer, house, farmer, house,
  2 woodcutter, farmer, woodcutter, farmer, woodcutter, house, mill, farmer, mining_camp,
  3 miner, barracks, next_age, range, 2 archer, 2 range, 8 archer
END

# This took the longest of 1,600 that were drawn at random.
expect_settled fortress 933 410 <<END
  quarry, woodcutter, house, 2 woodcutter, 2 house, 2 woodcutter, house, 3 woodcutter,
  3 farmer, 2 mason, 2 barracks, house, mine, 4 miner, 2 archer, miner, 6 archer, mill,
  woodcutter, mill, storehouse, keep
END
