# What the scripts here and in slow/ share. It has no #! line, so it isn't run as a test.

# Prints a design in which one builder has to raise k1, k2 and so on, in any order. The arguments
# are their times. The goal comes last, so that the caller can add to it.
one_builder() {
  echo "worker builder start 1 limit 1"
  printf '%s\n' "$@" | awk '{ print "building k" NR, "limit 1 time", $1, "uses builder" }'
  echo goal
  seq -f '1 k%g' $#
}

# Prints the design $1 with its declarations in another order, as `sort` gives with the options $2.
reorder() {
  sed 's/#.*//' "$1" | awk '/^[a-z]/ { print "" } { printf " %s", $0 } END { print "" }' | sort $2
}
