#!/bin/sh
# Each of README.md's examples has to run as shown, and its designs and timelines have to be real.
set -eu
project=$(dirname "$0")/..
cp -R "$project/designs" .
mkdir tmp
ln -s "$PROGRAM" tmp/opening

grep '^    .*tmp/opening' "$project/README.md" | grep -v 'stet build' > examples
sh -e examples > printed
grep -q '^Fastest plan: 163 ticks' printed

cat designs/hamlet.txt printed > real
awk '/^```/ { is_shown = !is_shown; next } is_shown' "$project/README.md" > shown
if grep -vxFf real shown; then echo "README.md shows those lines, but no example has them"; exit 1; fi
