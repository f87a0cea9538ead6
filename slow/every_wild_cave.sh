#!/bin/sh
# Runs the tests of wild caves' puzzles and drawing on all 2,997 of them, where the gate tries the
# first few of each depth. Then checks that a page's JavaScript makes the same caves as native code.
set -e
cd "$(dirname "$0")/.."
copy=$(mktemp -d)
trap 'rm -rf "$copy"' EXIT
git ls-files | tar -cf - -T - | tar -xf - -C "$copy"
sed 's/tries_every_wild_cave = false/tries_every_wild_cave = true/' site/src/caves/choices.tests \
  > "$copy/site/src/caves/choices.tests"
cd "$copy"
stet test --optimized site/src/wild/maker.tests site/src/shapes
stet test --js site/src/wild/maker.tests --only "always been"
