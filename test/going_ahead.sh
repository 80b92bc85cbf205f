#!/bin/sh
# Checks that none of README.md's examples goes ahead before it knows all of its duties, by running
# tests/going_ahead.tests with that example's ending. It starts in the package's folder.
set -eu
. test/blocks.sh

# Every example's ending starts with this comment, and so does the one in tests/going_ahead.tests.
marker='Go ahead only on an accept with no needed fact'

work=tmp/going_ahead
rm -rf $work
mkdir -p $work

for number in $examples; do
  if ! block stet "$number" | grep -q "$marker"; then
    echo "README.md's example $number has no ending that starts with: // $marker" >&2
    exit 1
  fi

  sed "/$marker/,\$d" tests/going_ahead.tests > $work/example.tests
  block stet "$number" | sed -n "/$marker/,\$p" >> $work/example.tests
  stet test $work/example.tests
done
