#!/bin/sh
# Checks that each of README.md's examples prints what's shown below it, since callers copy them. It
# starts in the package's folder.
set -eu
. test/blocks.sh

work=tmp/readme
rm -rf $work
mkdir -p $work

for number in $examples; do
  block stet "$number" | sed 's|policy/verdicts|verdicts|' > $work/example.stet
  stet run $work/example.stet > $work/printed.txt
  block text "$number" | diff - $work/printed.txt
done
