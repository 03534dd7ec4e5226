#!/bin/sh
# Runs the built program, $PROGRAM, on the sample, and checks that it finds just the planted shifts.
set -eu
examples=$(dirname "$0")/../examples

awk -f "$examples/sample.awk" > results.csv
"$PROGRAM" results.csv charts --machines "$examples/machines.csv" > summary
diff "$examples/summary.txt" summary

status=0
"$PROGRAM" results.csv daily --machines "$examples/machines.csv" --known "$examples/known.csv" \
  > summary || status=$?
diff "$examples/daily.txt" summary
test "$status" = 4

"$PROGRAM" results.csv recent --machines "$examples/machines.csv" --since 4200 > summary
diff "$examples/recent.txt" summary

for page in overview-001 tests-001 tests-002; do
  for folder in charts daily recent; do
    python3 -c 'import sys, xml.dom.minidom as dom; dom.parse(sys.argv[1])' "$folder/$page.svg"
  done
done
