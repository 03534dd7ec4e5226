#!/bin/sh
# Runs the built program, $PROGRAM, on the sample, and checks that it finds just the planted shifts.
set -eu
examples=$(dirname "$0")/../examples

awk -f "$examples/sample.awk" > results.csv
"$PROGRAM" results.csv charts --machines "$examples/machines.csv" > summary
diff "$examples/summary.txt" summary

for page in overview-001 tests-001 tests-002; do
  python3 -c 'import sys, xml.dom.minidom as dom; dom.parse(sys.argv[1])' "charts/$page.svg"
done
