#!/bin/sh
# Runs the built program, $PROGRAM, on 480 tests over 2,000 builds, which is 40 copies of the sample.
set -eu
examples=$(dirname "$0")/../examples

awk -v tests=480 -v builds=2000 -f "$examples/sample.awk" > results.csv
"$PROGRAM" results.csv charts --machines "$examples/machines.csv" > summary

# Each copy has nine shifts, and two tests that flip. Noise may add a small shift to 1 test in 100.
# Of the 80 shifts that the new Mac causes, gc-churn-35's goes unlabeled: its first result on that
# machine is a wild one that lands on the old level, which clears the builds up to it.
awk '
  $1 ~ /^[-+][0-9.]+%$/ { if ($1 + 0 >= 4 || $1 + 0 <= -4) planted++; else small++ }
  /machine change: Mac mini replaced/ { machine++ }
  /^  linux/ { flipping++ }
  END {
    print planted " planted, " small + 0 " small, " machine " by the machine, " flipping " flipping"
    exit !(planted == 360 && small <= 4 && machine == 79 && flipping == 80)
  }
' summary

# With a known row for each of the 2,000 builds, every slowdown is known, so the run exits with 0.
awk 'BEGIN { print "build,note"; for (at = 0; at < 2000; at++) print 4000 + at ",bug " at }' > known.csv
"$PROGRAM" results.csv charts --machines "$examples/machines.csv" --known known.csv > daily
test "$(grep -c '^ *+.*, known: bug' daily)" = "$(grep -c '^ *+' summary)"

# Each copy's string-concat recovers, and no other planted slowdown does.
test "$(awk '$1 + 0 >= 4 && /recovered in/ { print substr($2, 1, 19) }' daily | uniq -c | tr -s ' ')" \
  = " 40 linux/string-concat"

# Since build 4200, each copy has two planted slowdowns. Every line is as it is in the whole report.
"$PROGRAM" results.csv charts --machines "$examples/machines.csv" --since 4200 > recent
test "$(awk '$1 ~ /%$/ && ($1 + 0 >= 4 || $1 + 0 <= -4)' recent | wc -l)" -eq 80
test -z "$(grep '^ ' recent | grep -vxFf summary)"
