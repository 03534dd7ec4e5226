#!/bin/sh
# Runs the built program, $PROGRAM, in an empty folder.
set -eu

printf 'build,test,ms\n1,a,5\n2,a,6\n' > in.csv
"$PROGRAM" in.csv | grep -qx 'a: 2 builds'
"$PROGRAM" --help | grep -q usage
