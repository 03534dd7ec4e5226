#!/bin/sh
# Runs the built program, $PROGRAM, in an empty folder.
set -eu

printf 'build,test,ms\n1,a,50\n2,a,50\n3,a,50\n6,a,75\n7,a,75\n8,a,75\n' > in.csv
"$PROGRAM" in.csv | grep -qF '+50.0%  a, builds 4-6'
"$PROGRAM" --help | grep -q usage
