#!/bin/sh
# Runs the built program, $PROGRAM, on an airline's worth of pairs, and on inputs of odd shapes.
set -eu

round_trip() {
  "$PROGRAM" pack "$1" -o "$1.ppk" 2> "$1.report"
  "$PROGRAM" unpack "$1.ppk" | cmp - "$1"
  size=$(wc -c < "$1.ppk" | tr -d ' ')
  tr -d , < "$1.report" | grep -q " $size  written\$"
}

sh "$(dirname "$0")/../demo/cabin.sh" 50000 > cabin
round_trip cabin

# Translation should save over a third here.
separate=$(tr -d , < cabin.report | awk '$1 == "separate" { print $4 }')
[ $((3 * size)) -lt $((2 * separate)) ]

sed -n '1p; 257p; 50000p' cabin > expected
"$PROGRAM" get cabin.ppk 1 257 50000 | cmp - expected

# The same input gives the same file, however the cores share the work.
"$PROGRAM" pack cabin -o again.ppk 2> again.report
cmp cabin.ppk again.ppk

# One pair of some 50,000 words a side, which would take hours if the work grew with its square.
head -n 6000 cabin > some
{ cut -f 1 some | tr '\n' ' '; printf '\t'; cut -f 2 some | tr '\n' ' '; } > long
round_trip long

# Bytes with no pattern, which have to be spelled.
{ printf '\t'; tr -d '\n' < cabin.ppk; } > noise
round_trip noise
