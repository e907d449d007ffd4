#!/bin/sh
# Runs the built program, $PROGRAM, on a year of updates to the cabin demo, from each week's file.
set -eu

cabin() { sh "$(dirname "$0")/../demo/cabin.sh" "$1"; }

# In every four weeks, a special comes and goes, one week changes nothing and one adds pairs.
text_of_week() {
  cabin $((500 + $1 / 4 * 10))
  if [ $(($1 % 4)) = 1 ]; then printf 'Saffron karak 250ml\tكرك بالزعفران ٢٥٠ مل\n'; fi
}

mkdir stick
text_of_week 0 | "$PROGRAM" pack - -o 0.ppk 2> report
for week in $(seq 52); do
  text_of_week "$week" | "$PROGRAM" diff $((week - 1)).ppk - -o "stick/$week" 2> report
  "$PROGRAM" apply $((week - 1)).ppk "stick/$week" -o "$week.ppk"
done

for week in $(seq 0 51); do
  (ulimit -t 1; "$PROGRAM" apply "$week.ppk" stick/* -o latest.ppk)
  cmp latest.ppk 52.ppk
done

"$PROGRAM" unpack latest.ppk -o latest.tsv
text_of_week 52 | cmp - latest.tsv

# Takes a packed file, and a word that the refusal has to have.
check_refusal() {
  code=0
  "$PROGRAM" apply "$1" stick/* -o refused.ppk 2> report || code=$?
  [ $code = 1 ]
  grep -q "$2" report
  [ ! -e refused.ppk ]
}

check_refusal 52.ppk already
rm stick/24
check_refusal 0.ppk different
check_refusal 52.ppk different
