#!/bin/sh
# Runs the built program, $PROGRAM, on updates to the cabin demo, and holds them to their sizes.
set -eu

cabin() { sh "$(dirname "$0")/../demo/cabin.sh" "$1"; }
size_of() { wc -c < "$1" | tr -d ' '; }
saffron() { awk -v at="$1" 'NR == at { $0 = "Saffron karak 250ml\tكرك بالزعفران ٢٥٠ مل" } 1'; }

# Takes a packed file, a new text, the update's kind and the most bytes that it may take.
check_update() {
  "$PROGRAM" diff "$1" "$2" -o update 2> report
  cat report
  [ "$(size_of update)" -le "$4" ]
  tr -d , < report | grep -qx "Update: $(size_of update) bytes as $3"

  # The limit is a second of the processor's time, which other scripts don't take from.
  (ulimit -t 1; "$PROGRAM" apply "$1" update -o updated)
  tr -d , < report | grep -qx "File after it: $(size_of updated) bytes"
  "$PROGRAM" unpack updated | cmp - "$2"
}

cabin 5000 > demo
"$PROGRAM" pack demo -o demo.ppk 2> report
check_update demo.ppk demo changes 64
cmp updated demo.ppk

sed 1001,2000d demo > deleted
check_update demo.ppk deleted changes 100

{ cat deleted; sed -n 1001,2000p demo; } > moved
check_update demo.ppk moved changes 100

saffron 2500 < demo > replaced
check_update demo.ppk replaced changes 150

cabin 5100 > longer
check_update demo.ppk longer changes 700
grep -qx '5,100 pairs: 5,034 kept, 66 new, 0 dropped' report

# With the columns swapped, the model on board is no use.
awk -F '\t' '{ print $2 "\t" $1 }' demo > swapped
"$PROGRAM" pack swapped -o swapped.ppk 2> report
check_update demo.ppk swapped 'a whole file' $(($(size_of swapped.ppk) + 64))
cmp updated swapped.ppk

# Twelve lines that each come about a hundred times, so only their order says where a run is from.
grep '^Please' demo > notices
"$PROGRAM" pack notices -o notices.ppk 2> report
sed 301,600d notices > fewer
check_update notices.ppk fewer changes 64

cabin 200000 > large
"$PROGRAM" pack large -o large.ppk 2> report
saffron 100000 < large > large.replaced
check_update large.ppk large.replaced changes 150
