#!/bin/sh
# Runs the built program, $PROGRAM, on numbers as menus and price lists write them. Each has to be
# paid for only once, whichever language is first.
set -eu

# Prints 2,000 lines of one form. {N} is a number of six digits, {A} and {B} are its halves, and a
# star means Arabic-Indic digits.
lines_like() {
  awk -v form="$1" '
  function fill(name, digits,   at, arabic) {
    for (at = 1; at <= length(digits); at++) arabic = arabic digit[substr(digits, at, 1) + 1]
    gsub("[{]" name "[}]", digits, line)
    gsub("[{]" name "[*][}]", arabic, line)
  }

  BEGIN {
    split("٠ ١ ٢ ٣ ٤ ٥ ٦ ٧ ٨ ٩", digit, " ")
    for (i = 1; i <= 2000; i++) {
      number = sprintf("%d", 100000 + 7919 * i * i % 899981)
      line = form
      fill("N", number); fill("A", substr(number, 1, 3)); fill("B", substr(number, 4))
      print line
    }
  }'
}

failed=0

# Takes a size to beat, and the two forms. The better order has to save 35%, and the other 15%.
check() {
  lines_like "$2\t$3" > pairs
  "$PROGRAM" pack pairs -o packed 2> report
  "$PROGRAM" unpack packed | cmp - pairs
  tr -d , < report | sed 's/  written$//' | awk -v limit="$1" '
    NR == 3 { separate = $NF }
    NR == 4 { best = other = $NF }
    NR == 5 { if ($NF < best) best = $NF; else other = $NF }
    END { exit !(NR == 6 && best < limit && best <= 0.65 * separate && other <= 0.85 * separate) }
  ' || { echo "too large: $2"; cat report; failed=1; }
}

check 42063 'Juice {N}ml'        'عصير {N} مل'
check 40065 'Perfume QAR{N}'     'عطر {N*} ريال'
check 30669 'Bag {A}x{B}cm'      'حقيبة {A*} × {B*} سم'
check 29145 'Earn {A},{B} miles' 'اكسب {N} ميل'
check 26943 'Earn {N} miles'     'اكسب {A*}٬{B*} ميل'

exit $failed
