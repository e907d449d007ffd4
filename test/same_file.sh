#!/bin/sh
# Runs the built program, $PROGRAM, with its output aimed at its own input.
set -eu

printf 'Tea\tشاي\n' > pairs
"$PROGRAM" pack pairs -o packed 2> report

cp packed file
"$PROGRAM" get file 1 >> file || true
cmp file packed

cp pairs file
"$PROGRAM" pack - -o file < file || true
cmp file pairs
