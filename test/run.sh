#!/bin/sh
# Runs the built program, $PROGRAM, through real pipes, on bytes that aren't all text.
set -eu

printf 'Tea\tشَايٌ\r\n\377\000\t\330\n\t\nNo newline\tبلا سطر' > pairs
"$PROGRAM" pack - -o - < pairs | "$PROGRAM" unpack - | cmp - pairs
