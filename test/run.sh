#!/bin/sh
# Runs the built program, $PROGRAM, on the example, and checks its exit codes.
set -eu
example=$(dirname "$0")/../example

"$PROGRAM" "$example/purchases.csv" "$example/returns.csv" > out
diff "$example/notes.txt" out

code=0
"$PROGRAM" "$example/returns.csv" "$example/returns.csv" > out 2> err || code=$?
test "$code" = 1
test ! -s out
grep -q 'no column named invoice' err

code=0
"$PROGRAM" "$example/purchases.csv" "$example/returns.csv" > /dev/full 2> err || code=$?
test "$code" = 3

# A warning that can't be written changes neither the notes nor the exit code.
sed 's/Owl Books/owl books/' "$example/returns.csv" > misspelled.csv
"$PROGRAM" "$example/purchases.csv" misspelled.csv > warned 2> err
test "$(cat err)" = 'bookcredit: warning: return R-8: no purchase has the shop owl books'
"$PROGRAM" "$example/purchases.csv" misspelled.csv > out 2> /dev/full
diff warned out
