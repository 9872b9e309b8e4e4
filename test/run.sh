#!/bin/sh
# Runs the built program, $PROGRAM, on the example, and checks its exit codes.
set -eu
example=$(dirname "$0")/../example

"$PROGRAM" "$example/purchases.csv" "$example/returns.csv" > out
diff "$example/notes.txt" out

code=0
"$PROGRAM" "$example/returns.csv" "$example/returns.csv" > out 2> err || code=$?
test "$code" = 1
test ! -s out
grep -q 'no column named invoice' err

code=0
"$PROGRAM" "$example/purchases.csv" "$example/returns.csv" > /dev/full 2> err || code=$?
test "$code" = 3
