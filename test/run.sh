#!/bin/sh
# Tries the built program, $PROGRAM, with real files and pipes. It runs in an empty folder.
set -eu

printf 'time,up\n0,1\n60,1\n' > in.csv
"$PROGRAM" pack - -o demo.recipe < in.csv
"$PROGRAM" restore demo.recipe | diff in.csv -
"$PROGRAM" pack in.csv -o again.recipe
cmp demo.recipe again.recipe
"$PROGRAM" --help | grep -q usage

# The metrics aren't overwritten when they come from standard input either.
cp in.csv only.csv
status=0
"$PROGRAM" pack - -o only.csv < only.csv || status=$?
cmp in.csv only.csv
test "$status" = 2

# A comparison that can't be written isn't a success.
status=0
"$PROGRAM" restore demo.recipe --compare in.csv > /dev/null 2> /dev/full || status=$?
test "$status" = 3
