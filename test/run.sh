#!/bin/sh
# Checks that the built program, $PROGRAM, makes the same recipe each time, and explains itself. It
# runs in an empty folder.
set -eu

printf 'time,up\n0,1\n60,1\n' > in.csv
"$PROGRAM" pack - -o demo.recipe < in.csv
"$PROGRAM" pack in.csv -o again.recipe
cmp demo.recipe again.recipe
"$PROGRAM" --help | grep -q usage
