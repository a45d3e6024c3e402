#!/bin/sh
# Checks that the built program, $PROGRAM, starts and refuses a missing panel.
set -e
"$PROGRAM" --help | grep -q usage

code=0
"$PROGRAM" missing.json dive-7 --deadline 1s --max-spread 1 2> err || code=$?
[ "$code" = 2 ]
grep -q missing.json err
