#!/bin/sh
# Plays the built program, $PROGRAM.
set -eu

"$PROGRAM" --seed 1 < /dev/null > out
grep -q 'spaniel, bark' out
