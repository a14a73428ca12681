#!/bin/sh
# Plays the built program, $PROGRAM.
set -eu

echo look | "$PROGRAM" --seed 1 > out
grep -q 'spaniel, bark' out
