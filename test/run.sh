#!/bin/sh
# Runs the built program, $PROGRAM, in an empty folder.
set -eu

printf 'Ann\n  Bo\n  Cy\n' > family
"$PROGRAM" family -w 1800 -o out
grep -q '>Ann<' out/parts.svg
"$PROGRAM" --help | grep -q usage
