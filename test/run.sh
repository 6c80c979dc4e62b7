#!/bin/sh
# Runs the built program, $PROGRAM, in an empty folder.
set -eu

printf 'Ann\n  Bo\n  Cy\n' > family
"$PROGRAM" family | grep -q '3 names'
"$PROGRAM" --help | grep -q usage
