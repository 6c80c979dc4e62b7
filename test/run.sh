#!/bin/sh
# Runs the built program, $PROGRAM, in an empty folder.
set -eu

printf 'Ann\n  Bo\n  Cy\n' > family
"$PROGRAM" family -w 1800 -o out
grep -q '>Ann<' out/parts.svg
"$PROGRAM" --help | grep -q usage

# The outline is never saved over, however it's reached.
expect_refused() {
  status=0
  "$PROGRAM" "$@" -w 1800 -o out 2> error || status=$?
  test "$status" = 2
  grep -q "$message" error
  cmp family "out/$name"
}

for name in parts.svg assembly.svg; do
  cp family "out/$name"
  ln -sf "out/$name" link
  message='saved over the outline'
  expect_refused "./out/../out/$name"
  expect_refused link
  expect_refused - < "out/$name"

  message='may be the outline'
  cat "out/$name" | expect_refused -
  head -n 2 "out/$name" | expect_refused /dev/stdin
  { read -r _heading; expect_refused -; } < "out/$name"
done

# Nor is a file that's no longer the outline, until it's emptied.
message="doesn't have the title"
expect_refused - < family
: > out/parts.svg
: > out/assembly.svg
"$PROGRAM" - -w 1800 -o out < family
grep -q '>Ann<' out/parts.svg

# A draft's name is no excuse to remove the outline, unless a pipe has hidden where it came from.
name=.mobile-draft-1
message='is the outline'
cp family "out/$name"
ln -sf "out/$name" link
expect_refused "out/$name"
expect_refused link
expect_refused - < "out/$name"
expect_refused /dev/stdin < "out/$name"
cat "out/$name" | "$PROGRAM" - -w 1800 -o out
test ! -e "out/$name"

# So it is with a link to an outline in the folder. Other such links go, but not their files.
cp family out/names
ln -s names "out/$name"
expect_refused "out/$name"
expect_refused - < "out/$name"
ln -s ../family out/.mobile-draft-2
ln -s .mobile-draft-3 out/.mobile-draft-3
"$PROGRAM" family -w 1800 -o out
cmp family out/names
rm out/names
test "$(ls -A out | wc -l)" -eq 2

# Sheets aren't all open at once, and a link out of the folder might hide another mobile's sheet.
seq 1000 1699 > many
(ulimit -n 64; "$PROGRAM" many -w 1800 -o out --bed 100x100)
test -f out/parts-201.svg
mv out/parts-201.svg elsewhere.svg
ln -s ../elsewhere.svg out/parts-201.svg
status=0
"$PROGRAM" family -w 1800 -o out 2> error || status=$?
test "$status" = 2
grep -q parts-201.svg error
test -f out/parts-200.svg
rm out/parts-201.svg
(ulimit -n 64; "$PROGRAM" family -w 1800 -o out)
test "$(ls -A out | wc -l)" -eq 2
