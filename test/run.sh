#!/bin/sh
# Runs the built program, $PROGRAM, in an empty folder.
set -eu

printf 'Ann\n  Bo\n  Cy\n' > family
"$PROGRAM" family -w 1800 -o out
grep -q '>Ann<' out/parts.svg
"$PROGRAM" --help | grep -q usage

# usage: expect_refused MESSAGE FILE OUTLINE
# Expects a run on OUTLINE to exit with 2 and MESSAGE, and to leave the names that are in FILE.
expect_refused() {
  status=0
  "$PROGRAM" "$3" -w 1800 -o out 2> error || status=$?
  test "$status" = 2
  grep -q "$1" error
  cmp family "$2"
}

# The outline is never saved over, however it's reached.
for file in out/parts.svg out/assembly.svg; do
  cp family "$file"
  ln -sf "$file" link
  expect_refused 'saved over the outline' "$file" "./out/../$file"
  expect_refused 'saved over the outline' "$file" link
  expect_refused 'saved over the outline' "$file" - < "$file"

  cat "$file" | expect_refused 'may be the outline' "$file" -
  head -n 2 "$file" | expect_refused 'may be the outline' "$file" /dev/stdin
  { read -r _heading; expect_refused 'may be the outline' "$file" -; } < "$file"
done

# Nor is a file that's no longer the outline, until it's emptied.
expect_refused "doesn't have the title" out/assembly.svg - < family
: > out/parts.svg
: > out/assembly.svg
"$PROGRAM" - -w 1800 -o out < family
grep -q '>Ann<' out/parts.svg

# A draft's name is no excuse to remove the outline, unless a pipe has hidden where it came from.
draft=out/.mobile-draft-1
cp family "$draft"
ln -sf "$draft" link
expect_refused 'is the outline' "$draft" "$draft"
expect_refused 'is the outline' "$draft" link
expect_refused 'is the outline' "$draft" - < "$draft"
expect_refused 'is the outline' "$draft" /dev/stdin < "$draft"
cat "$draft" | "$PROGRAM" - -w 1800 -o out
test ! -e "$draft"

# So it is with a link to an outline in the folder. Other such links go, but not their files.
cp family out/names
ln -s names "$draft"
expect_refused 'is the outline' "$draft" "$draft"
expect_refused 'is the outline' "$draft" - < "$draft"
ln -s ../family out/.mobile-draft-2
ln -s .mobile-draft-3 out/.mobile-draft-3
"$PROGRAM" family -w 1800 -o out
cmp family out/names
rm out/names
test "$(ls -A out | wc -l)" -eq 2

# Sheets aren't all open at once, and a link out of the folder might hide another mobile's sheet.
seq 1000 1699 > many
(ulimit -n 64; "$PROGRAM" many -w 1800 -o out --bed 100x100)
test -f out/parts-201.svg
mv out/parts-201.svg elsewhere.svg
ln -s ../elsewhere.svg out/parts-201.svg
status=0
"$PROGRAM" family -w 1800 -o out 2> error || status=$?
test "$status" = 2
grep -q parts-201.svg error
test -f out/parts-200.svg
rm out/parts-201.svg
(ulimit -n 64; "$PROGRAM" family -w 1800 -o out)
test "$(ls -A out | wc -l)" -eq 2
