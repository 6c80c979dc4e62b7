# Notes

## Open questions about the spec
None.

## Rules that must always hold
1. Every arm hangs level: its pivot is over the centre of weight of the arm and all that's below it.
2. However the branches turn, no part touches another part, or another part's string.
3. Every name gets exactly one tag, and it hangs below its parent's tag.
4. Each string number is on exactly two holes, on two different parts.
5. Every part can be cut and used: its holes and its lettering are inside its outline.
6. The assembly diagram and the outlines show the same mobile.
7. With `--bed`, every part is whole on exactly one sheet, at least 3 mm from its edges and from the
   other parts, and the diagram names that sheet.
8. The folder never has a diagram beside a sheet that this program drew for another mobile.
9. With `--string-step`, every string is a whole multiple of the step.
10. The line that counts the strings has each one once, at the length that the diagram gives it.
11. A run never changes or removes the outline, or a file that this program didn't write, except an
    empty file with a drawing's name, or a file with a draft's name that isn't known to be the outline.
12. Every tag spells its name and caption in reading order, on the sheets and in the diagram.

## Other rules
- The sheet's weight is in grams per square metre, and arms and tags are cut from the same sheet.
- A parent has a tag of its own, with its children below it. A name has only one parent, so a couple
  shares a tag, or the tree is written as a pedigree.
- The top string's upper hole is in a ring for the ceiling hook, whose opening has no number.
- "Compact" is the least width times height of the space that the turning mobile needs. The search is
  free to reorder children, so birth order isn't kept.
- Lettering is saved as text, and not as outlines.
- Without `--bed`, each name's children share one arm, however long. With it, the mobile is the same
  if all its parts fit. Otherwise children are spread, where needed, over arms that hang from one
  another. Every arm carries at least two strings, and only arms come between a tag and its parent's.
- Parts aren't turned to fit the bed. No sheet is empty, and small parts fill earlier sheets.
- A tag that's too large for the bed is reported before any children that can't be hung. Both are
  refused with a line number, and change no file.
- Every line that isn't blank is a name. There are no comments, and two people may share a name.
- Invisible characters don't count in judging whether a name begins with a bullet or a tree's lines.
- A name's siblings have exactly its indentation. A tab never equals some number of spaces.
- Runs of white space in a name become one space. A control character other than a tab, or a line
  break other than LF or CR LF, is refused, unless it's white space at the end of a line.
- Invisible characters before a name, such as a zero-width space, are ignored. A line that has only
  those and white space is blank.
- Names wrap at spaces, at about seven times the text size. A word is never broken.
- A line of lettering is 1.2 times its size high, or 1.5 times if it has anything but the common
  Latin, Greek and Cyrillic letters and punctuation, or 3 times if it has a mark above or below a
  letter that doesn't compose with it. That goes for any script, but not for an emoji's selectors.
- Strings are numbered from 1 at the ring, with tags in the outline's order, and each after the string
  above it. They're whole millimetres long.
- With `--string-step`, a string from the ring or a tag straight down to a tag has its usual length,
  rounded up. The search may give any other string any multiple, so orders, arms and tiers can differ
  from those without the option. A step of 1 gives the same files as no step.
- The count of strings is printed whenever `--string-step` is given, even as 1, and isn't in the
  diagram. As in the first line, counts have commas and lengths don't: "1,040 of 1200 mm".
- The printed height takes in the gap below the lowest part, and is rounded up to 5 mm. A mobile is
  never refused for being tall.
- There's at least 15 mm of free string above each part, for tying.
- An arm is 10 mm deep, and deeper from a span of 400 mm, up to 40 mm.
- The same outline and options always give the same files.
- Every run removes each parts.svg or parts-N.svg that it doesn't write, if that has the title of this
  program's parts drawings. N is 1, 2 and so on, so parts-0.svg and parts-01.svg stay.
- A parts-N.svg that can't be read, or that's a link out of the folder, stops the run with 2, since it
  might be another mobile's sheet. So does an outline that's itself a leftover sheet. An outline that
  only quotes the title just stays.
- A drawing's title is its first, not counting any in a comment or a group. So a drawing that has a
  sheet pasted into it is someone else's. A file with only white space isn't empty.
- The outline is reported before anyone else's file. Piped text could have come from any file, so then
  one that's in the way and isn't an SVG is reported as perhaps the outline.
- A full disk, or a drawing to replace or remove that's read-only or a link, stops the run with every
  drawing unchanged. A drawing that's replaced keeps its permissions.
- A run that's cut short may leave sheets with no diagram, but never with the wrong one. It may also
  leave hidden files named .mobile-draft-N, which the next run removes. N is any ASCII digits, even 007.
- Standard input counts as a pipe if some of it was read before the run, or it's open for writing too.
  A link with a draft's name that leads out of the folder is removed, with a note on standard error
  that it wasn't followed. What it leads to stays.
- Runs that save in the same folder take turns, unless its disk has no locks.
