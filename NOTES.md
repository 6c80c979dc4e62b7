# Notes

## Open questions about the spec
None.

## Rules that must always hold
1. Every arm hangs level: its pivot is over the centre of weight of the arm and all that's below it.
2. However the branches turn, no part touches another part, or another part's string.
3. Every name gets exactly one tag, and it hangs below its parent's tag.
4. Each string number is on exactly two holes, on two different parts.
5. Every part can be cut and used: its holes and its lettering are inside its outline.
6. The assembly diagram and the outlines show the same mobile.
7. With `--bed`, every part is whole on exactly one sheet, at least 3 mm from its edges and from the
   other parts, and the diagram names that sheet.
8. The folder never has a diagram beside a sheet that this program drew for another mobile.
9. With `--string-step`, every string is a whole multiple of the step.
10. The line that counts the strings has each one once, at the length that the diagram gives it.
11. A run never changes or removes the outline, or a file that this program didn't write, except an
    empty file with a drawing's name, or a file with a draft's name that isn't known to be the outline.
12. Every tag spells its name and caption in reading order, on the sheets and in the diagram.

## Other rules
### The outline
- Every line that isn't blank is a name. There are no comments, and two people may share a name.
- A name has only one parent, so a couple shares a tag, or the tree is written as a pedigree.
- A name's siblings have exactly its indentation. A tab never equals some number of spaces.
- Runs of white space in a name become one space. A control character other than a tab, or a line
  break other than LF or CR LF, is refused, unless it's white space at the end of a line.
- Invisible characters, such as a zero-width space, are ignored before a name, and in judging whether
  it begins with a bullet or a tree's lines. A line that has only those and white space is blank.

### Lettering
- Lettering is saved as text, and not as outlines.
- Names wrap at spaces, at about seven times the text size. A word is never broken.
- A line of lettering is 1.2 times its size high, or 1.5 times if it has anything but the common
  Latin, Greek and Cyrillic letters and punctuation. The extra room for marks goes to a line in any
  script, but not to an emoji's selectors.

### The mobile
- The same outline and options always give the same files.
- "Compact" is the least width times height of the space that the turning mobile needs. The printed
  height takes in the gap below the lowest part, and is rounded up to 5 mm. A mobile is never refused
  for being tall.
- Strings are numbered from 1 at the ring, whose opening for the hook has no number. Tags come in the
  outline's order, and each string after the one above it.
- Strings are whole millimetres long, with at least 15 mm free above each part, for tying.
- In the count of strings, counts have commas and lengths don't: "1,040 of 1200 mm".
- An arm is 10 mm deep, and deeper from a span of 400 mm, up to 40 mm.
- Parts aren't turned to fit the bed.
- A tag that's too large for the bed is reported before any children that can't be hung. Both are
  refused with a line number, and change no file.

### Saving
- A drawing's title is its first, not counting any in a comment or a group. So a drawing that has a
  sheet pasted into it is someone else's. A file with only white space isn't empty.
- A sheet's number has no leading zero, so parts-01.svg stays. A draft's is any ASCII digits, even 007.
- A run stops with 2, and changes no drawing, if the disk is full, or if a drawing to replace or remove
  is read-only or a link. So it does if a parts-N.svg can't be read or is a link out of the folder,
  since that might be another mobile's sheet.
- An outline that's itself a leftover sheet stops the run with 2. One that only quotes the title stays.
- The outline is reported before anyone else's file. Piped text could have come from any file, so then
  one that's in the way and isn't an SVG is reported as perhaps the outline. Standard input that's open
  for writing too counts as a pipe.
- A drawing that's replaced keeps its permissions.
- A run that's cut short may leave drafts, or sheets with no diagram.
- A link with a draft's name that leads out of the folder is removed, with a note on standard error
  that it wasn't followed. What it leads to stays.
- Runs that save in the same folder take turns, unless its disk has no locks.
