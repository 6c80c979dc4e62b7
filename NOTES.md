# Notes

## Open questions about the spec
- **What is "the weight of their sheet material"?** It's taken as grams per square metre, and arms
  and tags are cut from the same sheet. Strings have a weight too, which has a default.
- **Where does a parent's name go?** On a tag of its own, with its children hanging below it.
- **Which two holes does the top string have?** A ring for the ceiling hook is cut with the other
  parts, so that this string has two holes like the rest. The hook's opening has no number.
- **What is "compact"?** The least width times height of the space that the turning mobile needs.
  The search isn't exhaustive, and it's free to reorder children, so birth order isn't kept.
- **Can a name have two parents?** No. A couple shares a tag, or the tree is written as a pedigree,
  with a person's parents below them.
- **Should the lettering be saved as outlines?** It's saved as text, so it can be edited, but the
  cutter's software picks the font. Outlines would always fit, but need a font in the program.
- **Should a large family be split over several arms?** Each name's children share one arm, so 300
  names in one list need an arm over 13 m long. There's only a warning.

## Rules that must always hold
1. Every arm hangs level: its pivot is over the centre of weight of the arm and all that's below it.
2. However the branches turn, no part touches another part, or another part's string.
3. Every name gets exactly one tag, and it hangs below its parent's tag.
4. Each string number is on exactly two holes, on two different parts.
5. Every part can be cut and used: its holes and its lettering are inside its outline.
6. The assembly diagram and the outlines show the same mobile.

## Other rules
- Every line that isn't blank is a name. There are no comments, and two people may share a name.
- A name's siblings have exactly its indentation. A tab never equals some number of spaces.
- Runs of white space in a name become one space. A control character other than a tab, or a line
  break other than LF or CR LF, is refused, unless it's white space at the end of a line.
- Invisible characters before a name, such as a zero-width space, are ignored. A line that has only
  those and white space is blank.
- Names wrap at spaces, at about seven times the text size. A word is never broken.
- A line of lettering is 1.2 times its size high, or 1.5 times if it has anything but the common
  Latin, Greek and Cyrillic letters and punctuation.
- Strings are numbered in the outline's order, from 1 at the ring, and are whole millimetres long.
- There's at least 15 mm of free string above each part, for tying.
- An arm is 10 mm deep, and deeper from a span of 400 mm, up to 40 mm.
- The same outline and options always give the same files.
- Earlier drawings in the folder are replaced, but the outline never is. Piped text could have come
  from any file, so then only an SVG or an empty file is replaced.
- A full disk, or a drawing that's read-only or a link, stops the run with both drawings unchanged.
  A drawing that's replaced keeps its permissions.
- A run that's cut short may leave parts.svg with no diagram, but never with the wrong one.
- Runs that save in the same folder take turns, unless its disk has no locks.
