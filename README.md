# mobile

This program turns a family tree, or any other hierarchy, into a hanging mobile that you can cut from
plywood or card. It sizes a tag for each name, balances every arm, and leaves the branches room to
turn. It saves a drawing of the parts for a laser cutter, and a diagram of how to string them together.

## A first mobile
These commands, run in this folder, build the program and design a mobile for 3 mm plywood.

    $ stet release -o out/mobile
    $ cat examples/family.txt
    Rose & Albert Hale | married 1948
      Margaret | 1950
        Daniel | 1975
          Isla | 2006
          Finn | 2009
        Zoë | 1978
          Maya | 2012
      Thomas | 1953
      Eleanor Hale-Okafor | 1957
        Chidi | 1984
        Ada | 1986
          Theo | 2017
          Nkechi | 2020
        Sam | 1991
    $ out/mobile examples/family.txt --sheet-weight 1800 --out tmp/family
    14 tags, 5 arms and 19 strings weigh 52.5 g, and turn in a space 175 mm across and 600 mm high.
    Saved assembly.svg, and parts.svg at 583 by 96 mm.

The two drawings are now in tmp/family.
- **parts.svg** has the tags, the arms and a ring for the ceiling hook, at full size. Cut the red
  lines and engrave the black lettering. Each hole has the number of its string.
- **assembly.svg** shows the finished mobile, and lists each string's length between the centres of
  its holes.

To make your own, write an outline like that one. Put a name on each line, indented below its parent
with spaces or tabs. Anything after a `|` is a smaller caption, and there may be several names at the
top. Give the program that file, or `-` for standard input.

`--sheet-weight` is the weight of the material that all the parts are cut from, in grams per square
metre. 3 mm plywood is about 1800, and stiff card is about 600.

## Options
| Option | Default | What it does |
|-|-|-|
| `--string-weight MG` | 200 | It gives the string's weight in milligrams per metre. The default suits 0.5 mm nylon line. |
| `--string-step MM` | | It makes every string's length a multiple of this number, which is from 1 to 50. |
| `--text-size MM` | 12 | It sets the size of the names, and so the size of the tags. |
| `--gap MM` | 10 | It sets the least room between branches as they turn. |
| `--sheet-width MM` | 600 | It sets how wide parts.svg is laid out. A longer part widens it, with a warning. |
| `--bed WIDTHxHEIGHT` | | It fits the parts to a cutter's bed, whose sides are from 100 to 10000 mm. It can't be used with `--sheet-width`. |

The program exits with 1 for a mistake in the outline or a mobile that won't fit the bed, and with 2
for a bad option or a file that it can't read or save.

## Before you cut
The sheet is taken to be even, stiff and thin, so widen `--gap` for thick stock. Knots, engraving and
the cutter's kerf aren't weighed. Tags are sized for Arial, with an estimate for letters outside
ASCII, so look over parts.svg in your cutter's software before you cut.

The program reorders brothers and sisters to keep the mobile compact, so birth order isn't kept. It
doesn't try every order, and the one that you write can still matter. A bad order typically costs
about 4% more room, as width times height, but it can cost a third more.

## Fitting your cutter
Without `--bed`, each name's children share one arm, however long it is. With `--bed`, parts-1.svg,
parts-2.svg and so on replace parts.svg. Each is the size of the bed, with 3 mm around every part, and
the diagram's list says which sheet each part is on.

    $ out/mobile examples/family.txt --sheet-weight 1800 --out tmp/family --bed 200x150
    14 tags, 5 arms and 19 strings weigh 52.5 g, and turn in a space 175 mm across and 600 mm high.
    Saved assembly.svg, and 2 sheets of 200 by 150 mm.

The mobile stays the same if all its parts fit. Otherwise it's hung differently, and a family that's
too large for one arm is spread over tiers of shorter arms, each hanging from the one above. That
makes it taller, so look at the height before you cut: 300 children on a 300x200 bed need nearly 8 m.

A tag that's too large for the bed is refused, and so are children for whom no way to hang is found.
**The search may miss a way that exists,** and in rare cases it refuses a bed though a smaller one
fits. A smaller `--text-size` or `--gap` makes it easier.

## Cutting strings in batches
With `--string-step`, every string is a whole multiple of the step, between the centres of its holes.
A third line counts the strings of each length, so with a step of 10 you can cut them in batches on a
board with a peg every 10 mm. It works with `--bed` and with `--sheet-width`.

    $ out/mobile examples/family.txt --sheet-weight 1800 --out tmp/family --string-step 10
    14 tags, 5 arms and 19 strings weigh 52.7 g, and turn in a space 189 mm across and 600 mm high.
    Saved assembly.svg, and parts.svg at 583 by 96 mm.
    Strings: 12 of 30 mm, 2 of 40 mm, 3 of 80 mm, 1 of 90 mm, 1 of 140 mm.

A string from the ring or a tag straight down to a tag is just rounded up. The rest of the mobile is
designed for the new lengths, and its orders, arms and tiers may differ, so **cut the parts and the
strings from the same run.** A step of 1 gives the usual mobile, with the count. The count is only
printed, and isn't in the diagram.

A step of 10 typically needs a tenth more room, and a step of 50 about half as much again. Some
families need far more: a step of 10 costs 30% for 30 children named Jo and Bartholomew in turn, and
the worst that's been seen is 46%. A step can also turn a mobile that fits the bed into one that's
refused, and the message doesn't mention the step.

## Running it again in the same folder
A run replaces an assembly.svg, parts.svg or parts-N.svg only if it's empty, or has the title that
this program gives that kind of drawing. If it would have to replace any other file, or the outline,
it exits with 2 and changes nothing. It also removes any parts.svg or parts-N.svg with that title that
it doesn't write, so that nobody cuts a sheet from another mobile.

**To keep a drawing, even one that you've edited, move it or give it a safe name.** Every name is
safe except assembly.svg, parts.svg, parts-N.svg and the reserved ones below. N is any number from 1,
so parts-2027.svg isn't safe, but hale-2027.svg and parts-2027-old.svg are.

## How long it takes
These are the times that a release takes for 1,000 names with captions. Each range covers several
outlines and more than one machine, so yours may still be slower.

| Options | Seconds |
|-|-|
| none | 2 to 3 |
| `--string-step 10` | 4 to 6 |
| `--bed 600x400` | 3 to 6 |
| `--bed 600x400 --string-step 10` | 8 to 16 |
| `--bed 3000x1500 --text-size 50 --gap 100` | 10 to 25 |
| `--bed 3000x1500 --text-size 50 --gap 100 --string-step 50` | 23 to 46 |

## Rarer cases
### Bullets and tree lines
Indent with spaces or tabs, and not with marks. A name is refused if it begins with a box-drawing
character (U+2500 to U+257F), as in the output of `tree`, or if its first word is made only of `-`, `*`
and `•` and isn't its only word. So `- Jo` is a mistake, but `-`, `-Jo` and `Anne - Marie` are names,
and a caption may hold any marks.

### Hebrew, Arabic and marks on letters
Each name and each caption runs in the direction of its own first letter, on all its lines, so Hebrew
and Arabic run from right to left. One with no letter runs from left to right.

The widths of Hebrew and Arabic letters are estimated on the wide side, so their tags can be 2.5 to 3
times as wide as their lettering, and may be refused as too large for a bed.

A line with marks on its letters, such as Hebrew or Arabic vowels, gets room for them to reach twice
its text size above the baseline, and once its size below. In DejaVu Sans that holds any vowel together
with a shadda, or with a dagesh and a shin's dot. **A taller pile of marks may cross a hole or the cut
line.** Accents that compose with their letters, as in Zoë, need no such room.

### Drafts
**In the output folder, `.mobile-draft-` followed by digits alone is reserved** for the program's
drafts, and every run removes such files. If the outline is one, and is named or given by `<`, the run
exits with 2 and changes nothing. But a pipe doesn't say where its text came from, so an outline that's
piped in from such a file is lost. So is one given by `<` after a script has read some of it.

## What's proved
These hold of every finished design, whatever the names, the options and the search's choices.
src/physics.stet says what the first two mean.
- **Every part hangs level.** Measured sideways, its top hole is within 0.005 mm of the centre of
  weight of the part and all that's below it, with every string counted and every hole cut out. The
  total weight is right too.
- **Branches have room to turn.** However the arms turn, any two parts are at least the gap apart, and
  so are a string and any part that it isn't tied to. That's measured from the parts' whole outlines.
- **Every name that was read has one tag,** which was made for that name, and there's no other tag.
  It hangs from its parent's tag, or from the ring if it's a top name, with only arms between them.
  Without `--bed`, at most one arm comes between them.
- **Each string number is on exactly two holes, on two different parts,** and no hole has another
  number. Those holes are where the string starts and ends.
- **With `--bed`, every part has one place, on one sheet.** Its whole outline is at least 3 mm from
  that sheet's edges and from every other part there.
- **With `--string-step`, every string is a whole multiple of the step.** The count has each string
  once, under its own length, with the shortest first.

The proofs start at the list of names and end at the design, its places and its count of strings,
before they're drawn or printed. They take each part's own area and centre of weight, and each tag's
size and lettering, from the program's formulas. They treat parts as flat, and strings as plumb lines
with no knots. They don't show that the mobile is compact or fits the width and height that are
printed, that a run finishes, or that a way is found to fit a bed.

## What's checked on every run
The proofs rely on these, and the program would stop before saving if one failed: every branch has
weight and height, every child has a place on its arm, an arm's holes are within its span, a tag
carries at most one string and an arm at least two, a tag is large enough for its corners and its top
hole, and every part is small enough for the bed.

## What's only tested
Tests check the following on examples and on generated input, but no proof covers them.
- The outline and the options are read correctly, and a run finishes, for up to 2,000 names.
- The areas and centres of weight that the proofs take are the real outlines'. A separate model weighs
  generated families.
- A part swings back when it's nudged, and the mobile fits the space that's printed.
- Holes and lettering are inside their parts, a tag's lettering spells its name, and parts don't
  overlap in parts.svg.
  - test/lettering.py measures each character, up to U+FFFF, of Liberation Sans, which shares Arial's
    widths, and of DejaVu Sans. It's skipped without those fonts. Emoji get the width of Noto's. Other
    characters and fonts, such as for Chinese or Hindi, aren't measured.
  - test/marks.py has Chromium measure the basic Hebrew and Arabic letters with each vowel, joined and
    alone, at four text sizes. It's skipped without Chromium. Other piles of marks, such as for
    chanting, aren't measured.
- Names and captions are in reading order, on the tags and in the diagram's list. test/directions.py
  asks Chromium, and is skipped without it. No cutter's software is tried.
- The SVG files show the design, at full size, with red cut lines and black lettering.
  test/rebuild.py strings up mobiles from the files alone, and checks their balance, room to turn,
  room for knots, names, numbers, margins, printed summary and the sheets that the diagram names.
- The outline and other people's files aren't saved over or removed, and leftover sheets and drafts
  are removed. A full disk leaves the earlier drawings. Neither a power cut nor a second run at the
  same time leaves a diagram beside another mobile's sheet.
- A mobile that fits the bed is kept, tiers are compact, and a refusal gives the right line. No sheet
  is empty, and no part's bounding box would have fitted an earlier sheet.
- With `--string-step`, a string between tags is its usual length rounded up, the printed count matches
  the diagram, and the mobile stays compact. A step of 1 changes no drawing.
- The search saves room, and without `--bed` it never does worse than level strings in the outline's
  order. It doesn't promise the smallest mobile.

`stet prove --thorough` checks the proofs, and `stet test --thorough --scripts` runs all the tests.
