# mobile

Turns a family tree or other hierarchy into a hanging mobile. It sizes a tag for each name, balances
every arm from the bottom up, and tries child orders and string drops to keep the mobile compact.

## Running it
Build it with `stet release -o out/mobile`. Then write a name on each line, indented below its
parent. Anything after a `|` is a smaller caption, and there may be several names at the top.

    Rose & Albert Hale | married 1948
      Margaret | 1950
        Daniel | 1975
      Thomas | 1953

Indent with spaces or tabs, and not with marks. A name is refused if it begins with a box-drawing
character (U+2500 to U+257F), as in the output of `tree`, or if its first word is made only of `-`, `*`
and `•` and isn't its only word. So `- Jo` is a mistake, but `-`, `-Jo` and `Anne - Marie` are names,
and a caption may hold any marks.

Each name and each caption runs in the direction of its own first letter, on all its lines, so Hebrew
and Arabic run from right to left. One with no letter runs from left to right.

Give it that outline (or `-` for standard input), and your sheet's weight in grams per square metre.
3 mm plywood is about 1800, and stiff card about 600.

    $ out/mobile examples/family.txt --sheet-weight 1800 --out tmp/family
    14 tags, 5 arms and 19 strings weigh 52.5 g, and turn in a space 175 mm across and 600 mm high.
    Saved assembly.svg, and parts.svg at 583 by 96 mm.

- **parts.svg** has the tags, the arms and a ring for the ceiling hook, at full size. Cut the red
  lines and engrave the black lettering. Each hole has the number of its string.
- **assembly.svg** shows the finished mobile, and lists each string's length between the centres of
  its holes.

| Option | Default | |
|-|-|-|
| `--string-weight MG` | 200 | milligrams per metre. The default is about 0.5 mm nylon line |
| `--string-step MM` | | makes every string's length a multiple of this, from 1 to 50 |
| `--text-size MM` | 12 | the size of the names, which sets the size of the tags |
| `--gap MM` | 10 | the least room between branches as they turn |
| `--sheet-width MM` | 600 | how wide parts.svg is laid out. A longer arm widens it, with a warning |
| `--bed WIDTHxHEIGHT` | | the cutter's bed, each side from 100 to 10000 mm. Not with `--sheet-width` |

It exits with 1 for a mistake in the outline or a mobile that won't fit the bed, and with 2 for a bad
option or a file that it can't read or save. A thousand names take a second or two. With `--bed` they
take up to about four, or ten with the largest text and gap. With `--string-step`, allow up to five
times as long.

A run replaces an assembly.svg, parts.svg or parts-N.svg only if it's empty, or has the title that
this program gives that kind of drawing. If it would have to replace any other file, or the outline,
it exits with 2 and changes nothing. It also removes any parts.svg or parts-N.svg with that title that
it doesn't write, so that nobody cuts a sheet from another mobile.

**To keep a drawing, even one that you've edited, move it or give it a safe name.** Every name is
safe except assembly.svg, parts.svg, parts-N.svg and the reserved ones below. N is any number from 1,
so parts-2027.svg isn't safe, but hale-2027.svg and parts-2027-old.svg are.

**In the output folder, `.mobile-draft-` followed by digits alone is reserved** for the program's
drafts, and every run removes such files. If the outline is one, and is named or given by `<`, the run
exits with 2 and changes nothing. But a pipe doesn't say where its text came from, so an outline that's
piped in from such a file is lost. So is one given by `<` after a script has read some of it.

The sheet is taken to be even, stiff and thin, so widen `--gap` for thick stock. Knots, engraving and
the cutter's kerf aren't weighed. Tags are sized for Arial, with an estimate for letters outside
ASCII, so look over parts.svg in your cutter's software before you cut.

A line with marks on its letters, such as Hebrew or Arabic vowels, gets room for them to reach twice
its text size above the baseline, and once its size below. In DejaVu Sans that holds any vowel together
with a shadda, or with a dagesh and a shin's dot. **A taller pile of marks may cross a hole or the cut
line.** Accents that compose with their letters, as in Zoë, need no such room.

## Fitting your cutter
With `--bed`, parts-1.svg, parts-2.svg and so on replace parts.svg. Each is the size of the bed, with
3 mm around every part, and the diagram's list says which sheet each part is on.

    $ out/mobile examples/family.txt --sheet-weight 1800 --out tmp/family --bed 200x150
    14 tags, 5 arms and 19 strings weigh 52.5 g, and turn in a space 175 mm across and 600 mm high.
    Saved assembly.svg, and 2 sheets of 200 by 150 mm.

The mobile stays the same if all its parts fit. Otherwise it's hung differently, and a family that's
too large for one arm is spread over tiers of shorter arms, each hanging from the one above. That
makes it taller, so look at the height before you cut: 300 children on a 300x200 bed need nearly 8 m.

A tag that's too large for the bed is refused, and so are children for whom no way to hang is found.
**The search may miss a way that exists.** A smaller `--text-size` or `--gap` makes it easier.

## Cutting strings in batches
With `--string-step`, every string is a whole multiple of the step, between the centres of its holes.
A third line counts the strings of each length, so with a step of 10 you can cut them in batches on a
board with a peg every 10 mm. It works with `--bed` and with `--sheet-width`.

    $ out/mobile examples/family.txt --sheet-weight 1800 --out tmp/family --string-step 10
    14 tags, 5 arms and 19 strings weigh 52.7 g, and turn in a space 189 mm across and 600 mm high.
    Saved assembly.svg, and parts.svg at 583 by 96 mm.
    Strings: 12 of 30 mm, 2 of 40 mm, 3 of 80 mm, 1 of 90 mm, 1 of 140 mm.

A string from the ring or a tag straight down to a tag is just rounded up. The rest of the mobile is
designed for the new lengths, so **cut the parts and the strings from the same run.** A step of 10
typically needs a tenth more room, as width times height, and a step of 50 about half as much again.
A step of 1 gives the usual mobile, with the count.

## What's proved
These hold of every finished design, whatever the names, the options and the search's choices.
src/physics.stet says what the first two mean.
- **Every part hangs level.** Measured sideways, its top hole is within 0.005 mm of the centre of
  weight of the part and all that's below it, with every string counted and every hole cut out. The
  total weight is right too.
- **Branches have room to turn.** However the arms turn, any two parts are at least the gap apart, and
  so are a string and any part that it isn't tied to. That's measured from the parts' whole outlines.
- **Every name that was read has one tag,** which was made for that name, and there's no other tag.
  It hangs from its parent's tag, or from the ring if it's a top name, with only arms between them.
  Without `--bed`, at most one arm comes between them.
- **Each string number is on exactly two holes, on two different parts,** and no hole has another
  number. Those holes are where the string starts and ends.
- **With `--bed`, every part has one place, on one sheet.** Its whole outline is at least 3 mm from
  that sheet's edges and from every other part there.
- **With `--string-step`, every string is a whole multiple of the step.** The count has each string
  once, under its own length, with the shortest first.

The proofs start at the list of names and end at the design, its places and its count of strings,
before they're drawn or printed. They take each part's own area and centre of weight, and each tag's
size and lettering, from the program's formulas. They treat parts as flat, and strings as plumb lines
with no knots. They don't show that the mobile is compact or fits the width and height that are
printed, that a run finishes, or that a way is found to fit a bed.

## What's checked on every run
The proofs rely on these, and the program would stop before saving if one failed: every branch has
weight and height, every child has a place on its arm, an arm's holes are within its span, a tag
carries at most one string and an arm at least two, a tag is large enough for its corners and its top
hole, and every part is small enough for the bed.

## What's only tested
- Reading the outline and the options, and that a run finishes, for up to 2,000 names.
- That those areas and centres are the real outlines'. A separate model weighs generated families.
- That a part swings back when it's nudged, and that the mobile fits the space that's printed.
- That holes and lettering are inside their parts, that a tag's lettering spells its name, and that
  parts don't overlap in parts.svg. test/lettering.py measures each character, up to U+FFFF, of
  Liberation Sans, which shares Arial's widths, and of DejaVu Sans, and is skipped without those
  fonts. Emoji get the width of Noto's. Other characters and fonts, such as for Chinese or Hindi,
  aren't measured. test/marks.py has Chromium measure the basic Hebrew and Arabic letters with each
  vowel, joined and alone, at four text sizes, and is skipped without it. Other piles of marks, such as
  for chanting, aren't measured.
- That names and captions are in reading order, on the tags and in the diagram's list.
  test/directions.py asks Chromium, and is skipped without it. No cutter's software is tried.
- That the SVG files show the design, at full size, with red cut lines and black lettering.
  test/rebuild.py strings up mobiles from the files alone, and checks their balance, room to turn,
  room for knots, names, numbers, margins, printed summary and the sheets that the diagram names.
- That the outline and other people's files aren't saved over or removed, that leftover sheets and
  drafts go, that a full disk leaves the earlier drawings, and that neither a power cut nor a second
  run at the same time leaves a diagram beside another mobile's sheet.
- That a mobile which fits the bed is kept, that tiers are compact, that a refusal gives the right
  line, that no sheet is empty, and that no part's bounding box would have fitted an earlier sheet.
- That with `--string-step` a string between tags is its usual length rounded up, that a step of 1
  changes no drawing, that the printed count matches the diagram, and that the mobile stays compact.
- That the search saves room, and without `--bed` never does worse than level strings in the outline's
  order. It doesn't promise the smallest mobile.
