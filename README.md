# mobile

Turns a family tree or other hierarchy into a hanging mobile. It sizes a tag for each name, balances
every arm from the bottom up, and tries child orders and string drops to keep the mobile compact.

## Running it
Build it with `stet release -o out/mobile`. Then write a name on each line, indented below its
parent. Anything after a `|` is a smaller caption, and there may be several names at the top.

    Rose & Albert Hale | married 1948
      Margaret | 1950
        Daniel | 1975
      Thomas | 1953

Give it that outline (or `-` for standard input), and your sheet's weight in grams per square metre.
3 mm plywood is about 1800, and stiff card about 600.

    $ out/mobile examples/family.txt --sheet-weight 1800 --out tmp/family
    14 tags, 5 arms and 19 strings weigh 52.4 g, and turn in a space 177 mm across and 590 mm high.
    Saved assembly.svg, and parts.svg at 581 by 96 mm.

- **parts.svg** has the tags, the arms and a ring for the ceiling hook, at full size. Cut the red
  lines and engrave the black lettering. Each hole has the number of its string.
- **assembly.svg** shows the finished mobile, and lists each string's length from hole to hole.

| Option | Default | |
|-|-|-|
| `--string-weight MG` | 200 | milligrams per metre. The default is about 0.5 mm nylon line |
| `--text-size MM` | 12 | the size of the names, which sets the size of the tags |
| `--gap MM` | 10 | the least room between branches as they turn |
| `--sheet-width MM` | 600 | how wide parts.svg is laid out. A longer arm widens it, with a warning |

It exits with 1 for a mistake in the outline, and with 2 for a bad option or a file that it can't
read or save. A thousand names take a second or two.

The sheet is taken to be even, stiff and thin, so widen `--gap` for thick stock. Knots, engraving and
the cutter's kerf aren't weighed. Tags are sized for Arial, with an estimate for letters outside
ASCII, so look over parts.svg in your cutter's software before you cut.

## What's proved
- Given the weights on an arm's holes and the area of the arm itself, the pivot that's worked out is
  within 0.005 mm of their centre of weight.
- Given the space that each branch sweeps, the spacing that's worked out keeps any two branches of
  an arm at least the gap apart, at every height.
- The design has one tag for each name that was read, and no other tag.
- In the design, each string number is on exactly two holes, and no hole has another number.

## What's only tested
- Reading the outline, and that each tag hangs below its parent's.
- That those weights, areas and swept spaces are those of the real outlines, all the way down, and
  that the parts have those pivots and spacings. A separate model weighs and turns generated families.
- That holes and lettering are inside their parts, and that parts don't overlap on the sheet.
- That the two SVG files show that design. test/rebuild.py strings up mobiles of up to 2,000 names
  from the files alone, and checks their balance, room to turn, names and numbers.
- That the search saves room, and never does worse than level strings in the outline's order. It
  doesn't promise the smallest mobile.
