# Reviews

## 2027-01-09, at adb4058 (after `--string-step`)
One small bug was found. No mobile was out of balance, short of room or wrongly drawn.

### What was tried
- About 6,700 random families of 2 to 150 names, with random steps, beds, gaps, text sizes and
  weights. Each one that fitted was rebuilt from its files by test/rebuild.py's model, and passed.
- About 4,500 families against the build from before the ticket. With no step, the files and messages
  were the same, and so were the files with a step of 1.
- Flat, bushy and deep outlines of up to 2,000 names, a word of 100,000 letters, and beds within a
  millimetre of a refusal.
- Bad steps, odd indents and white space, markup, emoji and right-to-left names. One set of drawings
  was looked at in a browser.
- Drawings given or piped back as the outline, a linked folder, a named pipe, and 300 rounds of three
  runs at once, most of them killed at a random time. No diagram was left beside the wrong sheets.
- A kerf of 0.2 mm and 40 mm more string for knots, which aren't weighed. On paper, card and plywood
  they'd tip no part of the two examples by as much as half a degree.

### Bugs
**1. An outline whose name begins with `.mobile-draft-` is deleted.** Few users would pick that name.

    $ mkdir o; printf 'Ada\n  Theo\n' > o/.mobile-draft-1
    $ mobile o/.mobile-draft-1 -w 1800 -o o

- Right: the outline stays, or the run stops with 2. NOTES.md says that earlier drawings are replaced
  or removed, "but the outline never is".
- Seen: it exits with 0, with no warning, and the outline is gone. Any run also deletes a file such as
  o/.mobile-draft-notes.txt, though NOTES.md gives it only the names .mobile-draft-N.

### For the owner to decide
README.md or NOTES.md allows each of these, but they could hurt a user. All use `-w 1800`.
1. **A step of 10 can cost far more room than the typical tenth.** A parent with 30 children, named
   Jo and Bartholomew in turn, needs 874 by 345 mm. With the step it needs 1087 by 360 mm, which is
   30% more, and it's wider than with a step of 20 or 50. The worst seen was 46%, for 45 names.
2. **A bed can be refused when a way exists.** The outline below fits 135x200, but is refused on the
   larger 140x200. That's rare: of 287 families refused on 200x200 or 300x200, none fitted the narrower
   beds that were tried. A step can also turn a fit into a refusal, and the message doesn't mention it.
   Five full generations of a pedigree, all named Al, fit 113x200, but not with `--string-step 10`.

       Al
        Nkechi
        Featherstonehaugh
        Featherstonehaugh
       Al
        Christopher Nkechi Nkechi
        Li Wm Margaret Nkechi Zoë
        Margaret Zoë
        Margaret Li Al Wm
        Zoë Theo

3. **A hierarchy that's drawn with marks is flattened without a warning.** `Rose`, `- Margaret` and
   `-- Daniel` on three lines become three top names, with the dashes on their tags. The same goes for
   the output of `tree`. One stray space before a name makes it a child of the name above.
4. **Large runs can take longer than README.md says,** which is about 4 s for a thousand names with
   `--bed`. On 600x400, one family of 1,000 took 6 s, and 40 generations of 25 took 10 s, or 25 s with
   a step of 10. These times are from `stet build`, and not from a release.

## 2027-01-09, at 803f52e (a second look at the same code)
One new bug was found, in the lettering. The bug in the review above is still there.

### What was tried
- Lettering as Chromium draws it: the order of right-to-left text, and the ink of joined letters,
  piles of marks, flags and joined emoji. With every allowed character, both drawings were valid XML.
- 800 families at the ends of the options' ranges, such as 1 g sheet with 100 g string. The 705 that
  weren't refused for their bed passed test/rebuild.py's model, and no two strings' numbers overlapped.
- 600 families with their siblings shuffled, a smaller gap, and four beds. No bed was refused when a
  smaller one fitted.
- Paths that aren't UTF-8, dangling, looped and hard links, a folder named like a drawing, one output
  folder inside another, sheets cut short, a limit on file size, and other people's files in the folder.
- Outlines that are cut short, repeated or in UTF-16, and odd ways to write the options.
- Nine shapes of 300 to 1,000 names, timed in a release.
- Not tried: a cutter's own software, Chinese or Indic fonts, and read-only drawings, since the runs
  were made as root.

### Bugs
**1. Hebrew and Arabic tags are engraved out of order if a line begins with a number or ends with
punctuation.** That takes in ordinary dates, initials, and names such as George in Hebrew.

    $ cat names.txt
    ג'ורג' | 3 במאי 1950
      أحمد | 3 مايو 1950
    $ mobile names.txt -w 1800 -o o

- Right: read from the right, both captions say "3 May 1950", and the first name ends with its
  apostrophe, on the left. A tag has to spell its name. The diagram's list does show that name so.
- Seen: it exits with 0, with no warning. In Chromium, in both parts.svg and assembly.svg, both captions
  read "May 1950 3" from the right, and the apostrophe is on the right, before the name's first letter.
  So the tag and the list spell the name differently. The full stop in `محمد ع.` moves in the same way.

### For the owner to decide
README.md or NOTES.md allows each of these, or names the gap. All use `-w 1800`.
1. **A user's own file can be lost without a warning.** Another project's parts.svg or assembly.svg in
   the output folder is replaced, and so is its parts-1.svg with `--bed`. README.md says to rename a
   sheet to keep it, but one that's renamed to parts-2027.svg is removed by the next run.
2. **An Arabic vowel mark can cross the cut line.** With `--text-size 50`, the top mark of `أُسَامَة`
   is 3.7 mm above its tag, in DejaVu Sans. At 30 it's just inside. That breaks rule 5 of NOTES.md,
   though README.md says that piles of marks aren't measured.
3. **Hebrew and Arabic tags can be 2.5 to 3 times as wide as their lettering,** and be refused for it.
   With `--text-size 35 --bed 300x200`, `רבינוביץ` is refused, since its tag is 310 mm wide. Its
   lettering is 118 mm wide, and `Rabinovich` fits.
4. **The order of siblings can cost a third more room,** though the search is free to reorder them.
   Among four orders of a family, the worst typically needed 4% more than the best. These eight names
   need 199 by 315 mm on the left, and 153 by 310 mm on the right.

       Eleanor              Eleanor
        Li Hale              Li Hale
         Sam | 1950           Isla | 1950
         Isla | 1950          Sam | 1950
        Isla Hale            Isla Hale
         Daniel Hale          Ada | 1950
         Zoë                  Daniel Hale
         Ada | 1950           Zoë

5. **A release can be slower than README.md says too.** A thousand top names with captions took 5 s on
   600x400. With the largest text and gap on 3000x1500 they took 19 s, where it says ten, and 46 s with
   a step of 50.
