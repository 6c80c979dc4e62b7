# Reviews

## 2027-01-09, at adb4058 (after `--string-step`)
One small bug was found. No mobile was out of balance, short of room or wrongly drawn.

### What was tried
- About 6,700 random families of 2 to 150 names, with random steps, beds, gaps, text sizes and
  weights. Each one that fitted was rebuilt from its files by test/rebuild.py's model, and passed.
- About 4,500 families against the build from before the ticket. With no step, the files and messages
  were the same, and so were the files with a step of 1.
- Flat, bushy and deep outlines of up to 2,000 names, a word of 100,000 letters, and beds within a
  millimetre of a refusal.
- Bad steps, odd indents and white space, markup, emoji and right-to-left names. One set of drawings
  was looked at in a browser.
- Drawings given or piped back as the outline, a linked folder, a named pipe, and 300 rounds of three
  runs at once, most of them killed at a random time. No diagram was left beside the wrong sheets.
- A kerf of 0.2 mm and 40 mm more string for knots, which aren't weighed. On paper, card and plywood
  they'd tip no part of the two examples by as much as half a degree.

### Bugs
**1. An outline whose name begins with `.mobile-draft-` is deleted.** Few users would pick that name.

    $ mkdir o; printf 'Ada\n  Theo\n' > o/.mobile-draft-1
    $ mobile o/.mobile-draft-1 -w 1800 -o o

- Right: the outline stays, or the run stops with 2. NOTES.md says that earlier drawings are replaced
  or removed, "but the outline never is".
- Seen: it exits with 0, with no warning, and the outline is gone. Any run also deletes a file such as
  o/.mobile-draft-notes.txt, though NOTES.md gives it only the names .mobile-draft-N.

### For the owner to decide
README.md or NOTES.md allows each of these, but they could hurt a user. All use `-w 1800`.
1. **A step of 10 can cost far more room than the typical tenth.** A parent with 30 children, named
   Jo and Bartholomew in turn, needs 874 by 345 mm. With the step it needs 1087 by 360 mm, which is
   30% more, and it's wider than with a step of 20 or 50. The worst seen was 46%, for 45 names.
2. **A bed can be refused when a way exists.** The outline below fits 135x200, but is refused on the
   larger 140x200. That's rare: of 287 families refused on 200x200 or 300x200, none fitted the narrower
   beds that were tried. A step can also turn a fit into a refusal, and the message doesn't mention it.
   Five full generations of a pedigree, all named Al, fit 113x200, but not with `--string-step 10`.

       Al
        Nkechi
        Featherstonehaugh
        Featherstonehaugh
       Al
        Christopher Nkechi Nkechi
        Li Wm Margaret Nkechi Zoë
        Margaret Zoë
        Margaret Li Al Wm
        Zoë Theo

3. **A hierarchy that's drawn with marks is flattened without a warning.** `Rose`, `- Margaret` and
   `-- Daniel` on three lines become three top names, with the dashes on their tags. The same goes for
   the output of `tree`. One stray space before a name makes it a child of the name above.
4. **Large runs can take longer than README.md says,** which is about 4 s for a thousand names with
   `--bed`. On 600x400, one family of 1,000 took 6 s, and 40 generations of 25 took 10 s, or 25 s with
   a step of 10. These times are from `stet build`, and not from a release.
