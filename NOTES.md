# Notes

## Rules that must always hold
1. If one hand is accepted, so is the other, and mirroring twice gives me back my marked text, byte
   for byte.
2. What I marked as fixed never flips, and what I didn't mark is never changed.
3. Outside a passage, every marked side, turn and handed part becomes its opposite, whichever way
   the worker faces. A passage is copied unchanged.
4. A hole outside a passage lands exactly at the mirror image of where it was, with no rounding. If
   its edge is fixed, it's still measured from that edge. No hole is off the side of its part.
5. A distance on a part with no known width is refused, and refused instructions write nothing.
6. I'm told of every direction word that nobody marked, however the lines are wrapped on either
   sheet, unless it's all inside a passage.
7. `--out` never replaces the file that's being read, and nor does either sheet of `--hand both`.
8. A number that I left outside a mark, or a step's number, never runs into a recalculated distance,
   on either hand's sheet, even as a number of feet.
9. A sheet has every shared step and every passage for its own hand, in order, and nothing that's
   meant for the other hand.
10. Each sheet's steps run 1, 2, 3 with no gap, and a reference always gives its step's number on
    that sheet.
11. A mistake on either sheet refuses the file in all three commands, whichever sheet I ask for.
12. After `--hand both` succeeds, the left-hand sheet is in the `-left` file and the right-hand sheet
    is in the `-right` file, both from the text that was just read.
13. Marking just the direction in a paired name, so that it flips, never silently gives the other sheet
    a name that isn't the partner.
14. When runs of `--hand both` to the same two files all succeed, both sheets are from one text.

## Other rules
- Pairs and widths hold for the whole file, wherever they're declared. One may be repeated, but not
  contradicted. Units are never converted, so 10 mm contradicts 1 cm.
- A part is in at most one pair, and the two share a width.
- Declarations and marks compare part names exactly, capitals included. A name can't contain `|` or
  `=`.
- A letter of any alphabet counts toward the two that let a name be listed in other capitals.
- Where several paired names start at one place, the longest is listed, and it takes in the others.
- A paired part's name isn't swapped inside a longer name in a mark, as in a distance on the
  `LA-100 cleat`. It's listed until that part has a pair of its own.
- A paired name may be spelled with whole direction marks, a side of the sofa included, by their words
  as they're written. So `{sofa left} post` is "left post" whatever the facing, and `{left} {front} leg`
  is "left front leg". A name that appears only after the flip, as LH-100 does from `{RH}-100`, isn't
  listed.
- A flip may give the partner in other capitals, or with other spaces and hyphens, unless that spelling
  is just another paired part's name.
- Inside a turn or a name, an invisible character such as a zero-width space counts as a hyphen.
- An abbreviation such as L/H or C.W. is also listed if a line is wrapped after its slash or a full
  stop. With only a space there, as in "L. H.", it isn't.
- A turn is the only word that's refused for being partly marked, so `up{right}` becomes "upleft".
  Its prefix isn't seen past punctuation, as in `*counter*-{clockwise}`.
- A measured name that has a direction in it and no pair, such as the `right-angle bracket`, is
  listed until the part is renamed.
- `{fixed sofa left corner}` is plain fixed words, and is printed as "sofa left corner". Only
  `{fixed sofa left} corner` is printed as the worker's hand. `{fixed sofa left}` with other capitals in
  "sofa", or another kind of space, is refused with that spelling.
- A facing never changes what flips, but only which hand a side of the sofa is printed as.
- A distance needs a width even if it keeps its number, so that a misspelled part can't go unswapped.
- A whole distance inside `{fixed …}` is refused, since `fixed` was probably meant for its edge. So
  are fixed words that start with a length from the left or the right, as in `{fixed 3" from left}`.
  The number may come before a later "from", as in `{fixed (from the top, 3 in from the left)}`.
- In fixed words, "right angle" and "right angles" name no side only with a single space or hyphen.
  So "right - angle", "right—angle" and "right-angled" still name one.
- What comes between a number and a distance is judged as it's printed, on both hands' sheets. So a
  declaration or an invisible character doesn't part them, and `{fixed -}` is a hyphen. Likewise
  `5 {fixed ft}` is feet, and so is `{step} ft`.
- A metric length with no exact decimal is written as a fraction, as in `3 1/3 mm`.
- A declaration that shares its line with printed text parts a turn or a name, as other marks do. The
  exception is a direction mark, which may be part of a name.
- A direction or a name that's wrapped into or out of a passage is listed whole, where it starts.
- What starts at one place on both sheets is listed once, as it reads where it reaches further.
- A distance from a fixed edge is refused after a number even in a passage, where it isn't
  recalculated. So is a partly marked turn, though it doesn't flip there.
- A passage that ends with another facing is refused at its `{end only}`, and one that's never closed
  at its opening mark. A mistake that's on both sheets is reported once.
- The warnings of `print --hand` give places in the file that was read, as `mirror`'s do.
- Mistakes are reported a kind at a time: malformed marks (the first on each line), misplaced
  passages and declarations in them, a passage's facing, partly marked turns, a missing facing,
  contradictory hands, contradictory pairs and widths, marks that can't be mirrored, steps' names,
  and then numbers that run into distances. `--hand` with no declared hand comes last.
- Input is UTF-8. Line endings and a byte-order mark are kept. A byte-order mark at the start isn't
  counted as a column.
- `--out` can't be the input's file, under any name, even if that's read by `- < FILE`. Where a pipe's
  text came from can't be known.
- With `--hand both`, OUT itself may be the input, since nothing is written there. If either sheet's
  file is the input, the run exits with 2 and writes neither.
- A sheet's name may be a symbolic link, which is followed, as `--out`'s is. If the two names lead to
  one file, the run exits with 2 and writes neither. Two hard links just become separate files.
- `--hand both` saves only to files, so a pipe at a sheet's name can't be written.
- The rule for the sheets' names has no exceptions, so `.sofa` gives `-left.sofa`, `sofa.` gives
  `sofa-left.`, and `sheets/` gives `sheets/-left`.
- Runs of `--hand both` that write to one folder take turns, by a lock on each folder that a sheet's
  file is really in. If the disk has no locks, or the user may not list the folder, a run goes ahead
  without one. Rule 14 then rests on reading the left sheet back, so the user has to be able to read it.
