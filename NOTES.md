# Notes

## Rules that must always hold
1. If one hand is accepted, so is the other, and mirroring twice gives me back my marked text, byte
   for byte.
2. What I marked as fixed never flips, and what I didn't mark is never changed.
3. Outside a passage, every marked side, turn and handed part becomes its opposite, whichever way
   the worker faces. A passage is copied unchanged.
4. A hole outside a passage lands exactly at the mirror image of where it was, with no rounding. If
   its edge is fixed, it's still measured from that edge. No hole is off the side of its part.
5. A mistake on either sheet, such as a distance on a part with no known width, refuses the file in all
   three commands, whichever sheet I ask for. Refused instructions write nothing.
6. I'm told of every direction word that nobody marked, however the lines are wrapped on either
   sheet, unless it's all inside a passage.
7. Marking just the direction in a paired name, so that it flips, never silently gives the other sheet
   a name that isn't the partner.
8. A number that I left outside a mark, or a step's number, never runs into a recalculated distance,
   on either hand's sheet, even as a number of feet.
9. A sheet has every shared step and every passage for its own hand, in order, and nothing that's
   meant for the other hand.
10. Each sheet's steps run 1, 2, 3 with no gap, and a reference always gives its step's number on
    that sheet.
11. Neither `--out` nor a sheet of `--hand both` ever replaces the file that's being read, under any
    name, even if that's read by `- < FILE`.
12. After `--hand both` succeeds, the left-hand sheet is in the `-left` file and the right-hand sheet
    is in the `-right` file, both from the text that was just read. If several runs to the same two
    files all succeed, both sheets are from one of their texts.

## Other rules

### Parts and lengths
- Pairs and widths hold for the whole file, wherever they're declared. One may be repeated, but not
  contradicted. Units are never converted, so 10 mm contradicts 1 cm.
- A part is in at most one pair, and the two share a width.
- Declarations and marks compare part names exactly, capitals included. A name can't contain `|` or
  `=`.
- The name of a measured part with no pair is never changed, even if it has a paired name or a
  direction in it. So the `LA-100 cleat` or the `right-angle bracket` is listed until it's renamed or
  paired.
- A metric length with no exact decimal is written as a fraction, as in `3 1/3 mm`.

### What's next to what
- What comes between a number and a distance is judged as it's printed. So a declaration or an
  invisible character doesn't part them, and `{fixed -}` is a hyphen. Likewise `5 {fixed ft}` is feet,
  and so is `{step} ft`.
- A declaration that shares its line with printed text does part a turn or a name, as other marks do.
  The exception is a direction mark, which may be part of a name.
- Inside a turn or a name, an invisible character such as a zero-width space counts as a hyphen.
- A turn is the only word that's refused for being partly marked, so `up{right}` becomes "upleft".
  Its prefix isn't seen past punctuation, as in `*counter*-{clockwise}`.
- A distance from a fixed edge is refused after a number even in a passage, where it isn't
  recalculated. So is a partly marked turn, though it doesn't flip there.

### What's listed
- A letter of any alphabet counts toward the two that let a name be listed in other capitals.
- Where several paired names start at one place, the longest is listed, and it takes in the others.
  Likewise, what starts at one place on both sheets is listed once, as it reads where it reaches further.
- A paired name may be spelled with whole direction marks, a side of the sofa included, by their words
  as they're written. So `{sofa left} post` is "left post" whatever the facing, and `{left} {front} leg`
  is "left front leg". A name that appears only after the flip, as LH-100 does from `{RH}-100`, isn't
  listed.
- A flip may give the partner in other capitals, or with other spaces and hyphens, unless that spelling
  is just another paired part's name.
- An abbreviation such as L/H or C.W. is also listed if a line is wrapped after its slash or a full
  stop. With only a space there, as in "L. H.", it isn't.
- A direction or a name that's wrapped into or out of a passage is listed whole, where it starts.

### Messages
- Mistakes are reported a kind at a time: malformed marks (the first on each line), misplaced
  passages and declarations in them, a passage's facing, partly marked turns, a missing facing,
  contradictory hands, contradictory pairs and widths, marks that can't be mirrored, steps' names,
  and then numbers that run into distances. `--hand` with no declared hand comes last.
- A passage that ends with another facing is refused at its `{end only}`, and one that's never closed
  at its opening mark. A mistake that's on both sheets is reported once.
- The warnings of `print --hand` give places in the file that was read, as `mirror`'s do.

### Files
- Input is UTF-8. Line endings and a byte-order mark are kept. A byte-order mark at the start isn't
  counted as a column.
- Where a pipe's text came from can't be known, so `--out` may replace the file that it came from.
- A sheet's name may be a symbolic link, which is followed, as `--out`'s is. Two sheets that are hard
  links to one file just become separate files.
- `--hand both` saves only to files, so a pipe at a sheet's name can't be written.
