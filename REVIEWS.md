# Reviews

## 2027-01-08, at 7836bfa
One small bug, in what's listed. I found no wrong flip, distance or step number, and no panic.

### Bug: a paired name that starts with a sign isn't listed after a word

    {hand left}
    {pair #101 | #102}
    Fit Part#101.

- **Right answer:** `check` lists `#101` at 3:9 and exits with 1, and `print --hand right` warns of it.
  README.md lists "the name of a paired part" outside marks and passages, and none of its exceptions
  fits. The name isn't part of a longer word or number: with `{pair 101 | 102}`, the same line is listed.
- **What it did:** `check` prints nothing and exits with 0. `print --hand right` prints "Fit Part#101."
  with no warning, so the right-hand sheet names the left-hand part.
- `P/N#102` is missed too. `Part #101` is listed.

### For the owner to decide
Most of these are gaps that README.md or NOTES.md names. Each was tried, and exits with 0 and no
warning unless it says otherwise. The rail is 72 in wide, and `…` is "from the fixed left end of the rail".

1. **A number outside the mark can still change how a distance reads.** There's no unit for feet, so
   the first of these is a likely thing to write.

   | Written | The other hand's sheet |
   |-|-|
   | `5 ft {3 in …}`, `5'-{3 in …}` | 5 ft 69 in, 5'-69 in (the hole is at 9 in) |
   | `10 to {12 in …}` | 10 to 60 in |
   | `.{5 in …}` | .67 in |
   | `**12** {3/8 in …}` | `**12** 71 5/8 in` |
   | `Hole {fixed 2} {71 5/8 in …}` | Hole 2 3/8 in |
   | `{part LA-100} {71 5/8 in …}` | RA-100 3/8 in |

2. **Punctuation or a declaration hides a turn's prefix.** `*counter*-{clockwise}` becomes
   `*counter*-counterclockwise`. The same happens to `counter-` and `{clockwise}` on two lines that each
   start with `> `. A declaration between the two does it too, which the owner has chosen to leave.
3. **Some handed words aren't listed,** and so are the same on both sheets: `2xLA-100`, `LA-100s`,
   `LA_100`, `LA-` and `100` on two `> ` lines, `L. H.`, `LeftArm`, and `ärmel A` for `Ärmel A`.
   README.md doesn't say that a letter or a digit straight before a name hides it.
4. **A pipe can lose a file.** `cat m.txt | opposite-hand print - -o m.txt` replaces the marked text
   with its sheet. And if `mirror` refuses in `opposite-hand mirror bad.txt | opposite-hand print - -o
   sheet.txt`, its error is shown, but `print` empties last revision's sheet and exits with 0.
5. **A line can still get last revision's sheet.** A hard link to `sofa-left.txt` in another folder
   keeps the old text. And if the `-right` file can't be written, the run exits with 2 and leaves a new
   left sheet beside the old right one, even when that name is a folder, which could be seen beforehand.
6. **Nothing in a passage is listed.** A step that's pasted into `{only right}` from the left-hand text
   keeps its "LA-100 at the left".
7. **Near misses become plain fixed words.** Facing the back, `{fixed sofa left}` is printed as "right",
   but `{fixed Sofa left}` and `{fixed sofa left corner}` still say "left".
   `{fixed about 3 in from the left end of the rail}` is accepted, and stays at 3 in.
8. **`--hand both` waits without limit for anyone's lock on the folder.** So a job that's wrapped as
   `flock sheets opposite-hand print … --hand both -o sheets/sofa.txt` hangs. It says why after 10 s.

### What I tried
- 3,000 generated manuals against a model of my own, with pairs, fractions, facings, passages, steps and
  CRLF. Each hand's sheet, `--hand both` and mirroring twice all matched.
- 15,000 random mixes of marks, pieces of words and invisible characters. None panicked. For those that
  were accepted, the round trip, the warnings' places and the sheets from either hand's file agreed.
- Odd names for `-o`, links, pipes, devices, a full disk, a missing folder, the input under other names,
  60 pairs of runs at once, and 60 runs with a kill timed to cut them off. No sheet was left partly
  written, and no two runs left a sheet from each.
- Files of up to 9 MB in 18 shapes, such as one long line or 200,000 passages, took under 4 s each. The
  exception was a part with a 2,000-character name in text that keeps repeating it, which I stopped
  after 40 s. No real manual has that.

## 2027-01-08, second review, at ee6b601
Three small bugs. I found no wrong flip, distance or step number, and no panic. The `Part#101` bug
above is still there.

### Bug 1: two runs at once can leave a sheet from each, if the sheets' names are links

    mkdir sheets line
    ln -s ../line/sofa-left.txt ../line/sofa-right.txt sheets/
    echo '{hand left}Revision 1' > 1.txt
    echo '{hand left}Revision 2' > 2.txt
    opposite-hand print 1.txt --hand both -o sheets/sofa.txt &
    opposite-hand print 2.txt --hand both -o line/sofa.txt; wait

- **Right answer:** both files in `line/` hold one revision. NOTES.md says that a link at a sheet's name
  is followed, and that runs that write to one folder take turns. Its rule 12, which is the ticket's
  "must hold", says that both sheets are from the text that was just read.
- **What it did:** in 74 of 300 tries, one sheet said "Revision 1" and the other "Revision 2". Both runs
  exited with 0 and said nothing. With `-o sheets/sofa.txt` for both runs, it never happened in 300.
- Two folders that each have links to the same two files do it too, in 116 of 300 tries.

### Bug 2: a paired name that ends with a sign isn't listed before a letter

    {pair arm (L) | arm (R)}
    Fit arm (L)x2.

- **Right answer:** `arm (L)` is listed at 2:5. README.md lists the name of a paired part, and this is
  no plural and no part of a longer word. `arm(L),` is listed.
- **What it did:** it isn't listed, so the other hand gets "Fit arm (L)x2." with no warning. It's the
  first review's bug, at the name's other end.

### Bug 3: some fixed words are refused as a distance from the left or the right, though they aren't one

    Number the slats {fixed (from left to right)}.
    Drill {fixed 3 in from the top, at a right angle}.

- **Right answer:** both are accepted and stay as they are. README.md allows "any words" in `{fixed …}`
  but a distance. NOTES.md spells that out as a whole distance, or words that start with a length from
  the left or the right. The first line has no length, and the second's is from the top.
- **What it did:** each refuses the file with 1, and says `put "fixed" before the edge`, which doesn't
  apply. So do `{fixed "from left to right"}` and `{fixed *from the left*}`.
- Nothing wrong is printed, and `({fixed from left to right})` is accepted.

### For the owner to decide
These are in addition to the first review's. Each exits with 0 and no warning.

1. **An older revision can win.** If two runs of `--hand both` are waiting for the folder, they go in
   either order. With the file edited between their starts, the older text ended up on both sheets in 6
   of 10 tries. I held the folder's lock to make them wait.
2. **Marking just the direction in a part's name takes the name off the list.** With
   `{pair LH-100 | RH-200}`, `check` lists both "LH" and "LH-100". Write `{LH}-100`, and `check` passes,
   but the other sheet says "RH-100", which isn't the partner.
3. **A typed step number goes wrong on one sheet.** "Clamp what you glued in step 2" isn't listed, even
   where a passage makes the gluing step 3 on the other sheet.
4. **A step's number can run into a distance that isn't recalculated.** As step 2,
   `{step} {3/8 in from the left end of the rail}` prints "2 3/8 in from the left end of the rail".
5. **Text from a word processor can look right and be missed.** A name that's declared as `sitter's arm`
   isn't listed with a curly apostrophe, nor `côté A` with its accents as separate characters, nor
   "left" with a soft hyphen in it. With a no-break space after "sofa", `{fixed sofa left}` is plain
   words, and says "sofa left" to a worker who faces the back and should read "right".
6. **Full stops hide some directions.** L.A.F., R.A.F. and L.S.F. aren't listed, though L.H. is. `C.{CW}`
   is accepted, and mirrors to `C.{CCW}`.
7. **A page break can be lost.** A form feed at the start of a line that only declares something, or
   opens a passage, is dropped from the sheet with that line.

### What I tried
The first review modeled the sheets, so I modeled what's refused and what's listed. All of it matched:
- All 66,429 files of up to five lines, from nine kinds: passage marks, facings, a side of the sofa, a
  named step, a reference and a pair.
- 20,000 texts with numbers near a distance, and 30,000 for the exact places that `check` lists. They
  had passages, declarations, wrapped words and CRLF.

I also tried these, and found nothing more:
- File permissions, which the first review left out, in a process without root's right to ignore them:
  read-only sheets and folders, a folder that can't be listed, and an unreadable input. What was left
  matched README.md's table, and replaced files kept their modes. I didn't try another user's files.
- Closed and full standard streams, limits on file size and open files, looping links, repeated options,
  and names for `-o` with `..`, bytes that aren't UTF-8, or the greatest length.
- 17 large or extreme files of up to 9 MB, such as 50,000 pairs, 200,000 mistakes or a 20,000-digit
  length. None took over 2 s or 500 MB.
