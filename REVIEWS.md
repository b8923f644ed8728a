# Reviews

## 2027-01-08, at 7836bfa
One small bug, in what's listed. I found no wrong flip, distance or step number, and no panic.

### Bug: a paired name that starts with a sign isn't listed after a word

    {hand left}
    {pair #101 | #102}
    Fit Part#101.

- **Right answer:** `check` lists `#101` at 3:9 and exits with 1, and `print --hand right` warns of it.
  README.md lists "the name of a paired part" outside marks and passages, and none of its exceptions
  fits. The name isn't part of a longer word or number: with `{pair 101 | 102}`, the same line is listed.
- **What it did:** `check` prints nothing and exits with 0. `print --hand right` prints "Fit Part#101."
  with no warning, so the right-hand sheet names the left-hand part.
- `P/N#102` is missed too. `Part #101` is listed.

### For the owner to decide
Most of these are gaps that README.md or NOTES.md names. Each was tried, and exits with 0 and no
warning unless it says otherwise. The rail is 72 in wide, and `…` is "from the fixed left end of the rail".

1. **A number outside the mark can still change how a distance reads.** There's no unit for feet, so
   the first of these is a likely thing to write.

   | Written | The other hand's sheet |
   |-|-|
   | `5 ft {3 in …}`, `5'-{3 in …}` | 5 ft 69 in, 5'-69 in (the hole is at 9 in) |
   | `10 to {12 in …}` | 10 to 60 in |
   | `.{5 in …}` | .67 in |
   | `**12** {3/8 in …}` | `**12** 71 5/8 in` |
   | `Hole {fixed 2} {71 5/8 in …}` | Hole 2 3/8 in |
   | `{part LA-100} {71 5/8 in …}` | RA-100 3/8 in |

2. **Punctuation or a declaration hides a turn's prefix.** `*counter*-{clockwise}` becomes
   `*counter*-counterclockwise`. The same happens to `counter-` and `{clockwise}` on two lines that each
   start with `> `. A declaration between the two does it too, which the owner has chosen to leave.
3. **Some handed words aren't listed,** and so are the same on both sheets: `2xLA-100`, `LA-100s`,
   `LA_100`, `LA-` and `100` on two `> ` lines, `L. H.`, `LeftArm`, and `ärmel A` for `Ärmel A`.
   README.md doesn't say that a letter or a digit straight before a name hides it.
4. **A pipe can lose a file.** `cat m.txt | opposite-hand print - -o m.txt` replaces the marked text
   with its sheet. And if `mirror` refuses in `opposite-hand mirror bad.txt | opposite-hand print - -o
   sheet.txt`, its error is shown, but `print` empties last revision's sheet and exits with 0.
5. **A line can still get last revision's sheet.** A hard link to `sofa-left.txt` in another folder
   keeps the old text. And if the `-right` file can't be written, the run exits with 2 and leaves a new
   left sheet beside the old right one, even when that name is a folder, which could be seen beforehand.
6. **Nothing in a passage is listed.** A step that's pasted into `{only right}` from the left-hand text
   keeps its "LA-100 at the left".
7. **Near misses become plain fixed words.** Facing the back, `{fixed sofa left}` is printed as "right",
   but `{fixed Sofa left}` and `{fixed sofa left corner}` still say "left".
   `{fixed about 3 in from the left end of the rail}` is accepted, and stays at 3 in.
8. **`--hand both` waits without limit for anyone's lock on the folder.** So a job that's wrapped as
   `flock sheets opposite-hand print … --hand both -o sheets/sofa.txt` hangs. It says why after 10 s.

### What I tried
- 3,000 generated manuals against a model of my own, with pairs, fractions, facings, passages, steps and
  CRLF. Each hand's sheet, `--hand both` and mirroring twice all matched.
- 15,000 random mixes of marks, pieces of words and invisible characters. None panicked. For those that
  were accepted, the round trip, the warnings' places and the sheets from either hand's file agreed.
- Odd names for `-o`, links, pipes, devices, a full disk, a missing folder, the input under other names,
  60 pairs of runs at once, and 60 runs with a kill timed to cut them off. No sheet was left partly
  written, and no two runs left a sheet from each.
- Files of up to 9 MB in 18 shapes, such as one long line or 200,000 passages, took under 4 s each. The
  exception was a part with a 2,000-character name in text that keeps repeating it, which I stopped
  after 40 s. No real manual has that.
