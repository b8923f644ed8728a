# opposite-hand

A sofa frame factory builds each sectional with its arm on the left or on the right. The two frames
are mirror images, so their instructions differ in every side, turn, handed part and measurement.

This command lets the factory's writers keep one set of instructions for both. A writer puts marks in
braces around whatever depends on the hand. The command then prints a plain sheet for the workers who
build each frame. It flips sides and turns, swaps paired parts and recalculates distances, and it
lists any direction word that the writer forgot to mark.

## From one marked file to both sheets

Build the command in this folder, and move to a place where you can try it:

    stet build -o tmp/opposite-hand
    export PATH="$PWD/tmp:$PATH"
    cd tmp

Save this as `sofa.txt`. Its first three lines say that it's written for the left-hand frame, that two
arms are each other's mirror images, and how wide the rail is.

```
{hand left}
{pair LA-100 | RA-100}
{width front rail = 72 1/2 in}
{facing front}
{step}. Stand arm {part LA-100} at your {left}.
{step}. Drill {12 3/8 in from the fixed left end of the front rail}.
{step}. Tighten the screw clockwise.
```

Run `check` to see what nobody marked. It gives the line and the column of each word.

```
$ opposite-hand check sofa.txt
sofa.txt:7:27: warning: unmarked direction "clockwise"
```

Only the writer knows whether that word should flip. A screw tightens the same way on both frames, so
mark the word as fixed, by changing the last line to this:

```
{step}. Tighten the screw {fixed clockwise}.
```

Now `check` has nothing to list, and `print` can write both workers' sheets.

```
$ opposite-hand check sofa.txt
$ opposite-hand print sofa.txt --hand both -o sheet.txt
$ cat sheet-left.txt
Face the front of the frame.
1. Stand arm LA-100 at your left.
2. Drill 12 3/8 in from the left end of the front rail.
3. Tighten the screw clockwise.
$ cat sheet-right.txt
Face the front of the frame.
1. Stand arm RA-100 at your right.
2. Drill 60 1/8 in from the left end of the front rail.
3. Tighten the screw clockwise.
```

The arm and its side have changed. The hole is still measured from the left end, since that edge was
marked as fixed, so its distance was recalculated. There's a longer file to try in
[examples/left-arm.txt](examples/left-arm.txt).

## The marks

| Mark | Means | In the mirror |
|-|-|-|
| `{left}`, `{Clockwise}` | a direction as the worker sees it | flips, and keeps its capitals |
| `{sofa left}` | a side of the sofa, as seen from its front | flips |
| `{fixed clockwise}`, `{fixed right angle}` | any words that are the same for both hands | stays |
| `{fixed sofa left}` | the same side of the sofa for both hands | stays |
| `{facing front}` | what the worker faces from here on | stays |
| `{pair LA-100 \| RA-100}` | declares two parts to be mirror images | stays |
| `{part LA-100}` | one of a pair | becomes the other |
| `{width rail = 72 in}` | declares a part's size from left to right | stays |
| `{3 in from the left edge of the rail}` | a distance whose edge changes with the hand | 3 in from the right |
| `{3 in from the fixed left edge of the rail}` | a distance that's always taken from that edge | 69 in from the left |
| `{3 in from the top edge of the rail}` | a distance that doesn't run left to right | stays |
| `{hand left}` | declares which hand the file is written for | flips |
| `{only right}`, `{end only}` | open and close a passage for that hand's sheet alone | stay, with all between them |
| `{step}`, `{step glue}` | the next step's number, and a name for that step | stay |
| `{see glue}` | the number of the step with that name | stays |

A mark stays on one line. Write `{{` and `}}` for braces. Each mark has one spelling, so that it can
be restored, and any other is refused with the one to use. [The finer rules](#the-finer-rules) say
more about each.

## What's proved, checked and tested

Stet's compiler proves the main rules for every input. The mirror flips the marked sides and keeps the
fixed ones, a recalculated distance is exact, and each sheet numbers its own steps. That mirroring a
whole file twice restores it is checked on each run that mirrors it. Understanding the marks and
writing the files are mostly only tested. The three lists below say just where each of those ends.

### What's proved

The proofs cover the runs that finish, and start once the command line and the marks have been read.
It's only tested that those are understood rightly, so that `--hand left` means the left hand and
`{facing back}` the back, and that every well-written mark is accepted.

- Reading loses nothing: the prose and marks, spelled out again, are the input byte for byte.
- A part's partner is the one that the writer declared, and its width is the one declared for it or
  its partner. A later declaration never changes an earlier one. Declarations are refused as
  contradictory only if they are, or if they give one width in two units. The file's hand is the one
  that it declares, and a file that declares both is refused.
- Mirroring a mark twice restores it, and a mirrored mark can always be mirrored again.
- The mirror keeps passages, fixed words and directions, facings, pairs, widths, steps, references and
  unmarked prose unchanged and in order.
- Outside a passage, each marked side or turn that isn't fixed becomes its opposite, as does the hand,
  and a marked part becomes its partner. Which words are opposites, and how they're spelled, is only
  tested, against a list of them all.
- Outside a passage, a distance from a fixed left or right edge and its mirror image add up to exactly
  the declared width, and one whose edge flips keeps its number. In a passage or not, neither is
  longer than the width. A distance from the top, the front or the like isn't compared with anything.
- A distance on a part with no known width is refused, and so is a side of the sofa before any facing.
- A length is written exactly, with its own unit.
- A sheet has the prose and each mark's words in order, for the shared text and its own hand's
  passages, and nothing from the other hand's. Besides those it drops only declarations, the marks
  that open and close passages, and the lines that these leave blank.
- Each side of the sofa is printed as the hand that it's on for the latest facing on that sheet.
- A sheet's steps run 1, 2, 3 with no gap. Every reference on it gives the number of the step on that
  sheet that has its name.
- Outside passages, a marked side or turn is the same on both sheets only if it's fixed. If both sheets
  measure a hole from the worker's left, or both from the right, the two distances add up to the width.
  If one measures from the left and the other from the right, they're equal.
- The search finds every unmarked direction word under "What's listed", whatever its capitals, if it's
  outside a passage and nothing splits it. `check` passes only if nothing is found. Putting the text
  together for that search, and printing the list, are only tested.
- Refused instructions write no output. Whatever `mirror` writes is the mirror image of the text that
  it read, and whatever `print` writes is that text's sheet, or for the other hand, the mirror image's.
  Except for `--hand both`, it's only tested that the output does get written, and where you asked.
- If `--hand both` succeeds, it has saved each hand's sheet of the text that it read under that hand's
  file name. It saves nothing else, and prints nothing on standard output. It's only tested that those
  names get `-left` and `-right` correctly, that they lead to two separate files, and that runs at the
  same time take turns.

### What's checked on each run

Every run of `mirror`, and of `print` for the other hand or both, checks two things, and stops without
writing if either fails.

- The mirrored text is accepted, and reads back as the mirrored marks.
- Mirroring that text gives back the input byte for byte.

### What's only tested

These are tested too, besides what the list of proofs names.

- A partly marked turn is refused. So are a distance inside `{fixed …}`, a near miss such as
  `{fixed Sofa left}`, and a number or feet that run into a distance.
- A passage is refused if its mark is unmatched or shares its line, or if its file declares no hand.
- A file is refused for a mistake on the sheet that wasn't asked for.
- Every sound passage and step name is accepted.
- Paired parts are listed, with or without a marked direction in their names. So are directions that
  have spaces, hyphens or line breaks in them, and nothing else is listed.
- The messages are right, as are their lines and columns, and the exit code of a run that fails.
- The files are read and written rightly. `-o` writes each file all or nothing and never replaces the
  input, and a failed `--hand both` leaves what's described below.

## The finer rules

Look these up as you need them. [NOTES.md](NOTES.md) has the rules for rarer cases.

### Commands

| Command | What it does |
|-|-|
| `check FILE` | It lists what nobody marked. |
| `mirror FILE` | It writes the other hand's instructions, still marked. |
| `print FILE` | It writes the worker's sheet, with no marks, for the file's own hand. |
| `print FILE --hand left`, or `right` | It writes that hand's sheet. |
| `print FILE --hand both -o OUT` | It writes each hand's sheet to a file of its own. |

A file of `-` is standard input. `mirror` and `print` write to the file that `-o` or `--out` names, or
else to standard output. `mirror` lists unmarked words on standard error, and carries on. The exit code
is 1 if the instructions are refused or `check` lists anything, and 2 for a wrong command line or a
file that can't be read or written.

### The hand

The hand holds for the whole file, and may be repeated but not contradicted. `--hand` is refused if
the file declares no hand. With the file's own hand, it prints what plain `print` does. With the other,
it does `mirror`, with its warnings, and then `print`. Whichever sheet you ask for, a mistake on either
refuses the file in all three commands.

### Passages

The lines of a passage are printed on one hand's sheet alone.

    {hand left}
    {step arm}. Stand the arm up.
    {only right}
    {step}. Fit the power supply, with its cord to the left.
    {end only}
    {step}. Tighten the screws from step {see arm}.

Write a passage just as its worker will read it, whichever hand the file is for. `mirror` copies it
unchanged, marks and all, and nothing in it is listed. Its marks are otherwise checked and printed as
usual. `{only …}` and `{end only}` each stand alone on a line, which isn't printed. A passage needs
the file to declare its hand, and can't hold another passage, or declare a hand, a pair or a width.
It may change the facing if one came before it, but has to end with the facing that it began with.

### Steps

`{step}` counts from 1 on each sheet, and prints no full stop. `{see glue}` may come before or after
`{step glue}`, but every sheet that has the reference needs the step. A name may be used once on each
sheet, so a left passage and a right one can share it. Names are spelled and compared like parts'
names, and are never printed, mirrored or listed. These marks need no declared hand.

### Directions

These flip: left and right, alone or with -hand, most, ward or wards after them, clockwise and
counterclockwise, CW and CCW, LH and RH, LHS and RHS, LAF and RAF, LHF and RHF, and LSF and RSF. These
may be marked, but never flip and aren't listed: front, back, rear, top, bottom, up, down, forward,
backward, upward, downward, inward and outward.

Mark the whole of a turn. One that flips is refused if it comes straight after a letter from A to Z,
as in `a{cw}`, or after counter, anti or contra with only spaces, hyphens or line breaks between, as
in `counter-{clockwise}`. To turn a real counter, write `the {fixed counter} {clockwise}`.

### Facing

`print` turns a facing into a sentence, such as "Face the back of the frame.", and a side of the sofa
into the hand that it's on. So a facing has to come before the first side of the sofa.

| The worker is facing | `{sofa left}` is printed as |
|-|-|
| `front` | left |
| `back` | right |
| `upturned`: the frame is upside down, with its front toward the worker | right |
| `upturned back`: it's upside down, with its back toward the worker | left |

`{fixed sofa left} corner` is printed as the worker's hand too, but `{fixed sofa left corner}` is plain
fixed words, and is printed as "sofa left corner". `{fixed sofa left}` with other capitals in "sofa",
or with another kind of space, is refused with the spelling to use.

### Distances

Write `12 3/8 in` in lowest terms, or `314.5 mm` or `31 cm`. The edge can be an `edge`, an `end` or a
`side`, and can be the sofa's, as in `fixed sofa left end`. Its part is swapped if it's one of a pair.
The part needs a width even if the distance keeps its number, so that a misspelled part can't go
unswapped. A distance from the left or the right has to be in the width's unit, and no longer than it.

A distance locates a point, so measure to a block's center, or mark which of its faces you mean, as in
`its {left} face`. For something that's in the same place on both hands, mark only the direction:
`3 in from the {fixed left} edge`.

### Fixed words that look like a distance

A distance inside `{fixed …}` is refused, since `fixed` may have been meant for just its edge. That's
so for words that would be a distance mark without `fixed`, whatever their edge. It's also so for a
length from the left or the right in any wording, as in `{fixed 3" from left}`. Fixed words are taken
for such a length if all of these hold:

- They don't start with a letter.
- Their first word that isn't a unit is "from". So `{fixed 3rd hole from the left}` is accepted.
- They have a number, later a "from", and later still a side. That needn't be the first "from", so
  `{fixed (from the top, 3 in from the left)}` is refused, but `{fixed (from left to right)}` isn't.

"Right angle" and "right angles" name no side if they have a single space or hyphen, so
`{fixed 3 in from the top, at a right angle}` is printed as it's written. But "right - angle",
"right—angle" and "right-angled" do name one.

### Numbers before a distance

Keep other numbers apart from a distance that's recalculated. One from a fixed left or right edge,
the sofa's included, is refused if it comes after an unmarked digit from 0 to 9, with nothing between
them, or only spaces, hyphens and line breaks, or just one `.`, `,` or `/` and no space. Put the whole
number inside the mark, or part them with a word or a comma and a space. So `hole 2 {3 in …}` and
`12.{5 mm …}` are refused, while `hole 2, {3 in …}` and `2. {3 in …}` are accepted. A marked digit
doesn't count, so it's up to you to put a comma in `{part LA-100}, {3 in …}`. But a step's number
does, so `{step} {3 in …}` is refused and `{step}. {3 in …}` isn't.

Feet before such a distance are refused too. They're an unmarked digit and then `ft`, `ft.`, `foot`,
`feet`, `'`, `’` or `′` in any capitals, with only spaces, hyphens and line breaks, or nothing, on either
side of that unit. So `5 ft {3 in …}` and `5'-{3 in …}` are refused, while `the feet {3 in …}` and
`5 ft, {3 in …}` are accepted. **A range isn't caught:** in `10 to {12 in …}`, only the 12 is
recalculated. Mark each end as a distance.

### What's listed

`check` lists any word under "Directions" that flips, the other spellings below, and the name of a
paired part, if they're outside marks and passages. They're also listed in the name of a measured part
that has no pair, such as the `LA-100 cleat`. Mark a word as `fixed` to take it off the list, or give
the measured part a pair. Numbers outside marks aren't listed or changed.

The other spellings can't be marked to flip. They're anticlockwise, ACW, lefthand, righthand,
lefthanded, righthanded, lefty, righty, leftside, rightside, L/H, R/H, L.H., R.H., C.W. and C.C.W.
A direction is listed in any capitals, but only with no letter straight before or after it. The last
full stop is optional and isn't quoted, so "C.C.W." is listed once, as "C.C.W". A lone L or R, as in
"L-bracket", isn't listed, and nor are L/R and "LeftArm".

A part's name is listed whatever the capitals of its letters A to Z, and is quoted as it's written.
But a name with fewer than two letters, such as `A` or `A1`, needs its declared capitals, so that
"a 1/4 in bit" isn't listed. A letter or digit beside a name hides it, but only where the name's own
character at that end is a letter or digit too. So `#101` is listed in `Part#101`, and `arm (L)` in
`arm (L)x2`. But `#1010` and `2xLA-100` aren't listed, and nor are plurals such as `LA-100s`.

Marking just the direction in a paired name isn't enough, unless the flip gives its partner. So with
`{pair LH-100 | RH-200}`, `{LH}-100` is listed as "LH-100" until you write `{part LH-100}`. But
`{left} arm` isn't listed with `{pair left arm | right arm}`. Nor is a name whose marks don't flip, such
as `{fixed LH}-100`, `{top} rail` or one in a passage.

A spelled-out turn or a part's name is listed whole, whatever spaces, hyphens or line breaks are in
it, as in "counter-clockwise", "clock wise" or "LA 100". If a mark splits a word, only the parts
that are direction words are listed.

### Lines that meet

A number before a distance, a partly marked turn, and a wrapped direction or name are each judged on
both sheets. There, lines meet once the unprinted ones are gone: the other hand's passages, the lines
that open and close a passage, and those that only declare things.

### Both sheets in one run

`print FILE --hand both -o OUT` writes what `--hand left` and `--hand right` print, each to a file of
its own. It needs `-o`, prints nothing on standard output, and lists unmarked words once.

The names are OUT with `-left` and `-right` before its extension, which starts at the last full stop
after the last slash. So `sheets/sofa.v2.txt` gives `sheets/sofa.v2-left.txt`, and `rev.2/sofa` gives
`rev.2/sofa-left`. That rule has no exceptions, so `.sofa` gives `-left.sofa`, `sofa.` gives
`sofa-left.`, and `sheets/` gives `sheets/-left`.

Files with those names are replaced without asking, and folders aren't created. Neither sheet is
written if FILE is refused. If either name leads to FILE, or both lead to one file, the run exits with
2 and writes neither. OUT itself may be FILE, since nothing is written there.

If a sheet can't be written, the run exits with 2 and names that file. Each file is replaced whole or
not at all, and the left one goes first:

| If this can't be written | The other sheet |
|-|-|
| the `-left` file | isn't touched |
| the `-right` file | is already the new one, unless the trouble was seen before anything was written |

So after a run that fails or is cut off, **the left sheet may be new while the right one is still last
revision's.** Mend the cause and run it again before you hand out either.

Runs that write to one folder at the same time take turns, whatever names or links lead each run there.
They do that by a lock on each folder that a sheet's file is really in. Both sheets are then from one
text, but **either text may win,** even the older one.

If the disk has no locks, or the user may not list the folder, a run goes ahead without one. It reads
its left sheet back, and exits with 2 if another run has replaced it. So there the user has to be able
to read that sheet, or two runs could both succeed and leave a sheet from each text.
