# opposite-hand

Rewrites marked assembly instructions for the mirror-image product. It flips sides and turns, swaps
paired parts, recalculates distances from fixed edges, and lists direction words that nobody marked.

    stet build -o tmp/opposite-hand
    export PATH="$PWD/tmp:$PATH"

    opposite-hand check examples/left-arm.txt                         # list what nobody marked
    opposite-hand mirror examples/left-arm.txt -o tmp/right-arm.txt   # the other hand, still marked
    opposite-hand print tmp/right-arm.txt                             # the worker's sheet, unmarked

On a front rail that's 72 1/2 in wide, `mirror` turns the first two lines into the last two:

    1. Stand arm {part LA-100} at your {left}, with its staples {up}.
    2. Drill {12 3/8 in from the fixed left end of the front rail}.

    1. Stand arm {part RA-100} at your {right}, with its staples {up}.
    2. Drill {60 1/8 in from the fixed left end of the front rail}.

A file of `-` is standard input, and without `-o` the result goes to standard output. `mirror` lists
unmarked words on standard error, and carries on. The exit code is 1 if the instructions are refused
or `check` lists anything, and 2 for a wrong command line or a file that can't be read or written.

## Marks

| Mark | Means | In the mirror |
|-|-|-|
| `{left}`, `{Clockwise}` | a direction as the worker sees it | flips, and keeps its capitals |
| `{sofa left}` | a side of the sofa, as seen from its front | flips |
| `{fixed clockwise}`, `{fixed right angle}` | any words that are the same for both hands | stays |
| `{fixed sofa left}` | the same side of the sofa for both hands | stays |
| `{facing front}` | what the worker faces from here on | stays |
| `{pair LA-100 \| RA-100}` | declares two parts to be mirror images | stays |
| `{part LA-100}` | one of a pair | becomes the other |
| `{width rail = 72 in}` | declares a part's size from left to right | stays |
| `{3 in from the left edge of the rail}` | a distance whose edge changes with the hand | 3 in from the right |
| `{3 in from the fixed left edge of the rail}` | a distance that's always taken from that edge | 69 in from the left |
| `{3 in from the top edge of the rail}` | a distance that doesn't run left to right | stays |

A mark stays on one line. Write `{{` and `}}` for braces. Each mark has one spelling, so that it can
be restored, and any other is refused with the one to use.

**Directions.** These flip: left and right, alone or with -hand, most, ward or wards after them,
clockwise and counterclockwise, CW and CCW, LH and RH, LHS and RHS, LAF and RAF, and LHF and RHF.
These may be marked, but never flip and aren't listed: front, back, rear, top, bottom, up, down,
forward, backward, upward, downward, inward and outward.

Mark the whole of a turn. One that flips is refused if it touches a letter, as in `a{cw}`, or comes
after counter, anti or contra with only spaces, hyphens or line breaks between, as in
`counter-{clockwise}`. To turn a real counter, write `the {fixed counter} {clockwise}`.

**Facing.** `print` turns a facing into a sentence, such as "Face the back of the frame.", and a side
of the sofa into the hand that it's on. So a facing has to come before the first side of the sofa.

| The worker is facing | `{sofa left}` is printed as |
|-|-|
| `front` | left |
| `back` | right |
| `upturned`: the frame is upside down, with its front toward the worker | right |
| `upturned back`: it's upside down, with its back toward the worker | left |

**Distances.** Write `12 3/8 in` in lowest terms, or `314.5 mm` or `31 cm`. The edge can be an
`edge`, an `end` or a `side`, and can be the sofa's, as in `fixed sofa left end`. Its part needs a
width, and is swapped if it's one of a pair. A distance from the left or the right has to be in the
width's unit, and no longer than it. A distance locates a point, so measure to a block's center, or
mark which of its faces you mean, as in `its {left} face`. For something that's in the same place on
both hands, mark only the direction: `3 in from the {fixed left} edge`.

**What's listed.** Any word above that flips, the other spellings anticlockwise, ACW, lefthand,
righthand, lefthanded, righthanded, lefty and righty, and the exact name of a paired part, if they're
outside a mark. Direction words are also listed in the name of a measured part that has no pair. Mark
a word as `fixed` to take it off the list. Numbers outside marks aren't listed or changed. A turn
with spaces or hyphens in it, such as "counter-clockwise" or "clock wise", is listed whole. A word
that's split by a mark or a line break is only listed for the parts that are directions themselves.

## What's proved, checked and tested

Proved, of the marks once they've been read:
- Mirroring a mark twice restores it, and a mirrored mark can always be mirrored again.
- Fixed marks, facings, declarations and unmarked prose come out unchanged and in order.
- Every other side and turn becomes its opposite, and a paired part becomes its partner.
- A distance from a fixed left or right edge and its mirror image add up to exactly the part's
  width. One whose edge flips keeps its number. Neither is longer than the width.
- A distance on a part with no known width is refused.
- No output is written unless the instructions were read without a refusal.

Checked on every run of `mirror`: mirroring its output gives back the text that it read, as rebuilt
from its prose and marks.

Only tested: reading and spelling marks and numbers, that the rebuilt text is the input byte for
byte, finding a part's declared width and partner, which words are opposites, the printed sheet, the
list of unmarked words, and that `-o` writes all or nothing.
