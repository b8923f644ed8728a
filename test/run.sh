#!/bin/sh
# Runs the built program, $PROGRAM, on real pipes and on a long manual.
set -e

{
  echo '{pair LA | RA} {width LA = 72 1/2 in} {facing back}'
  seq 50000 | sed 's|$|. Fit {part LA} {sofa left}, {12 3/8 in from the fixed left end of the LA}.|'
} > left.txt

"$PROGRAM" mirror left.txt -o right.txt
step='Fit {part RA} {sofa right}, {60 1/8 in from the fixed left end of the RA}.'
test "$(grep -cF "$step" right.txt)" = 50000
cat right.txt | "$PROGRAM" mirror - | cmp - left.txt

"$PROGRAM" check right.txt
"$PROGRAM" print right.txt > sheet.txt
test "$(tail -n 1 sheet.txt)" = '50000. Fit RA left, 60 1/8 in from the left end of the RA.'
