#!/bin/sh
# Runs the built program, $PROGRAM, on real pipes and on a long manual.
set -e

{
  echo '{pair LA | RA} {width LA = 72 1/2 in} {facing back}'
  seq 50000 | sed 's|$|. Fit {part LA} {sofa left}, {12 3/8 in from the fixed left end of the LA}.|'
} > left.txt

"$PROGRAM" mirror left.txt -o right.txt
step='Fit {part RA} {sofa right}, {60 1/8 in from the fixed left end of the RA}.'
test "$(grep -cF "$step" right.txt)" = 50000
cat right.txt | "$PROGRAM" mirror - | cmp - left.txt

"$PROGRAM" check right.txt
"$PROGRAM" print right.txt > sheet.txt
test "$(tail -n 1 sheet.txt)" = '50000. Fit RA left, 60 1/8 in from the left end of the RA.'

# Each sheet numbers its own steps, however many passages and references there are.
{
  echo '{hand left}'
  seq 20000 | sed 's|.*|{step s&}. See {see p&}.\
{only left}\
{step p&}. Pin.\
{end only}\
{only right}\
{step}. Power.\
{step p&}. Hook.\
{end only}|'
} > steps.txt

"$PROGRAM" check steps.txt
"$PROGRAM" print steps.txt --hand left > sheet.txt
test "$(tail -n 2 sheet.txt | tr '\n' ' ')" = '39999. See 40000. 40000. Pin. '
"$PROGRAM" print steps.txt --hand right > sheet.txt
test "$(tail -n 3 sheet.txt | tr '\n' ' ')" = '59998. See 60000. 59999. Power. 60000. Hook. '

# Both sheets may go to a folder outside the working one, which only the built program limits.
mkdir elsewhere
top=$PWD
(cd elsewhere && "$PROGRAM" print - --hand both -o "$top/both.txt" < ../steps.txt)
cmp both-right.txt sheet.txt
"$PROGRAM" print steps.txt | cmp - both-left.txt
