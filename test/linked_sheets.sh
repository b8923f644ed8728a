#!/bin/sh
# Each hand's sheet ends up under its own name, or neither is written. This needs real links.
status=0

# Usage: try SETUP EXIT_CODE WHAT_THE_TWO_NAMES_THEN_HOLD
try() {
  rm -rf sheets line
  mkdir sheets line
  (cd sheets && eval "$1")

  echo '{hand left}{left}' | "$PROGRAM" print - --hand both -o ./sheets/./s 2> /dev/null
  code=$?
  held=$(cat sheets/s-left sheets/s-right 2> /dev/null | tr '\n' ' ')
  if [ "$code" != "$2" ] || [ "$held" != "$3" ]; then
    echo "after $1: exited with $code, and the sheets read: $held"
    status=1
  fi
}

for links in \
  'ln -s s-right s-left' \
  'ln -s ../sheets/s-left s-right' \
  'ln -s ../line/a s-left; ln -s "$PWD/../line/a" s-right' \
  'ln -s a s-left; ln -s b a; ln -s s-right b'
do
  try "$links" 2 ''
  try "$links; echo old > s-left" 2 'old old '
done

try 'echo old > s-left; ln s-left s-right' 0 'left right '

# A link to a line's own folder is followed, so that the line gets the new sheet.
try 'echo old > ../line/a; ln -s ../line/a s-left; ln -s ../line/b s-right' 0 'left right '
[ "$(cat line/a line/b | tr '\n' ' ')" = 'left right ' ] || { echo "a link was replaced"; status=1; }

# Runs at the same time take turns, though each reaches the two files by its own names.
rm -rf sheets line
mkdir sheets crossed line other
ln -s ../other/s-right line/
ln -s ../line/s-left ../line/s-right sheets/
ln -s ../other/s-right crossed/s-left
ln -s ../line/s-left crossed/s-right
for try in $(seq 30); do
  runs=
  for folder in sheets crossed line; do
    echo "{hand left}$folder" | timeout 20 "$PROGRAM" print - --hand both -o "$folder/s" &
    runs="$runs $!"
  done

  for run in $runs; do wait "$run" || { echo "a run failed in try $try"; status=1; }; done
  cmp -s line/s-left other/s-right || { echo "try $try left a sheet from each text"; status=1; }
  [ $status = 0 ] || break
done

exit $status
