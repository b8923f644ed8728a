#!/bin/sh
# The marked text is never replaced by what's made from it. This needs real redirects and links.
marked='{hand left}Go {left}.'
status=0

# Usage: try COMMAND INPUT OUTPUT EXIT_CODE
try() {
  rm -f ./*.txt
  echo "$marked" > marked.txt
  cp marked.txt copy.txt
  ln marked.txt hard_link.txt
  ln -s marked.txt link.txt
  ln -s marked.txt a-left.txt
  ln marked.txt b-right.txt

  eval '"$PROGRAM"' "$1 $2 -o $3" 2> /dev/null
  code=$?
  if [ "$code" != "$4" ] || [ "$(cat marked.txt)" != "$marked" ]; then
    echo "$1 $2 -o $3: exited with $code, and the input reads: $(cat marked.txt)"
    status=1
  fi
}

for command in mirror print; do
  for input in marked.txt link.txt '- < marked.txt' '- < link.txt' '/dev/stdin < marked.txt'; do
    for same in marked.txt ./marked.txt link.txt hard_link.txt; do
      try "$command" "$input" "$same" 2
    done

    for other in copy.txt new.txt; do
      try "$command" "$input" "$other" 0
      grep -q 'Go {right}\.\|Go left\.' "$other" || { echo "$other wasn't written"; status=1; }
    done
  done
done

for input in marked.txt link.txt '- < marked.txt' '/dev/stdin < marked.txt'; do
  try 'print --hand both' "$input" a.txt 2
  try 'print --hand both' "$input" b.txt 2
  try 'print --hand both' "$input" marked.txt 0
done

exit $status
