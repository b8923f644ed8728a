#!/bin/sh
# The marked text is never replaced by what's made from it. This needs real redirects and links.
marked='Go {left}.'

echo "$marked" > marked.txt
"$PROGRAM" print - -o marked.txt < marked.txt
if [ "$(cat marked.txt)" != "$marked" ]; then
  echo "the marked text became: $(cat marked.txt)"
  exit 1
fi
