#!/bin/sh
# Each example in README.md prints just what's shown. An example is an indented block that begins
# with `$ ` and its command.
set -eu
top="$(dirname "$0")/.."
mkdir tmp examples
cp "$PROGRAM" tmp/main
cp "$top"/examples/*.json examples

# Blank lines are held back, since those at the end of a block aren't part of it.
awk '
  /^    \$ / { shown = 1; blanks = "" }
  /^$/ { blanks = blanks "\n"; next }
  !/^    / { shown = 0 }
  shown { print blanks substr($0, 5); blanks = "" }
' "$top/README.md" > shown

sed -n 's/^\$ //p' shown > commands
test -s commands
while read -r command; do
  echo "\$ $command"
  sh -c "$command"
done < commands > printed
diff shown printed
