#!/bin/sh
# Runs the commands of README.md's example, and checks that each prints just what's shown there.
set -eu

project=$(dirname "$0")/..
mkdir example tmp
cp "$project"/example/* example
cp "$PROGRAM" tmp/main

# The example is the indented lines of its section. Blank lines aren't compared.
sed -n '/^## An example/,/^## /s/^    //p' "$project/README.md" > shown
sed -n 's/^\$ //p' shown > commands
test -s commands

while read -r command; do
  printf '$ %s\n' "$command"
  sh -c "$command" < /dev/null
done < commands > printed
grep . printed | diff shown -
