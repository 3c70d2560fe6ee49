#!/bin/sh
# README.md's programs print what it says that they do.
set -eu

mkdir -p tmp
folder=$(mktemp -d tmp/readme_examples.XXXXXX)
trap 'rm -r "$folder"' EXIT

# Prints the first block in language $2 that comes after heading $1.
block() {
  sed -n "/^## $1\$/,\$p" README.md | sed -n "/^\`\`\`$2\$/,\$p" | sed -e 1d -e '/^```$/,$d'
}

# The program under heading $1 has to print $2.
check() {
  test -n "$2"
  block "$1" stet | sed 's|local/polynomials|polynomials|' > "$folder/example.stet"
  stet run "$folder/example.stet" > "$folder/printed.txt"
  printf '%s\n' "$2" | diff - "$folder/printed.txt"
}

check "A first program" "$(block "A first program" text)"

# These give what they print in their comments.
for heading in "Groups of formulas that agree" "Formulas that aren't zero" "Whether a model can hold"; do
  check "$heading" "$(block "$heading" stet | sed -n 's|.*Console.print(.*)  // ||p')"
done
