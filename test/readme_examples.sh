#!/bin/sh
# README.md's programs under these headings print what their comments say.
set -eu

mkdir -p tmp
folder=$(mktemp -d tmp/readme_examples.XXXXXX)
trap 'rm -r "$folder"' EXIT

for heading in "Groups of formulas that agree" "Formulas that aren't zero" "Whether a model can hold"; do
  sed -n "/^## $heading\$/,/^\`\`\`\$/p" README.md | sed -n '/^import /,$p' |
    sed -e '/^```/d' -e 's|local/polynomials|polynomials|' > "$folder/example.stet"
  sed -n 's|.*Console.print(.*)  // ||p' "$folder/example.stet" > "$folder/expected.txt"
  test -s "$folder/expected.txt"
  stet run "$folder/example.stet" > "$folder/printed.txt"
  diff "$folder/expected.txt" "$folder/printed.txt"
done
