#!/bin/sh
# README.md's program with the Bit field prints "same", and is refused without its is_swollen line.
set -eu

mkdir -p tmp
folder=$(mktemp -d tmp/readme_field.XXXXXX)
trap 'rm -r "$folder"' EXIT

sed -n '/^import local\/polynomials .*Field/,/^```/p' README.md |
  sed -e '/^```/d' -e 's|local/polynomials|polynomials|' > "$folder/whole.stet"
test "$(stet run "$folder/whole.stet")" = same

grep -v is_swollen "$folder/whole.stet" > "$folder/partial.stet"
if stet check "$folder/partial.stet" > "$folder/report.txt" 2>&1; then
  echo "a field without is_swollen was accepted"
  exit 1
fi

grep is_swollen "$folder/report.txt"
