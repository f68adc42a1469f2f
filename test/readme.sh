#!/bin/sh
# Runs the programs that README.md shows, and checks that they print what README.md says.
set -eu

folder=$(mktemp -d)
trap 'rm -rf "$folder"' EXIT
mkdir "$folder/tmp"

# Prints the block in a language from the section with a title.
block() {
  sed -n "/^## $1\$/,/^## /p" README.md | sed -n "/^\`\`\`$2\$/,/^\`\`\`\$/p" | sed '1d;$d'
}

# Takes a section's title, and the name of its demo.
check() {
  stet build "demo/$2.stet" -o "$folder/tmp/$2" >/dev/null
  block "$1" stet | sed 's|local/sweep|sweep|' | diff - "demo/$2.stet"
  block "$1" sh | grep -v '^stet build' | (cd "$folder" && sh -e) >"$folder/printed"
  block "$1" text | diff - "$folder/printed"
}

check 'Running a sweep' cells
check 'A job array' job
check 'Folder labels' folders
