#!/bin/sh
# Runs the job array that README.md shows, and checks that it prints what README.md says.
set -eu

folder=$(mktemp -d)
trap 'rm -rf "$folder"' EXIT
mkdir "$folder/tmp"
stet build demo/job.stet -o "$folder/tmp/job" >/dev/null

# Prints the block in this language from the section on job arrays.
block() {
  sed -n '/^## A job array/,/^## Size/p' README.md | sed -n "/^\`\`\`$1\$/,/^\`\`\`\$/p" | sed '1d;$d'
}

block stet | sed 's|local/sweep|sweep|' | diff - demo/job.stet
block sh | grep -v '^stet build' | (cd "$folder" && sh -e) >"$folder/printed"
block text | diff - "$folder/printed"
