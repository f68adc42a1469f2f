#!/bin/sh
# Runs a million cases through the built demo, and then some sweeps that are far larger.
set -eu

folder=$(mktemp -d)
trap 'rm -rf "$folder"' EXIT
stet build demo/main.stet -o "$folder/demo" >/dev/null

expect() {
  [ "$1" = "$2" ] || { echo "expected '$2', but got '$1'" >&2; exit 1; }
}

# The second part repeats cases of the first, and the exclusion leaves `mode` with one value.
pair='p=0.001..1 by 0.001 & id=1000..1 by -1'
"$folder/demo" "mode=a,b * (n=1..1000 + n=1..500) * $pair except mode=a" >"$folder/cases"
expect "$(tail -n 1 "$folder/cases")" '1000000. n=1000 p=1 id=1: --mode=b --n=1000 --p=1 --id=1'
labels=$(sed 's/^[0-9]*. //; s/:.*//' "$folder/cases" | LC_ALL=C sort -u | wc -l | tr -d ' ')
expect "$labels" 1000000

first=$("$folder/demo" 'mode=a,b * seed=1..1e18 except mode=a' | head -n 1)
expect "$first" '1. seed=1: --mode=b --seed=1'

# Nearly all of these are excluded.
last=$("$folder/demo" 'n=1..9223372036854775807 except n<9223372036854775807')
expect "$last" '1. default: --n=9223372036854775807'
last=$("$folder/demo" '(a=1..3e9 * b=1..3e9) & id=1..9e18 except a<3e9 or b=1..2999999999')
expect "$last" '1. default: --a=3000000000 --b=3000000000 --id=9000000000000000000'
