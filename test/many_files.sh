#!/bin/sh
# There are more inputs than can be open at once.
set -eu

mkdir many
for n in $(seq 100 399); do echo "<13>$n" > "many/$n"; done
(ulimit -n 100 && "$PROGRAM" normalize many/* > out)
for n in $(seq 100 399); do printf '7 <13>%s' "$n"; done | cmp - out
