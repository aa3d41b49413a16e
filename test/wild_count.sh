#!/bin/sh
# A wild count is damage, and not a reason to ask for a terabyte of memory.
set -eu

code=0
printf '999999999999 <13>a' | "$PROGRAM" normalize 2> err || code=$?
[ "$code" = 1 ]
grep -q 'ends inside the message at byte 0' err
