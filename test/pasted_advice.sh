#!/bin/sh
# The advice for a stream that fits both framings can be pasted into a shell, whatever its name.
set -eu

printf '12 <13>a\n<13>b\n' > both
for name in - '$HOME; *' "$(printf 'new\nline')" "$(printf '%s\377' -%s)"; do
  cp both "./$name"
  code=0
  "$PROGRAM" normalize -- "$name" < both 2> err || code=$?
  [ "$code" = 3 ]
  advice=$(sed -n 's/^logframe: choose with \(.*\) or .*/\1/p' err)
  eval "\"\$PROGRAM\" normalize $advice -- \"\$name\"" < both | cmp - both
done
