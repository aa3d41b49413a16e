#!/bin/sh
# Tries the built program, $PROGRAM, on real pipes and on many files.
set -eu

# A pipe's opening is examined, and must then still be there to read.
mkfifo pipe
printf '7 <13>a\nb5 <13>c' > pipe &
printf '<13>d\n\tat e\n' | "$PROGRAM" normalize pipe - > out
wait
printf '7 <13>a\nb5 <13>c11 <13>d\n\tat e' | cmp - out

# There are more inputs than can be open at once.
mkdir many
for n in $(seq 100 399); do echo "<13>$n" > "many/$n"; done
(ulimit -n 100 && "$PROGRAM" normalize many/* > out)
for n in $(seq 100 399); do printf '7 <13>%s' "$n"; done | cmp - out

# A file that doesn't know its size is still read to its end.
if [ -r /proc/version ]; then
  cat /proc/version | "$PROGRAM" normalize > out
  "$PROGRAM" normalize /proc/version | cmp - out
fi

# A wild count is damage, and not a reason to ask for a terabyte of memory.
code=0
printf '999999999999 <13>a' | "$PROGRAM" normalize 2> err || code=$?
[ "$code" = 1 ]
grep -q 'ends inside the message at byte 0' err

# The advice for a stream that fits both framings can be pasted into a shell, whatever its name.
printf '12 <13>a\n<13>b\n' > both
for name in - '$HOME; *' "$(printf 'new\nline')" "$(printf '%s\377' -%s)"; do
  cp both "./$name"
  code=0
  "$PROGRAM" normalize -- "$name" < both 2> err || code=$?
  [ "$code" = 3 ]
  advice=$(sed -n 's/^logframe: choose with \(.*\) or .*/\1/p' err)
  eval "\"\$PROGRAM\" normalize $advice -- \"\$name\"" < both | cmp - both
done
