#!/bin/sh
# A pipe's opening is examined, and must then still be there to read.
set -eu

mkfifo pipe
printf '7 <13>a\nb5 <13>c' > pipe &
printf '<13>d\n\tat e\n' | "$PROGRAM" normalize pipe - > out
wait
printf '7 <13>a\nb5 <13>c11 <13>d\n\tat e' | cmp - out
