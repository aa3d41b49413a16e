#!/bin/sh
# A file that doesn't know its size is still read to its end.
set -eu

if [ -r /proc/version ]; then
  cat /proc/version | "$PROGRAM" normalize > out
  "$PROGRAM" normalize /proc/version | cmp - out
fi
