#!/bin/sh
# Reaches one file, and then one pipe, by every pair of routes.
set -eu

# Fails unless the program exits with this code. What it prints is left in `out`.
exits() {
  expected=$1
  shift
  code=0
  timeout 20 "$PROGRAM" "$@" > out 2> err || code=$?
  [ "$code" = "$expected" ] || { echo "$*: exited with $code" >&2; cat err >&2; exit 1; }
}

# No input is replaced by the output, since what's after its damage would be gone for good.
printf '5 <13>a5 <13>bXX5 <13>c' | tee file > copy
ln -s file soft
ln file hard
for command in normalize rejoin; do
  for input in - /dev/stdin file ./file soft hard; do
    for output in file ./file soft hard; do
      exits 2 $command "$input" -o "$output" < file
      cmp "$output" copy
    done

    exits 1 $command "$input" -o other < file
    printf '5 <13>a5 <13>b' | cmp - other
  done
done

# A pipe is never shared out between two streams.
mkfifo pipe
ln -s pipe link
for command in normalize rejoin inspect; do
  for first in - /dev/stdin pipe ./pipe link; do
    for second in - /dev/stdin pipe ./pipe link; do
      exits 2 $command "$first" copy "$second" <> pipe
      [ ! -s out ]
    done
  done

  echo '5 <13>a' | exits 2 $command - /dev/stdin
done

# The same goes for the rules file, which may be a pipe of its own.
echo '* * continues "*"' | tee file > rules
for rules in /dev/stdin file ./file soft hard; do
  for output in file ./file soft hard; do
    exits 2 normalize --rules "$rules" /dev/null -o "$output" < file
    cmp "$output" rules
  done
done

for command in normalize inspect; do
  for rules in /dev/stdin pipe ./pipe link; do
    for input in '' - /dev/stdin pipe ./pipe link; do
      exits 2 $command --rules "$rules" $input <> pipe
    done
  done
done

printf '<13>a: b\n<13>a: c\n' > lines
cat rules | exits 0 normalize --rules /dev/stdin lines
printf '10 <13>a: b\nc' | cmp - out

# Anything else can be read twice, and a device can be both standard input and the output.
printf '5 <13>a' > whole
exits 0 normalize whole whole - /dev/null /dev/null < whole
printf '5 <13>a5 <13>a5 <13>a' | cmp - out
"$PROGRAM" normalize -o /dev/stdout < /dev/null > /dev/null

# An output that's also an input isn't read back.
seq -f '<14>web: old %06g' 20000 | "$PROGRAM" normalize > long
exits 0 rejoin long out
cmp out long

# That holds for each command, by whatever route, and whether the shell empties the file or adds to it.
: > log
ln -s log soft-log
ln log hard-log
for command in normalize rejoin inspect; do
  for input in - /dev/stdin log ./log soft-log hard-log; do
    cp long log
    exits 0 $command long "$input" < log
    timeout 20 "$PROGRAM" $command long "$input" < log >> log
    cat long out | cmp - log

    : > log
    exits 0 $command long "$input" < log
    timeout 20 "$PROGRAM" $command long "$input" < log > log
    cmp out log
  done

  # There's no telling where these inputs end, so they're refused.
  exits 2 $command long - <> out
  echo line > out
  (read -r _; exits 2 $command long -) < out
done
