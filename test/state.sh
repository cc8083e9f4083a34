#!/bin/sh
# Checks that the built program, $PROGRAM, keeps its old state unless its output was written.
set -e
set -u

printf '%s\n' 'table t (id int4 key, a text)' 'begin 1' "insert t (1, 'x')" commit > script
"$PROGRAM" build script -o first
"$PROGRAM" decode --state slot first > out
cp slot saved

printf '%s\n' 'table t (id int4 key, a text)' 'begin 2 lsn 0/200' 'update t (1, unchanged)' commit |
  "$PROGRAM" build -o second
{ cat second; echo Z; } > refused

expect_failure() {
  if "$@" 2> err; then echo "$*: expected a failure" >&2; exit 1; fi
  cmp slot saved >&2
}

mkfifo live printed
for stream in second refused; do
  expect_failure "$PROGRAM" decode --state slot $stream > /dev/full
  expect_failure "$PROGRAM" decode --state slot $stream >&-

  # Whoever was reading has gone by the time that there's anything to print.
  { exec 4< printed; exec 4<&-; cat $stream; } > live &
  expect_failure "$PROGRAM" decode --state slot < live > printed
  wait $!
done

for signal in KILL TERM; do
  "$PROGRAM" decode --state slot < live > printed &
  exec 3> live 4< printed
  cat second >&3
  timeout 30 head -n 3 <&4 > out
  kill -s $signal $!
  expect_failure wait $!
  exec 3>&- 4<&-
done

# So decoding that capture again loses nothing.
"$PROGRAM" decode --state slot second | cmp - out
grep -qF "a=unchanged('x')" out
