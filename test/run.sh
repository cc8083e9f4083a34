#!/bin/sh
# Tests the output and exit codes of the built program, $PROGRAM. It runs in an empty folder.
set -e
set -u

# Runs a command, saves what it prints in the files out and err, and checks its exit code.
expect_exit() {
  expected_code=$1
  shift
  code=0
  "$@" > out 2> err || code=$?
  if [ "$code" != "$expected_code" ]; then
    echo "$*: expected exit code $expected_code, but got $code: $(cat err)"
    exit 1
  fi
}

expect_text() {
  grep -qF -- "$2" "$1" || { echo "expected '$2' in $1, but got: $(cat "$1")"; exit 1; }
}

cat > script <<'END'
table t (id int4 key, body text)
begin 1
insert t (1, 'x')
update t (1, unchanged)
commit
END
cat > expected <<'END'
BEGIN 1
  INSERT public.t id='1' body='x'
  UPDATE public.t id='1' body=unchanged('x')
COMMIT 1 lsn 0/100 time 2000-01-01T00:00:00.000000Z
END
"$PROGRAM" build < script > stream
expect_exit 0 "$PROGRAM" decode stream
diff expected out

# A transaction is printed as soon as it commits, while the stream is still open.
mkfifo live printed
timeout 30 "$PROGRAM" decode < live > printed &
exec 3> live 4< printed
cat stream >&3
head -n 4 <&4 > out
exec 3>&-
wait $!
diff expected out

head -c 60 stream > cut
expect_exit 1 "$PROGRAM" decode cut
expect_text err 'the stream ends inside a message'

# Lost output is reported, unless there's a refusal to report and no state to protect.
{ cat stream; echo Z; } > refused
decode_to_full_disk() { "$PROGRAM" decode "$@" > /dev/full; }
expect_exit 2 decode_to_full_disk stream
expect_exit 2 decode_to_full_disk --state slot refused
expect_exit 1 decode_to_full_disk refused
expect_text err 'unknown kind of message'

# A script that's named or redirected is never replaced by its own stream.
cp script saved
ln -s script link
for source in '' - /dev/stdin script ./script link; do
  for target in script ./script link; do
    expect_exit 2 "$PROGRAM" build $source -o $target < script
    cmp script saved
  done
done

# As in a script, a byte that isn't UTF-8 has to be written as an escape.
expect_exit 2 "$PROGRAM" decode --table "$(printf '"\377"')" stream
expect_text err "the name isn't UTF-8"

expect_exit 2 "$PROGRAM" decode missing
expect_text err 'no such file or folder'

expect_exit 0 "$PROGRAM" --help
expect_text out usage
