#!/bin/sh
# Runs large streams with reconnections through $PROGRAM, in two captures with one state. Each takes
# a second or two, and would take minutes if the work grew with the square of the input.
set -e
. "$(dirname "$0")/helpers.sh"

# Takes two awk programs that print a script's halves, and decodes them in turn into the file out.
run() {
  awk "BEGIN { $1 }" > script
  timeout 60 "$PROGRAM" build script -o first
  awk "BEGIN { $2 }" >> script
  timeout 60 "$PROGRAM" build script -o stream
  tail -c +$(($(wc -c < first) + 1)) stream > second
  rm -f slot
  timeout 60 "$PROGRAM" decode --state slot first > out 2> err
  first_size=$(wc -c < slot)
  timeout 60 "$PROGRAM" decode --state slot second >> out 2> err
}

table='print "table t (id int4 key, body text)";'

echo "many rows and transactions, which are all replayed in blocks"
run "$table"'
  for (x = 1; x <= 200000; x++) printf "begin %d lsn 0/%X\ninsert t (%d, 7)\ncommit\n", x, x, x
' '
  print "reconnect"
  for (x = 1; x <= 200000; x++) printf "stream %d\ninsert t (1, 8)\nstop\ncommit %d lsn 0/%X\n", x, x, x
  for (x = 1; x <= 200000; x++) print "begin " x "\nupdate t (" x ", unchanged)\ncommit"'
expect_count 200000 "INSERT"
expect_count 200000 "body=unchanged('7')"

echo "many transactions that are cut off, and come back"
run '
  for (x = 200000; x >= 1; x--) printf "reconnect\nbegin %d lsn 0/%X\n", x, x
' '
  for (x = 1; x <= 200000; x++) printf "begin %d lsn 0/%X\ncommit\n", x, x'
expect_count 200000 "COMMIT"

echo "many reconnections while many transactions are open"
run "$table"'
  for (x = 1; x <= 100000; x++) print "stream " x "\ninsert t (" x ", 7)\nstop"
' '
  for (x = 1; x <= 100000; x++) print "reconnect\nstream " x "\ninsert t (" x ", 8)\nstop\ncommit " x'
expect_count 100000 "body='8'"
expect_count 0 "body='7'"

echo "a capture that ends in a block, among many savepoints and layouts"
run "$table"'
  print "stream 1"
  for (i = 0; i < 100000; i++) print "table t" i " (a text)"
  for (x = 2; x < 200000; x += 2) {
    print "savepoint " x; '"$table"' print "insert t (" x ", 7)"
    print "savepoint " (x + 1) "\nstop\nabort 1 savepoint " (x + 1) "\nstream 1"
  }
' '
  print "stop"
  for (x = 199998; x > 20; x -= 2) print "abort 1 savepoint " x
  print "commit 1"'
expect_count 10 "INSERT"

echo "a layout is saved once, however many rows are waiting under it"
run '
  printf "table t (c"; for (i = 0; i < 1000; i++) printf "x"; print " text)\nbegin 1"
  for (i = 0; i < 20000; i++) print "insert t (7)"
' 'print "commit"'
expect_count 20000 "INSERT"
[ "$first_size" -lt 2000000 ]

echo "a value of 100 MB"
run "$table"'print "begin 1\ninsert t (1, \047z\047 * 100000000)\ncommit"' \
  'print "begin 2\nupdate t (1, unchanged)\ncommit"'
[ "$(tr -cd z < out | wc -c)" -eq 200000000 ]
