#!/bin/sh
# Runs large streams through the built program, $PROGRAM. Each takes a second or two, and would take
# many minutes if the work grew with the square of the input.
set -e
. "$(dirname "$0")/helpers.sh"

# Builds and decodes the script that an awk program prints, into the file out.
run() {
  awk "BEGIN { $1 }" > script
  timeout 60 "$PROGRAM" build script -o stream
  timeout 60 "$PROGRAM" decode stream > out
}

table='print "table t (id int4 key, body text)";'

echo "many transactions at once, each filled in from the one before"
run "$table"'
  print "begin 1\ninsert t (1, 7)\ncommit"
  for (x = 2; x <= 100001; x++) print "stream " x "\nupdate t (1, unchanged)\nstop"
  for (x = 100001; x >= 2; x--) print "commit " x'
expect_count 100000 "body=unchanged('7')"

echo "many rollbacks in a long transaction with many tables"
run "$table"'
  print "stream 1"
  for (i = 0; i < 50000; i++) print "table t" i " (a text)"
  for (i = 0; i < 300000; i++) print "insert t (" i ", 7)"
  for (x = 2; x < 200000; x++) {
    print "savepoint " x "\ninsert t (0, 8)\nstop\nabort 1 savepoint " x "\nstream 1"
  }
  print "stop\ncommit 1"'
expect_count 300000 "INSERT"
expect_count 0 "body='8'"

echo "the same, with the table described again after each rollback, as a server does"
run "$table"'
  print "stream 1"
  for (i = 0; i < 200000; i++) print "table t" i " (a text)"
  for (x = 2; x < 300000; x++) {
    print "savepoint " x; '"$table"' print "insert t (0, 8)\nstop\nabort 1 savepoint " x "\nstream 1"
  }
  print "insert t (0, 7)\nstop\ncommit 1"'
expect_count 1 "INSERT"

echo "deeply nested savepoints"
run "$table"'
  print "stream 1"
  for (x = 2; x < 200000; x++) print "savepoint " x "\ninsert t (" x ", 7)"
  print "stop\nabort 1 savepoint 12\ncommit 1"'
expect_count 10 "INSERT"

# Takes an awk expression for the type of column c, and drops the first of those columns.
drop_from_widest() {
  run '
    printf "table t (id int4 key"; for (c = 1; c < 65535; c++) printf ", c%d %s", c, '"$1"'
    printf ")\nbegin 1\ninsert t (0"; for (c = 1; c < 65535; c++) printf ", %d", c
    printf ")\ntable t (id int4 key"; for (c = 2; c < 65535; c++) printf ", c%d %s", c, '"$1"'
    printf ")\nupdate t (0"; for (c = 2; c < 65535; c++) printf ", unchanged"; print ")\ncommit"'
}

echo "the widest table, as a column is dropped"
drop_from_widest '"text"'
expect_count 1 "c65534=unchanged(unknown)"
drop_from_widest '(c == 1 ? "jsonb" : "text")'
expect_count 1 "c65534=unchanged('65534')"
drop_from_widest '"varchar modifier " c'
expect_count 1 "c65534=unchanged('65534')"

echo "a value of 100 MB"
run "$table"'print "begin 1\ninsert t (1, \047z\047 * 100000000)\nupdate t (1, unchanged)\ncommit"'
[ "$(tr -cd z < out | wc -c)" -eq 200000000 ]

echo "many rows under a layout that has changed many times since"
run "$table"'
  print "stream 1"; '"$table"' print "stop"
  for (i = 0; i < 200000; i++) print "table t (id int4 key, body text, c" i " jsonb)"
  print "stream 1\ninsert t (1, 7)"
  for (i = 0; i < 200000; i++) print "update t (1, unchanged)"
  print "stop\ncommit 1"'
expect_count 200000 "body=unchanged('7')"

echo "many transactions that commit after a column was added to a large table"
run "$table"'
  print "begin 1"
  for (i = 0; i < 100000; i++) print "insert t (" i ", 7)"
  print "commit"
  for (x = 2; x < 100002; x++) print "stream " x "\nupdate t (1, unchanged)\nstop"
  print "table t (id int4 key, body text, added text)"
  for (x = 2; x < 100002; x++) print "commit " x "\nbegin 1\ninsert t (0, 8, 9)\ncommit"'
expect_count 100000 "body=unchanged('7')"
