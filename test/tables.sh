#!/bin/sh
# Runs large streams through $PROGRAM with --table. Each takes a second or two, and would take
# minutes if the work grew with the square of the input.
set -e
. "$(dirname "$0")/helpers.sh"

# Builds the script that an awk program prints, into the file stream.
build() {
  awk "BEGIN { $1 }" | timeout 60 "$PROGRAM" build -o stream
}

# Decodes it into the file out, with the given options.
decode() {
  timeout 60 "$PROGRAM" decode --state slot "$@" stream > out
}

tables='print "table t (id int4 key, body text)\ntable u (id int4 key, body text)";'

echo "many rows that are passed over take no room"
build "$tables"'
  print "begin 1"
  for (i = 0; i < 300000; i++) print "insert u (" i ", \047z\047 * 100)"
  print "insert t (1, 7)\ncommit"'
decode --table t
expect_count 1 "INSERT"
[ "$(wc -c < slot)" -lt 1000 ]

echo "many transactions that are passed over, to rows that a state knows"
rm slot
decode
build "$tables"'
  for (x = 2; x < 300000; x++) printf "begin %d lsn 1/%X\nupdate u (%d, 8)\ncommit\n", x, x, x
  print "begin 1\nupdate t (1, unchanged)\ncommit"'
decode --table t
expect_count 1 "BEGIN"
expect_count 1 "body=unchanged('7')"
build "$tables"'
  print "begin 1 lsn 2/0"
  for (i = 0; i < 300000; i++) print "update u (" i ", unchanged)"
  print "commit"'
decode --table u
expect_count 2 "body=unchanged('zzz"
expect_count 299998 "body=unchanged(unknown)"

echo "many chosen tables among many others, and a truncate of them all"
rm slot
build '
  print "begin 1"
  for (i = 0; i < 200000; i++) print "table t" i " (a text)\ninsert t" i " (7)"
  printf "truncate t0"; for (i = 1; i < 200000; i++) printf ", t%d", i; print "\ncommit"'
decode $(awk 'BEGIN { for (i = 0; i < 200000; i += 20) print "--table t" i }')
expect_count 10000 "INSERT"
[ "$(grep TRUNCATE out | tr -cd . | wc -c)" -eq 10000 ]
