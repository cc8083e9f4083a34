#!/bin/sh
# Checks that a small event stays cheap however much $PROGRAM is holding. Each run takes about a
# second, and would take minutes if its events went through all that's held.
set -e

# Many committed tables, rows and open transactions. Transaction 1 is open, with many of everything.
awk 'BEGIN {
  n = 100000
  print "table t (id int4 key, body text)\ntable u (a text)\nbegin 2"
  for (i = 0; i < n; i++) print "table t" i " (a text)\ninsert t" i " (7)\ninsert t (" i ", 7)"
  print "commit"
  for (i = 0; i < n; i++) print "stream " (5000000 + i) "\ninsert t (0, 7)\nstop"
  print "stream 1"
  for (i = 0; i < n; i++) {
    print "table t" i " (b text)\ninsert t" i " (7)"
    print "savepoint " (10 + i) "\nstop\nabort 1 savepoint " (10 + i) "\nstream 1"
  }
  print "stop"
}' > held

# Takes statements with semicolons between them, and repeats them with a new id for each X.
repeat() {
  echo "$1"
  awk -v event="$1" 'BEGIN {
    gsub(/; /, "\n", event)
    count = split(event, parts, "X")
    for (x = 1000000; x < 1200000; x++) {
      for (at = 1; at < count; at++) printf "%s%d", parts[at], x
      print parts[count]
    }
  }' | cat held - | timeout 30 "$PROGRAM" build -o stream
  timeout 30 "$PROGRAM" decode stream > out 2> err
}

content='table t (id int4 key, body text); update t (1, unchanged); table u (aX text); truncate u'
repeat "begin X; $content; commit"
repeat "stream X; $content; stop; commit X"
repeat "stream X; $content; stop; abort X"
repeat "stream 1; savepoint X; $content; release X; stop"
repeat "stream 1; savepoint X; stop; abort 1 savepoint X"
repeat "stream X; savepoint 9000000; insert t (0, 7); stop"
repeat "stream 1; savepoint X; $content; stop; abort 1 savepoint X"
