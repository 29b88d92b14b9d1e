#!/bin/sh
# Runs a large disaster through the built program, $PROGRAM. It runs in an empty folder.
set -eu

# Checks how many lines of a file have some text.
expect_lines() {
  found=$(grep -cF -- "$3" "$1" || true)
  if [ "$found" != "$2" ]; then
    echo "expected $2 lines with '$3' in $1, but found $found. It ends:"
    tail -n 8 "$1"
    exit 1
  fi
}

# One shelter, cut off, links 100,000 registrations into a ring. The others then catch up.
awk 'BEGIN {
  n = 100000
  print "shelters a b c"
  print "network loss=30 repeat=10 delay=1..8"
  print "partition a"
  for (i = 1; i <= n; i++) print "a: register name=Person" i
  for (i = 1; i <= n; i++) print "a: claim a-" i " a-" (i % n + 1)
  print "heal\nsettle\nrestart b\nb: find a-1"
  print "b: retract a-100001\nc: retract a-150001\nsettle\nstatus"
}' > ring
"$PROGRAM" run ring > out
expect_lines out 100000 'another chain also links them'

# Each retraction alone leaves the ring connected, but the two together split it.
expect_lines out 2 'are still linked by other claims'
expect_lines out 3 '200,002 changes, 2 groups'

# A name or a phone number picks one person out of 100,000.
awk 'BEGIN {
  print "shelters a"
  for (i = 100001; i <= 200000; i++) print "a: register name=Ana-" i " phone=555/" i
  print "a: find 154321, ana\na: find phone=(555) 154-321"
}' > crowd
"$PROGRAM" run crowd > out
expect_lines out 2 'a: group'
expect_lines out 2 'name "Ana-154321", phone "555/154321"'

"$PROGRAM" drill --shelters 10 --steps 5000 > drill
grep 'the running shelters' drill | tail -n 1 > verdict
expect_lines verdict 1 'the same groups'
