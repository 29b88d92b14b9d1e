#!/bin/sh
# Runs a large disaster through the built program, $PROGRAM. It runs in an empty folder.
set -eu

# One shelter, cut off, links 100,000 registrations into a ring. The others then catch up.
awk 'BEGIN {
  n = 100000
  print "shelters a b c"
  print "network loss=30 repeat=10 delay=1..8"
  print "partition a"
  for (i = 1; i <= n; i++) print "a: register name=Person" i
  for (i = 1; i <= n; i++) print "a: claim a-" i " a-" (i % n + 1)
  print "heal\nsettle\nrestart b\nb: find a-1"
  print "b: retract a-100001\nc: retract a-150001\nsettle\nstatus"
}' > ring
"$PROGRAM" run ring > out
test "$(grep -c 'another chain also links them' out)" = 100000

# Each retraction alone leaves the ring connected, but the two together split it.
test "$(grep -c 'are still linked by other claims' out)" = 2
test "$(grep -c '200,002 changes, 2 groups' out)" = 3

"$PROGRAM" drill --shelters 10 --steps 5000 > drill
grep 'the running shelters' drill | tail -n 1 | grep -q 'the same groups'
