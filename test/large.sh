#!/bin/sh
# Runs a large disaster through the built program, $PROGRAM. It runs in an empty folder.
set -eu

# Checks how many lines of a file have some text.
expect_lines() {
  found=$(grep -cF -- "$3" "$1" || true)
  if [ "$found" != "$2" ]; then
    echo "expected $2 lines with '$3' in $1, but found $found. It ends:"
    tail -n 8 "$1"
    exit 1
  fi
}

# One shelter, cut off, links 100,000 registrations into a ring. The others then catch up.
awk 'BEGIN {
  n = 100000
  print "shelters a b c"
  print "network loss=30 repeat=10 delay=1..8"
  print "partition a"
  for (i = 1; i <= n; i++) print "a: register name=Person" i
  for (i = 1; i <= n; i++) print "a: claim a-" i " a-" (i % n + 1)
  print "heal\nsettle\nrestart b\nb: find a-1"
  print "b: retract a-100001\nc: retract a-150001\nsettle\nstatus"
}' > ring
"$PROGRAM" run ring > out
expect_lines out 100000 'another chain also links them'

# Each retraction alone leaves the ring connected, but the two together split it.
expect_lines out 2 'are still linked by other claims'
expect_lines out 3 '200,002 changes, 2 groups'

# A name or a phone number picks one person out of 100,000.
awk 'BEGIN {
  print "shelters a"
  for (i = 100001; i <= 200000; i++) print "a: register name=Ana-" i " phone=555/" i
  print "a: find 154321, ana\na: find phone=(555) 154-321"
}' > crowd
"$PROGRAM" run crowd > out
expect_lines out 2 'a: group'
expect_lines out 2 'name "Ana-154321", phone "555/154321"'

# Claims stay quick among 5,000 denials, even as they build one group of 100,000 and add to it.
awk 'BEGIN {
  n = 100000
  print "shelters a"
  for (i = 1; i <= n + 5000; i++) print "a: register name=Person" i
  for (i = 1; i <= 5000; i++) print "a: deny a-" (20 * i) " a-" (n + i)
  for (i = 1; i < n; i++) print "a: claim a-" i " a-" (i + 1)
  for (i = 1; i <= 20000; i++) print "a: claim a-" i " a-" (i + 3)
  for (i = 1; i <= 5000; i++) print "a: claim a-" (20 * i - 1) " a-" (n + i)
  for (i = 1; i <= 5000; i++) print "a: deny a-" (20 * i) " a-" (20 * i - 2)
  print "a: review"
}' > denials
"$PROGRAM" run denials > out
expect_lines out 119999 'a: claim'
expect_lines out 5000 'refused: denial'
expect_lines out 5000 'disputed: linked by'

# A review finds the 1,000 people among 30,000 registrations who were registered twice, though names
# are common, and half of them share a phone. No two people have more than one detail in common.
awk 'BEGIN {
  split("Ana Bao Chidi Dara Emre Farah Goran Helga Ivan Jorge Kofi", given)
  split("Silva Tran Okafor Walsh Yilmaz Haddad Novak Costa Petrov Mensah Ito Singh Berg", family)
  print "shelters a"
  for (i = 0; i < 30000; i++) {
    p = i % 29000
    name = given[p % 11 + 1] " " family[p % 13 + 1] (i == p ? "" : "s")
    born = sprintf("%d-%02d-%02d", 1930 + int(p / 336), int(p / 28) % 12 + 1, p % 28 + 1)
    phone = (p % 2 == 0) ? 5550000 + int(p / 286) : 6000000 + i
    print "a: register name=\"" name "\" born=" born " phone=" phone
  }
  print "a: review"
}' > review
"$PROGRAM" run review > out
expect_lines out 1000 'a: maybe'
expect_lines out 1000 '(name, born'

# Accepting 3,000 pairs among 30,000 registrations is quick, even though a review would list over
# 100 million weaker ones: 12,000 have one name and no date, and 12,000 share a year and a phone.
awk 'BEGIN {
  print "shelters a b"
  for (i = 0; i < 6000; i++) print "a: register name=Twice" (i % 3000) " born=1980 phone=555"
  for (i = 0; i < 12000; i++) print "a: register name=Unknown"
  for (i = 0; i < 12000; i++) print "a: register name=Once" i " born=1980 phone=555"
  for (i = 1; i <= 3000; i++) print "a: deny a-" i " a-" (i + 1)
  print "a: accept\nrestart a\na: accept\nsettle\nstatus"
}' > accept
"$PROGRAM" run accept > out
expect_lines out 3000 'a: claim'
expect_lines out 1 'nothing to accept'
expect_lines out 2 '36,000 changes, 27,000 groups'

# 1,000 placeholders make half a million matches. Accept claims none, and goes on to a real pair.
# A denial, even about others, has each match checked against it.
awk 'BEGIN {
  print "shelters a"
  for (i = 0; i < 1000; i++) print "a: register name=Unknown born=1900-01-01 phone=000"
  for (i = 0; i < 3; i++) print "a: register name=Twice" (i % 2) " born=1980 phone=555"
  print "a: deny a-1001 a-1002\na: accept\nstatus"
}' > placeholders
"$PROGRAM" run placeholders > out
expect_lines out 1 "a: left to staff: $(seq -s ', ' -f 'a-%g' 1000) (1,000 registrations)"
expect_lines out 1 'a: claim a-1005 says a-1001 = a-1003'
expect_lines out 1 '1,005 changes, 1,002 groups'

"$PROGRAM" drill --shelters 10 --steps 5000 > drill
grep 'the running shelters' drill | tail -n 1 > verdict
expect_lines verdict 1 'the same groups'
