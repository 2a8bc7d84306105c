#!/bin/sh
# Replays boards far larger than a game's, whose answers are known. Speed is tested in quick.sh and
# twins.sh.
set -e

expect_result() {
  actual=$("$PROGRAM" scenario | tail -n 1)
  test "$actual" = "    $1" || { echo "expected '$1', but got '$actual'"; exit 1; }
}

# Each of 300 effects waits for the next, so they apply youngest first.
awk 'BEGIN {
  print "layers l\nnumbers n"
  for (i = 0; i <= 300; i++) print "piece p" i
  for (i = 0; i < 300; i++) print "effect e" i " in l on p" i ": n = p" (i + 1) ".n, n += 1"
  print "show p0"
}' > scenario
expect_result "p0: n = 300"

# These 300 effects form one loop, so the youngest has the last word.
awk 'BEGIN {
  print "layers l\nnumbers n, last"
  for (i = 0; i < 100; i++) print "piece p" i
  for (i = 1; i <= 300; i++) print "effect e" i " in l on all: last = n, n = " i
  print "show p0"
}' > scenario
expect_result "p0: n = 300, last = 299"

# Each of them lists the other 299.
"$PROGRAM" scenario > output
test "$(awk '/is in a loop with/ && gsub(/e[0-9]+,/, "") == 299' output | wc -l)" -eq 300

# One effect waits for 300 others, and names each of them.
awk 'BEGIN {
  print "layers l\nnumbers n\nwords color"
  for (i = 0; i < 300; i++) print "piece p" i
  print "effect banner in l on color has red: n += 1"
  for (i = 0; i < 300; i++) print "effect e" i " in l on p" i ": color = red"
  print "show p0"
}' > scenario
expect_result "p0: n = 1, color = red"
"$PROGRAM" scenario > output
test "$(grep 'waited for' output | sort -u | wc -l)" -eq 300

# Of 5,000 independent effects on 1,000 pieces, the older half are removed again.
awk 'BEGIN {
  print "layers l\nnumbers n"
  for (i = 0; i < 1000; i++) print "piece p" i
  for (i = 0; i < 5000; i++) print "effect e" i " in l on p" (i % 1000) ": n += " i
  for (i = 0; i < 2500; i++) print "remove effect e" i
  print "show p0"
}' > scenario
expect_result "p0: n = 7000"

# Of 5,000 effects, half run out one by one, and all but two of the rest go with their sources.
awk 'BEGIN {
  print "layers l\nnumbers n\nevents turn"
  for (i = 0; i < 1250; i++) print "piece p" i
  for (i = 0; i < 5000; i++) print "effect e" i " in l from p" (i % 1250) " for " (i + 1) " turn on all: n += 1"
  for (i = 0; i < 2500; i++) print "end turn"
  for (i = 1; i < 1250; i++) print "remove piece p" i
}' > scenario
expect_result "p0: n = 2"
"$PROGRAM" scenario > output
test "$(grep ' ended$' output | cut -d: -f2 | sort -u | wc -l)" -eq 4998
grep -q '^    e3750 (from p0, for 1251 turn)$' output

# Each of 300 effects is switched on by the next. Each waits for it only once that one is on, so
# those that have had their turn by then stay off.
awk 'BEGIN {
  print "layers l\nnumbers n"
  for (i = 0; i <= 300; i++) print "piece p" i ": n = " (i == 300)
  for (i = 0; i < 300; i++) print "effect e" i " in l while p" (i + 1) " and n > 0 on p" i ": n = 1"
  print "show p298"
}' > scenario
expect_result "p298: n = 1"
test "$("$PROGRAM" scenario | grep -c 'is off')" -eq 298

# Each of these 300 would switch all the others off, so they're a loop and only the oldest applies.
awk 'BEGIN {
  print "layers l\nnumbers n"
  for (i = 0; i < 100; i++) print "piece p" i
  for (i = 1; i <= 300; i++) print "effect e" i " in l while count(n > 0) == 0 on all: n = " i
  print "show p0"
}' > scenario
expect_result "p0: n = 1"
test "$("$PROGRAM" scenario | grep -c 'is off')" -eq 299

# Each of 5,000 effects in 100 groups replaces the last. The younger half are then removed, which
# brings back each group's youngest among the rest.
awk 'BEGIN {
  print "layers l\nnumbers n\npiece p"
  for (i = 0; i < 5000; i++) print "effect e" i " in l as g" (i % 100) " on p: n += " i
  for (i = 2500; i < 5000; i++) print "remove effect e" i
}' > scenario
expect_result "p: n = 244950"
"$PROGRAM" scenario > output
test "$(grep -c ' replaces ' output)" -eq 4900
grep -q '^at line 5003: e4999 replaces e4899$' output
test "$(grep -c ' (as g' output)" -eq 100
