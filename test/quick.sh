#!/bin/sh
# Replays large boards that have to take under ten seconds, and checks their whole explanations.
set -e
. "$(dirname "$0")/shared/timing.sh"

# Compares the steps and the result with the file `expected`.
expect_quickly() {
  took=$(replay_within 10 scenario "$1")
  echo "$1: $took ms"
  sed '1,/^  layer/d' scenario.out | cmp - expected
}

awk 'BEGIN {
  print "layers l\nnumbers n\nwords c"
  for (j = 0; j < 20; j++) print "numbers a" j "\nwords w" j
  for (i = 0; i < 300; i++) {
    print "piece p" i ": n = 3"
    for (j = 0; j < 20; j++) print "base p" i ": w" j " = red blue green"
  }
  for (i = 0; i < 300; i++) print "effect e" i " in l on n > 0: n += 1"
  print "show p0"
}' > scenario
awk 'BEGIN {
  for (i = 0; i < 300; i++) print "    e" i "\n      p0: n " (i + 3) " -> " (i + 4)
  for (j = 0; j < 20; j++) { numbers = numbers ", a" j " = 0"; words = words ", w" j " = blue green red" }
  print "  result\n    p0: n = 303" numbers ", c = (none)" words
}' > expected
expect_quickly "unused attributes"

awk 'BEGIN {
  print "layers l\nnumbers n\nwords c"
  for (i = 0; i < 300; i++) print "piece p" i ": n = 3"
  for (i = 0; i < 200; i++) print "effect counter" i " in l on n > 0: n += count(c has red)"
  for (i = 0; i < 100; i++) print "effect dye" i " in l on p" i ": c = red"
  print "show p0"
}' > scenario
awk 'BEGIN {
  print "    dye0\n      p0: c (none) -> red"
  for (i = 1; i < 100; i++) print "    dye" i "\n      changes only other pieces"
  for (i = 0; i < 200; i++) {
    print "    counter" i
    for (j = 0; j < 100; j++) print "      waited for dye" j ", which would change what it does to n"
    print "      p0: n " (100 * i + 3) " -> " (100 * i + 103)
  }
  print "  result\n    p0: n = 20003, c = red"
}' > expected
expect_quickly "counters, and then dyes"

awk 'BEGIN {
  print "layers l\nnumbers n\nwords c"
  for (i = 0; i < 1000; i++) print "piece p" i ": n = 3"
  for (i = 0; i < 5000; i++) print "effect e" i " in l on p" (i % 1000) ": n += n"
  print "show p0"
}' > scenario
awk 'BEGIN {
  n = 3
  for (i = 0; i < 5000; i++) {
    mates = ""
    for (j = i % 1000; j < 5000; j += 1000) if (j != i) mates = mates "e" j ", "
    print "    e" i "\n      is in a loop with " mates "so they go oldest first"
    if (i % 1000) print "      changes only other pieces"
    else { print "      p0: n " n " -> " (2 * n); n *= 2 }
  }
  print "  result\n    p0: n = 96, c = (none)"
}' > expected
expect_quickly "five on each piece"

awk 'BEGIN {
  print "layers l\nnumbers n\nwords c"
  for (i = 0; i < 1000; i++) print "piece p" i ": n = 3"
  for (i = 0; i < 1000; i++) print "effect boost" i " in l on p" i " and c has red: n += 1"
  for (i = 0; i < 1000; i++) print "effect dye" i " in l on p" i ": c = red"
  print "show p0"
}' > scenario
awk 'BEGIN {
  for (i = 0; i < 1000; i++) {
    print "    dye" i "\n      " (i ? "changes only other pieces" : "p0: c (none) -> red")
    print "    boost" i "\n      waited for dye" i ", which would change whether it applies to p" i
    print "      " (i ? "changes only other pieces" : "p0: n 3 -> 4")
  }
  print "  result\n    p0: n = 4, c = red"
}' > expected
expect_quickly "a boost and a dye on each piece"

# These 5,000 read the attribute that they change, but each keeps to its own piece. They take about
# a second, and minutes if every one is tried against every other.
awk 'BEGIN {
  print "layers l\nnumbers n"
  for (i = 0; i < 5000; i++) print "piece p" i ": n = 3"
  for (i = 0; i < 2500; i++) print "effect double" i " in l on p" i ": n += n"
  for (i = 2500; i < 5000; i++) print "effect boost" i " in l on p" i " and n > 0: n += 1"
  print "show p0, p4999"
}' > scenario
awk 'BEGIN {
  for (i = 0; i < 5000; i++) {
    print "    " (i < 2500 ? "double" : "boost") i
    print "      " (i == 0 ? "p0: n 3 -> 6" : i == 4999 ? "p4999: n 3 -> 4" : "changes only other pieces")
  }
  print "  result\n    p0: n = 6\n    p4999: n = 4"
}' > expected
expect_quickly "independent effects"

# A condition that names its piece keeps 5,000 effects independent, though it reads what they change.
awk 'BEGIN {
  print "layers l\nnumbers n\npiece king: n = 1"
  for (i = 0; i < 1000; i++) print "piece p" i
  for (i = 0; i < 5000; i++) print "effect e" i " in l while king and n > 0 on p" (i % 1000) ": n += 1"
  print "show p0"
}' > scenario
awk 'BEGIN {
  for (i = 0; i < 5000; i++) {
    print "    e" i
    print "      " (i % 1000 ? "changes only other pieces" : "p0: n " (i / 1000) " -> " (i / 1000 + 1))
  }
  print "  result\n    p0: n = 5"
}' > expected
expect_quickly "independent conditions"
