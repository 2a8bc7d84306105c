#!/bin/sh
# Draws large boards of the kinds that have to be quick, and compares each with an easier twin.
set -e
. "$(dirname "$0")/shared/timing.sh"

# Prints a scenario. The awk code has `twin`, which is 1 for the easier board, and these functions.
draw() {
  awk -v seed="$seed" -v twin="$1" '
    function below(n) { seed = (seed * 16807) % 2147483647; return seed % n }
    function pick(choices,  parts, size) { size = split(choices, parts, "|"); return parts[below(size) + 1] }
    BEGIN { '"$2"' }'
}

# Arguments: the kind of board, how many times slower than its twin it may be, a sed script for the
# lines that the two have to share, and the awk code. A quarter of a second is allowed for noise.
compare() {
  kind=$1
  for seed in 1 2 3; do
    draw 0 "$4" > board
    draw 1 "$4" > twin
    slow=$(replay_within 30 board "$kind, seed $seed")
    quick=$(replay_within 30 twin "$kind, seed $seed, twin")
    sed -n "$3" twin.out > expected
    test -s expected
    sed -n "$3" board.out | cmp - expected
    echo "$kind, seed $seed: $slow ms, against $quick ms"
    test "$slow" -le $(($2 * quick + 250))
  done
}

# The twin has only the attributes that are used.
compare "unused attributes" 2 '/^  layer/,/^  result/p' '
  unused = twin ? 0 : 20
  print "layers l"
  for (j = 0; j < unused; j++) print "numbers a" j "\nwords w" j
  print "numbers n, m\nwords c"
  for (i = 0; i < 150; i++) {
    print "piece p" i ": n = " (1 + below(9)) ", m = " below(3) ", c = " pick("red|red blue")
    for (j = 0; j < unused; j++) print "base p" i ": w" j " = red blue green"
  }
  for (i = 0; i < 150; i++) {
    head = "effect e" i " in l " pick("on|on|while n > 0 on") " " pick("n > 0|c has red|not n < 0")
    print head ": " pick("n += 1|n += m|n += p0.m|n += count(c has red)|c += green|c -= green")
  }
  print "show p0"'

# These effects read nothing, so all their time goes on applying them and listing their changes.
compare "unused attributes, with no trials" 2 '/^  layer/,/^  result/p' '
  unused = twin ? 0 : 100
  print "layers l\nnumbers n"
  for (j = 0; j < unused; j++) print "numbers a" j "\nwords w" j
  print "numbers m\nwords c"
  for (i = 0; i < 400; i++) print "piece p" i ": n = " below(9)
  for (i = 0; i < 2000; i++) {
    print "effect e" i " in l on all: " pick("n += 1|m -= 1, n += 2|c = red, n -= 1|c = blue")
  }
  print "show p0"'

# The twin's dyes come first, so its effects go in the same order without waiting.
compare "waiting for a count" 5 '/waited for/d; /^  layer/,$p' '
  print "layers l\nnumbers n, m\nwords c, d"
  for (i = 0; i < 240; i++) print "piece p" i ": n = " (1 + below(9999)) ", m = " (i == 239)
  for (i = 0; i < 80; i++) dyes = dyes "effect dye" i " in l on p" (3 * i + below(3)) ": c = red\n"
  if (twin) printf "%s", dyes
  for (i = 0; i < 160; i++) {
    targets = pick("all|n > 0|n > -" i "|m > 0|not d has w" i "|n != 0 and not d has y")
    counted = pick("c has red|not c has red|c has red and n > 0")
    head = "effect e" i " in l " pick("on|on|while count(n > 0) > " i " on") " " targets
    print head ": n += count(" counted ")" pick("||, n += m|, n += p239.m|, d += x")
  }
  if (!twin) printf "%s", dyes
  print "show p0"'

# Each effect keeps to one piece, and the twin gives each piece a layer, which has to leave them the
# same. Effects that wait are looked at again at each turn, so the twin is still much quicker.
compare "a few effects on each piece" 100 '/^  result/,$p' '
  print "numbers n, m\nwords c"
  for (i = 0; i < 600; i++) print "layers l" i
  for (i = 0; i < 600; i++) print "piece p" i ": n = " below(9) ", m = " below(5) ", c = " pick("red|blue")
  for (i = 0; i < 3000; i++) {
    at = below(600)
    p = "p" at
    head = "effect e" i " in l" (twin ? at : 0) " " pick("on|on|while " p " and m > 2 on")
    action = pick("n += n|n += m|m += 1|c = red|c = blue|m = " p ".n|m += count(" p " and c has red)")
    print head " " p pick("| and c has red| and n > 4") ": " action
  }'
