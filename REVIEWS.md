# Reviews

## 2027-01-06, at 06615c3
I found two bugs, both of speed. I found no wrong answer and no panic.

### What I tried
- 20,000 random scenarios through the built command, against a model of NOTES.md's rules that I wrote in another language. They mixed groups, sources, durations, conditions, loops, removals, 64-bit limits and names that look like keywords. All agreed in output, errors and exit code. I compared whom each effect waited for, but not the reasons or their order.
- Odd text and files: empty input, a byte order mark, UTF-16, other line breaks, invisible characters, a 70 MB line, a scenario twice over, a link, a folder, and the command's own output.
- The library, from a caller of my own: empty names, filters and actions, refusals in a group, a copied board, and a filter nested 100,000 deep.
- Large boards with known answers, and the same effects in another order or in other layers. The times below were taken with three runs at once on four cores.

### Bug 1: a few effects on each piece take over nine minutes, though no piece affects another
Each of 1,000 pieces has five effects that read and change only that piece.

    awk 'BEGIN {
      print "layers l\nnumbers n"
      for (i = 0; i < 1000; i++) print "piece p" i ": n = 3"
      for (i = 0; i < 5000; i++) print "effect e" i " in l on p" (i % 1000) ": n += n"
      print "show p0"
    }' | tmp/main

- **The right answer** is `p0: n = 96`, in seconds. README.md says that the time grows with the effects that interact, and that with effects that name different pieces, "5,000 on 1,000 pieces take under a second". Here each interacts with just four others. With each piece's five in five layers, the answer comes in 0.4 s.
- **The program** had printed nothing when I stopped it at 560 s. With five effects on each of 100, 200 and 400 pieces, it gave the right answer in 0.7, 4.5 and 33 s.
- It needs no loop. Give each of 2,500 pieces `effect bI in l on pI and c has red: n += 1`, and then give each `effect dI in l on pI: c = red`. That was also stopped at 560 s, and takes 32 s for 1,000 pieces. With the dyes added first, 2,500 take 0.8 s.

### Bug 2: 300 effects on 300 pieces take three and a half minutes
200 effects count the red pieces, and 100 younger ones each turn a piece red.

    awk 'BEGIN {
      print "layers l\nnumbers n\nwords c"
      for (i = 0; i < 300; i++) print "piece p" i ": n = 3"
      for (i = 0; i < 200; i++) print "effect b" i " in l on n > 0: n += count(c has red)"
      for (i = 0; i < 100; i++) print "effect d" i " in l on p" i ": c = red"
      print "show p0"
    }' | tmp/main

- **The right answer** is `p0: n = 20003, c = red`, in the "one to five seconds" that README.md gives for 300 tangled effects on 300 pieces. With the dyes added first, the effects apply in the same order, and it takes 2.9 s.
- **The program** gave that answer after 206 s, and 213 s in another run. With 100 pieces, 66 counters and 34 dyes it takes 2 s, where README.md says "up to about 0.1 s".

### For the owner to decide
I ran each of these. They follow NOTES.md or README.md, so they aren't bugs, but they could hurt a game.
- **The weather can't go back.** `rain`, `sun`, `rain` in one group stops with `the effect name rain is already in use`, though `rain` is in no explanation. This is an open question in NOTES.md.
- **A replaced effect comes back unannounced,** which is the other open question. Bless a knight twice and remove the second blessing, and he's still blessed. If a replaced effect divides by zero, the `end turn` that ends its replacement leaves the board with no answer.
- **Replaced effects pile up.** 20,000 turns, each with a new weather and a `show`, take 11 s, against 0.3 s if each weather is removed by hand.
- **A clause in the wrong place can be read as words.** `effect e in l on k: c += fly as stance` adds the words `as`, `fly` and `stance`, and has no group. So it goes with `from k` and `while c has red`. After a number's action, the same slip is refused.
- **A board is only resolved at a `show`.** An effect that divides by zero after the last `show` gives no message, and the exit code is 0.
- **An effect outlives the piece that it names.** Curse `k`, remove `k` and add a new `k`, and the new one is cursed.
- Three that the owner has already settled still behave as NOTES.md says: looking one effect ahead can miss a piece, a started loop can pull an outsider in, and a loop can divide by zero where another order wouldn't.

## 2027-01-06, a second review, at 3467a70
I found two more bugs: a false line in an explanation, and one of speed. I found no wrong value. The code is as it was at the review above, so its two bugs are still open. I didn't run them again.

### What I tried
- The waits' reasons and their order, which the review above left out. I ran 10,000 random boards, each with 3 to 14 effects in one layer, against my own model in another language, and every line agreed. 7,180 had a wait and 4,740 a loop. I wrote the model after reading the code, so I also checked whether the loops that it lists went in the order that it says. That found bug 1.
- 20,000 scenarios with one to three tokens added or replaced, and one scenario cut short at each of its 1,169 bytes. Each ran or exited with 1, and none panicked.
- Names with each of 139,242 printable characters outside ASCII, which were all accepted, and words that look like other words or like syntax.
- A pipe that stays open, which got each answer without waiting for more input.
- The library, added to a new project as layers/README.md says, with lookups of the wrong kind of attribute, and an answer kept after its board changed.
- Boards that are large in other ways: many attributes, many words, 5,000 layers, a target list of 10,000 names, a loop of 2,000 effects, a chain of 1,000, and a game of 4,000 turns. I timed one run at a time.

### Bug 1: an explanation names a loop that never existed, and an order that wasn't followed

    layers l
    numbers strength, armor
    words color
    piece king: strength = 1, color = red
    piece knight: strength = 1, armor = 1
    effect brace in l on all: strength += armor
    effect dye in l on armor > 0: color = red
    effect plate in l on color has red: armor += strength

- **The right answer** doesn't tell the reader that these three are one loop that goes oldest first. `plate` is in a loop with `dye`, and once `dye` has gone, in another with `brace`. NOTES.md's rules 4 and 5 say that a loop goes oldest first and that the explanation is true, and README.md says that a step lists "just the others in its loop".
- **The program** applies `dye`, then the older `brace`, and then `plate`, under which it prints `is in a loop with brace, dye, so they go oldest first`. Oldest first would have been `brace`, `dye`, `plate`. The library gives the same list in `loop_mates`. The order and the values do follow the rules.
- Of my 4,740 random boards with a loop, 415 had such a line, whose effects didn't go oldest first.

### Bug 2: attributes that no effect uses turn seconds into over a minute
300 effects read and change `n` on 300 pieces. Each piece also has 20 numbers and 20 sets of three words, which no effect mentions.

    awk 'BEGIN {
      print "layers l\nnumbers n"
      for (j = 0; j < 20; j++) print "numbers a" j "\nwords w" j
      for (i = 0; i < 300; i++) {
        print "piece p" i ": n = 3"
        for (j = 0; j < 20; j++) print "base p" i ": w" j " = red blue green"
      }
      for (i = 0; i < 300; i++) print "effect e" i " in l on n > 0: n += 1"
      print "show p0"
    }' | tmp/main

- **The right answer** has `n = 303`, in the "one to five seconds" that README.md gives for 300 of each. It says that the time grows with effects and pieces, and doesn't mention attributes. Without the unused ones, this takes 2.5 s.
- **The program** gave that answer after 72, 84 and 86 s in three runs. With just five unused attributes of each kind, it takes 26 s. With 20 of each on 100 pieces and 100 effects, it takes 2.4 s, where README.md says "up to about 0.1 s". Unlike in the bugs of the review above, no effect waits for another.

### For the owner to decide
I ran each of these. I don't count them as bugs, but they could hurt a game.
- **A loop that breaks up before it starts is still called a loop.** Give `k` the values `a = 1, b = 1, c = red`, and add on it `x: a += b`, `y: b += 1, b += count(a == 1 and c has red)` and `z: c = blue`. They go `z`, `y`, `x`. The step for `x` speaks of `y (in its loop)`, though no step lists a loop and the younger went first.
- **An effect can say that it waited for one that goes after it.** On a wet piece, add "boost red pieces", "dye wet pieces red" and "dry it". They go dry, boost, dye, and the boost says `waited for dye`. As README.md says, a reason only has to have been true at some earlier turn.
- **`while not color has red` doesn't mean that no piece is red.** It holds if any piece isn't red. Likewise `while not king` holds with the king on the board, if there's another piece, and `while king and knight` never holds.
- **Words that look alike don't match, with no warning.** An accent typed as its own character, a zero-width space or a soft hyphen makes a different word. `红，蓝`, with a full-width comma, is one word.
- **More slips are read as words.** `color = none` sets the word `none`, `color = red and blue` sets three words, and `color = skills` sets the word `skills`, though `strength = armor` copies an attribute.
- **A file cut short can give another answer, and exit with 0.** A last line needs no line break, so `n += 12` cut to `n += 1` is accepted.
- **Long lists of words take gigabytes.** 300 effects that each add their own word to all of 300 pieces take 1.1 GB, and 500 on 500 take 4.9 GB, even to show one piece.
- **Two more of README.md's figures are too hopeful.** A filter of `:all_of` nested 200,000 deep runs out of stack, where it says a million. 5,000 effects `on all: n += 1` on 1,000 pieces take 2 s and 785 MB, where it says under a second.
