# Reviews

## 2027-01-06, at 06615c3
I found two bugs, both of speed. I found no wrong answer and no panic.

### What I tried
- 20,000 random scenarios through the built command, against a model of NOTES.md's rules that I wrote in another language. They mixed groups, sources, durations, conditions, loops, removals, 64-bit limits and names that look like keywords. All agreed in output, errors and exit code. I compared whom each effect waited for, but not the reasons or their order.
- Odd text and files: empty input, a byte order mark, UTF-16, other line breaks, invisible characters, a 70 MB line, a scenario twice over, a link, a folder, and the command's own output.
- The library, from a caller of my own: empty names, filters and actions, refusals in a group, a copied board, and a filter nested 100,000 deep.
- Large boards with known answers, and the same effects in another order or in other layers. The times below were taken with three runs at once on four cores.

### Bug 1: a few effects on each piece take over nine minutes, though no piece affects another
Each of 1,000 pieces has five effects that read and change only that piece.

    awk 'BEGIN {
      print "layers l\nnumbers n"
      for (i = 0; i < 1000; i++) print "piece p" i ": n = 3"
      for (i = 0; i < 5000; i++) print "effect e" i " in l on p" (i % 1000) ": n += n"
      print "show p0"
    }' | tmp/main

- **The right answer** is `p0: n = 96`, in seconds. README.md says that the time grows with the effects that interact, and that with effects that name different pieces, "5,000 on 1,000 pieces take under a second". Here each interacts with just four others. With each piece's five in five layers, the answer comes in 0.4 s.
- **The program** had printed nothing when I stopped it at 560 s. With five effects on each of 100, 200 and 400 pieces, it gave the right answer in 0.7, 4.5 and 33 s.
- It needs no loop. Give each of 2,500 pieces `effect bI in l on pI and c has red: n += 1`, and then give each `effect dI in l on pI: c = red`. That was also stopped at 560 s, and takes 32 s for 1,000 pieces. With the dyes added first, 2,500 take 0.8 s.

### Bug 2: 300 effects on 300 pieces take three and a half minutes
200 effects count the red pieces, and 100 younger ones each turn a piece red.

    awk 'BEGIN {
      print "layers l\nnumbers n\nwords c"
      for (i = 0; i < 300; i++) print "piece p" i ": n = 3"
      for (i = 0; i < 200; i++) print "effect b" i " in l on n > 0: n += count(c has red)"
      for (i = 0; i < 100; i++) print "effect d" i " in l on p" i ": c = red"
      print "show p0"
    }' | tmp/main

- **The right answer** is `p0: n = 20003, c = red`, in the "one to five seconds" that README.md gives for 300 tangled effects on 300 pieces. With the dyes added first, the effects apply in the same order, and it takes 2.9 s.
- **The program** gave that answer after 206 s, and 213 s in another run. With 100 pieces, 66 counters and 34 dyes it takes 2 s, where README.md says "up to about 0.1 s".

### For the owner to decide
I ran each of these. They follow NOTES.md or README.md, so they aren't bugs, but they could hurt a game.
- **The weather can't go back.** `rain`, `sun`, `rain` in one group stops with `the effect name rain is already in use`, though `rain` is in no explanation. This is an open question in NOTES.md.
- **A replaced effect comes back unannounced,** which is the other open question. Bless a knight twice and remove the second blessing, and he's still blessed. If a replaced effect divides by zero, the `end turn` that ends its replacement leaves the board with no answer.
- **Replaced effects pile up.** 20,000 turns, each with a new weather and a `show`, take 11 s, against 0.3 s if each weather is removed by hand.
- **A clause in the wrong place can be read as words.** `effect e in l on k: c += fly as stance` adds the words `as`, `fly` and `stance`, and has no group. So it goes with `from k` and `while c has red`. After a number's action, the same slip is refused.
- **A board is only resolved at a `show`.** An effect that divides by zero after the last `show` gives no message, and the exit code is 0.
- **An effect outlives the piece that it names.** Curse `k`, remove `k` and add a new `k`, and the new one is cursed.
- Three that the owner has already settled still behave as NOTES.md says: looking one effect ahead can miss a piece, a started loop can pull an outsider in, and a loop can divide by zero where another order wouldn't.
