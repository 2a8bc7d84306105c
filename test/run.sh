#!/bin/sh
# Runs the built program, $PROGRAM, on a real file and a real pipe.
set -e

cat > scenario <<'END'
layers boosts
numbers strength
words color
piece knight: strength = 3, color = white
effect banner in boosts on color has red: strength += 1
effect dye in boosts on knight: color = red
END

"$PROGRAM" scenario > from_file
cat scenario | "$PROGRAM" > from_pipe
cmp from_file from_pipe
test "$(tail -n 1 from_file)" = "    knight: strength = 4, color = red"

code=0
echo "show ghost" | "$PROGRAM" 2> errors || code=$?
test "$code" = 1
test "$(cat errors)" = "replay: line 1: there's no piece named ghost"
