# How the scripts that test speed limit time. It's processor time, since they run side by side.

# Arguments: the most seconds allowed, a scenario's file, and what to call it if it fails. Replays
# it into FILE.out, and prints how many milliseconds that took.
replay_within() (
  ulimit -t "$1"
  "$PROGRAM" "$2" > "$2.out" || { echo "$3: failed or took over $1 s" >&2; exit 1; }
  times > used
  awk -F '[ms ]+' 'NR == 2 { print int(1000 * (60 * ($1 + $3) + $2 + $4)) }' used
)
