#!/bin/sh
# Tests that a backlog of different recipes takes $PROGRAM about as long as one of a single recipe.
set -e

bench() {
  for action in dose react wash measure; do
    for i in 1 2 3; do echo "instrument $action$i can $action"; done
  done
}

# 1,000 samples, each with its own recipe. The arguments are its wait and reaction time, in awk.
screen() {
  bench
  seq 0 999 | awk '{
    i = $1
    print "recipe r" i "\nstep dose 5\nwait " '"$1"' " to 40\nstep react " '"$2"'
    print "wait 0 to 10\nstep wash 5\nstable\nstep measure 8\nsample s" i " r" i
  }'
}

# The limit goes by this machine's speed. A screen takes two or three times as long as this one.
screen 10 45 > uniform.lab
started=$(date +%s)
"$PROGRAM" uniform.lab > out
limit=$((10 * ($(date +%s) - started + 1)))

expect_quick() {
  timeout $limit "$PROGRAM" "$1" > out || { echo "$1 failed, or took over $limit seconds"; exit 1; }
  grep -q ': 1000 finished' out || { echo "$1: $(tail -n 2 out)"; exit 1; }
}

# The checksum is of the report that's printed if every sample is planned afresh on every beat.
screen 'int(i / 40)' '25 + i % 40' > screen.lab
expect_quick screen.lab
[ "$(cksum < out)" = "2664770232 423166" ] || { echo "the screen's report has changed"; exit 1; }
