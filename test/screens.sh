#!/bin/sh
# Tests that a backlog of different recipes takes $PROGRAM about as long as one of a single recipe.
set -e

bench() {
  for action in dose react wash measure; do
    for i in 1 2 3; do echo "instrument $action$i can $action"; done
  done
}

# 1,000 samples, each with its own recipe. The arguments are its wait and reaction time, in awk.
screen() {
  bench
  seq 0 999 | awk '{
    i = $1
    print "recipe r" i "\nstep dose 5\nwait " '"$1"' " to 40\nstep react " '"$2"'
    print "wait 0 to 10\nstep wash 5\nstable\nstep measure 8\nsample s" i " r" i
  }'
}

# The limit goes by this machine's speed. A screen takes two or three times as long as this one.
screen 10 45 > uniform.lab
started=$(date +%s)
"$PROGRAM" uniform.lab > out
limit=$((10 * ($(date +%s) - started + 1)))

expect_quick() {
  timeout $limit "$PROGRAM" "$1" > out || { echo "$1 failed, or took over $limit seconds"; exit 1; }
  grep -q ': 1000 finished' out || { echo "$1: $(tail -n 2 out)"; exit 1; }
}

# The checksum is of the report that's printed if every sample is planned afresh on every beat.
screen 'int(i / 40)' '25 + i % 40' > screen.lab
expect_quick screen.lab
[ "$(cksum < out)" = "2664770232 423166" ] || { echo "the screen's report has changed"; exit 1; }

# 1,000 samples whose every length and limit is drawn. The arguments are the seed, the actions that
# a recipe may begin with, the percentage that are stable after that step, and each one's holds.
drawn() {
  bench
  awk -v seed="$1" -v actions="$2" -v stable="$3" -v holds="$4" '
    function between(low, high) { return low + int(rand() * (high - low + 1)) }
    BEGIN {
      srand(seed)
      choices = split(actions, first)
      for (i = 0; i < 1000; i++) {
        print "recipe r" i "\nstep " first[between(1, choices)] " " between(1, 9)
        if (between(1, 100) <= stable) print "stable"
        else print "wait " between(0, 20) " to " between(20, 600)
        print "step react " between(20, 70) "\nwait 0 to " between(0, 20)
        print "step wash " between(1, 9) "\nstable\nstep measure " between(1, 15)
        print "sample s" i " r" i " at " between(0, 100)
        for (hold = 0; hold < holds; hold++) {
          from = between(0, 15000)
          print "hold s" i " at " from " until " from + between(1, 200)
        }
      }
    }'
}

drawn 1 'dose wash measure' 30 0 > several-racks.lab
expect_quick several-racks.lab

{ drawn 2 dose 0 3; echo 'network loses 30%'; } > holds-and-loss.lab
expect_quick holds-and-loss.lab
