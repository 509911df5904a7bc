#!/bin/sh
# Tests the output and exit codes of the built program, $PROGRAM. It runs in an empty folder.
set -e

# Runs a command, saves what it prints in the files out and err, and checks its exit code.
expect_exit() {
  expected_code=$1
  shift
  code=0
  "$@" > out 2> err || code=$?
  if [ "$code" != "$expected_code" ]; then
    echo "$*: expected exit code $expected_code, but got $code: $(cat err)"
    exit 1
  fi
}

expect_text() {
  grep -qF -- "$2" "$1" || { echo "expected '$2' in $1, but got: $(cat "$1")"; exit 1; }
}

cat > bench.lab <<'END'
instrument mixer can mix
instrument oven can heat
instrument spare can heat
recipe paste
  step mix 5
  wait 10 to 30
  step heat 20
sample a paste
END
expect_exit 0 "$PROGRAM" bench.lab
expect_text out 'a (paste): finished at minute 37'

expect_exit 2 "$PROGRAM" missing
expect_text err 'no such file or folder'

expect_exit 0 "$PROGRAM" --help
expect_text out usage

# A backlog of 500 samples, with a breakdown every hour and a lossy network. None is left waiting.
{
  grep -v '^sample' bench.lab
  seq 500 | sed 's/.*/sample s& paste/'
  for hour in $(seq 80); do echo "break oven at $((hour * 60)) until $((hour * 60 + 10))"; done
  echo 'network loses 30%'
} > backlog.lab
expect_exit 0 "$PROGRAM" backlog.lab
expect_text out ' 0 waiting.'

# The largest numbers that a lab file allows.
cat > largest.lab <<'END'
instrument mixer can mix
recipe slow
  step mix 1000000
  wait 1000000 to 1000000
  step mix 1000000
sample a slow at 1000000
network delays 3600 to 3600 seconds
END
expect_exit 0 "$PROGRAM" largest.lab
expect_text out 'a (slow): finished at minute 4000122'

# The latest ruling that a lab file allows.
cat > late.lab <<'END'
instrument mixer can mix
recipe slow
  step mix 1000000
sample a slow
break mixer at 999999 until 1000000
ruling a mix redo after 1000000
END
expect_exit 0 "$PROGRAM" late.lab
expect_text out 'a (slow): finished at minute 3000001'

# The backlog again, with a ruling ready for every sample. None is left in doubt.
{
  cat backlog.lab
  seq 500 | sed 's/.*/ruling s& heat happened after 30/'
} > ruled.lab
expect_exit 0 "$PROGRAM" ruled.lab
expect_text out ' 0 in doubt, 0 waiting, 0 discarded.'

# The longest hold that a lab file allows.
{
  cat bench.lab
  echo 'hold a at 0 until 1000000'
} > long-hold.lab
expect_exit 0 "$PROGRAM" long-hold.lab
expect_text out 'a (paste): finished at minute 1000035'

# 20,000 holds, last first. The sample is free for one minute in 50, which never fits both its steps.
{
  cat bench.lab
  seq 999950 -50 0 | awk '{ print "hold a at " $1 " until " $1 + 49 }'
} > many-holds.lab
expect_exit 0 "$PROGRAM" many-holds.lab
expect_text out 'a (paste): finished at minute 1000034'

# The backlog again, with a different hold for every sample. None is left waiting.
{
  cat backlog.lab
  seq 500 | awk '{ print "hold s" $1 " at " $1 * 10 " until " $1 * 10 + 90 }'
} > backlog-with-holds.lab
expect_exit 0 "$PROGRAM" backlog-with-holds.lab
expect_text out ' 0 waiting.'
