#!/bin/sh
# Times faults in a room of 200. Machines differ, so each run's processor time is measured against
# that of a quiet room, which takes about a second.
set -eu

# Plays the script with these lines, and prints the milliseconds of processor time that it took.
time_to_play() {
  printf '%s\n' "$@" > script
  ("$PROGRAM" run script > out && times > spent) || exit 1
  awk -F '[ms]' 'NR == 2 { printf "%d\n", 60000 * $1 + 1000 * $2 }' spent
}

quiet=$(time_to_play 'computers 30' '1000000 heal')

# Takes how many times as long as the quiet room it may take, and then the script's lines.
expect_within() {
  limit=$(($1 * quiet))
  shift
  took=$(time_to_play 'computers 200' "$@")
  grep -q 'room came to rest' out
  if [ "$took" -gt "$limit" ]; then
    echo "it took $took ms, and should take at most $limit: $*"
    exit 1
  fi
}

# The checksums are of the whole output, which tuning mustn't change.
expect_within 2 '5000 crash pc7'
[ "$(cksum < out)" = '2164645128 682392' ]
expect_within 25 '0 delay 100' '40000 crash pc7'
[ "$(cksum < out)" = '2050409774 682392' ]
