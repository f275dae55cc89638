#!/bin/sh
# Times faults in a room of 200. Machines differ, so each run's processor time is measured against
# that of a quiet room, which takes about a second.
set -eu

# Plays the script with these lines, and prints the milliseconds of processor time that it took.
time_to_play() {
  printf '%s\n' "$@" > script
  ("$PROGRAM" run script > out && times > spent) || exit 1
  awk -F '[ms]' 'NR == 2 { printf "%d\n", 60000 * $1 + 1000 * $2 }' spent
}

quiet=$(time_to_play 'computers 30' '1000000 heal')

# Takes how many times as long as the quiet room it may take, and then the script's lines.
expect_within() {
  limit=$(($1 * quiet))
  shift
  took=$(time_to_play 'computers 200' "$@")
  grep -q 'room came to rest' out
  if [ "$took" -gt "$limit" ]; then
    echo "it took $took ms, and should take at most $limit: $*"
    exit 1
  fi
}

# The checksums are of the whole output, which tuning mustn't change.
expect_within 2 '5000 crash pc7'
[ "$(cksum < out)" = '2164645128 682392' ]
expect_within 25 '0 delay 100' '40000 crash pc7'
[ "$(cksum < out)" = '2050409774 682392' ]

# Every other kind of fault, at the leader, at one member and at half the room.
half=$(seq -f 'pc%g' -s ' ' 1 100)
for fault in 'crash pc1' 'split pc1' 'split pc200' "split $half" 'restart pc1' 'lose-token'; do
  expect_within 2 "5000 $fault"
done

expect_within 2 "$(seq -f '5000 crash pc%g' 1 2 200)"
expect_within 2 '0 crash pc7' '5000 restart pc7'
expect_within 2 "0 split $half" '5000 heal'
expect_within 2 '5000 loss 30%' '5000 lose-token' '10000 loss 0%'
