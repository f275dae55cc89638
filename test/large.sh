#!/bin/sh
# Plays scripts that are too many or too large for the ordinary tests. Exit code 0 from `run` means
# that the audit found no broken rule.
set -eu

play() {
  "$PROGRAM" invent --computers "$1" --events "$2" --faults "$3" --seed "$4" > script
  if ! "$PROGRAM" run script --seed "$4" --summary > out || ! grep -q 'room came to rest' out \
    || ! grep -q 'lack an event: 0' out; then
    echo "with $1 computers, $2 events, $3 faults and seed $4:"
    cat out
    exit 1
  fi
}

for seed in $(seq 1 200); do
  play $((2 + seed % 8)) 200 25 "$seed"
done

play 5 100000 20000 1
play 100 2000 10 1
play 5 1000000 2000 1
grep -q 'Events posted: 1000000\.' out

# A million events wait at a computer that restarts 10,000 times, too often for it to send any.
{
  echo 'computers 5'
  seq 1000000 | sed 's/^/100 post pc2 event /'
  seq 100 5 50095 | sed 's/$/ restart pc2/'
} > script
"$PROGRAM" run script --summary > out
grep -q 'room came to rest' out
grep -q 'Events posted: 1000000\. Deliveries: 5000000\. Events that nobody delivered: 0\.' out
