#!/bin/sh
# Plays rooms on a slow network that are too large, or run too long, for the ordinary tests.
set -eu

# Takes the time at which the room should come to rest, the counts of events, deliveries, events
# learned and computers that lack one, and then the script's lines. Exit code 0 from `run` means
# that the audit found no broken rule. Each script's last line changes nothing, and only makes the
# run last until then.
expect_rest() {
  printf 'The room came to rest at %s ms.\n' "$1" > expected
  printf 'Events posted: %s. Deliveries: %s. Events that nobody delivered: 0.\n' "$2" "$3" >> expected
  printf 'Events learned late: %s. Computers that lack an event: %s.\n' "$4" "$5" >> expected
  shift 5
  printf '%s\n' "$@" | "$PROGRAM" run --summary > out
  head -n 3 out | diff expected -
}

expect_rest 70000 2 80 0 0 'computers 40' '0 delay 25' \
  '60000 post pc1 Ann wins' '60000 post pc40 Bo wins' '70000 heal'
expect_rest 70000 2 20 0 0 'computers 10' '500 post pc2 The final begins' '1000 delay 50' \
  '61000 post pc1 Ann wins' '70000 heal'
expect_rest 90000 1 40 0 0 'computers 40' '1000 delay 100' '61000 post pc7 Ann wins' '90000 heal'
expect_rest 80000 2 9 0 10 'computers 10' '0 delay 100' '5000 split pc1 pc2 pc3 pc4' \
  '6000 crash pc10' '66000 post pc1 Ann wins' '66000 post pc5 Bo wins' '80000 delay 100'
expect_rest 120700 1 4 0 1 'computers 5' '0 delay 100' '60000 delay 3' '120000 crash pc5' \
  '120001 post pc1 Ann wins' '120700 heal'

# A minute after a slow spell, 40 computers get over a crash or a split within 2,300 ms, and a lost
# token within 1,200.
expect_rest 122300 1 39 0 1 'computers 40' '0 delay 100' '60000 delay 3' '120000 crash pc40' \
  '120001 post pc1 Ann wins' '122300 heal'
expect_rest 122300 1 39 0 1 'computers 40' '0 delay 100' '60000 delay 3' '120000 split pc40' \
  '120001 post pc1 Ann wins' '122300 delay 3'
expect_rest 121200 1 40 0 0 'computers 40' '0 delay 100' '60000 delay 3' '120000 lose-token' \
  '120001 post pc1 Ann wins' '121200 heal'

# The two sides of a split catch up over a slow and lossy network, through more faults.
rounds=$(seq 1 120 | awk '{ print 1990 + 10 * $1, "post pc" ($1 % 2 ? 1 : 6), "Round", $1 }')
expect_rest 160000 120 360 360 0 'computers 6' '1000 split pc1 pc2' "$rounds" '5000 delay 100' \
  '20000 loss 20%' '20000 heal' '22000 lose-token' '23000 restart pc1' '40000 loss 0%' '160000 heal'

# Plays the file `script` with this seed, and then idles. Within a minute of its last line, each
# computer has to be on the ring that it ends on, and it mustn't have given up on that ring since.
expect_lasting_ring() {
  last=$(tail -n 1 script | cut -d ' ' -f 1)
  echo "$((last + 70000)) loss 0" >> script
  if ! "$PROGRAM" run script --seed "$1" > out \
    || ! grep -q "room came to rest at $((last + 70000)) ms" out \
    || ! awk -v deadline=$((last + 60000)) '$3 == "joins" && $1 > deadline { exit 1 }' out; then
    echo "no lasting ring with seed $1:"
    grep -v ' post ' script
    exit 1
  fi
}

# Invented faults, as they are and up to ten times as far apart, in rooms of 2 to 40.
for seed in $(seq 1 39); do
  "$PROGRAM" invent --computers $((1 + seed)) --events 40 --faults 8 --seed "$seed" |
    awk -v delay=$((seed % 3 ? 100 : 2 * seed)) -v stretch=$((1 + seed % 10)) \
      'NR == 1 { print; print "0 delay " delay; next } { $1 *= stretch; print }' > script
  expect_lasting_ring "$seed"
done

# A room breaks into many sides, and heals just as they're giving up on each other.
for heal_at in $(seq 16000 200 19000); do
  sides=$(seq 1 40 | awk '{ printf "pc%d %s", $1, ($1 % 5 || $1 == 40) ? "" : "| " }')
  printf '%s\n' 'computers 40' '0 delay 100' "10000 split $sides" "$heal_at heal" > script
  expect_lasting_ring "$heal_at"
done
