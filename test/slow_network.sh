#!/bin/sh
# Plays rooms on a slow network that are too large, or run too long, for the ordinary tests.
set -eu

# Takes the time at which the room should come to rest, the counts of events and deliveries, and
# then the script's lines. Exit code 0 from `run` means that the audit found no broken rule.
expect_rest() {
  printf 'The room came to rest at %s ms.\n' "$1" > expected
  printf 'Events posted: %s. Deliveries: %s. Events that nobody delivered: 0.\n' "$2" "$3" >> expected
  shift 3
  printf '%s\n' "$@" | "$PROGRAM" run --summary > out
  head -n 2 out | diff expected -
}

expect_rest 70000 2 80 'computers 40' '0 delay 25' \
  '60000 post pc1 Ann wins' '60000 post pc40 Bo wins' '70000 heal'
expect_rest 70000 2 20 'computers 10' '500 post pc2 The final begins' '1000 delay 50' \
  '61000 post pc1 Ann wins' '70000 heal'
expect_rest 90000 1 40 'computers 40' '1000 delay 100' '61000 post pc7 Ann wins' '90000 heal'
expect_rest 80000 2 9 'computers 10' '0 delay 100' '5000 split pc1 pc2 pc3 pc4' '6000 crash pc10' \
  '66000 post pc1 Ann wins' '66000 post pc5 Bo wins' '80000 delay 100'
expect_rest 120700 1 4 'computers 5' '0 delay 100' '60000 delay 3' '120000 crash pc5' \
  '120001 post pc1 Ann wins' '120700 heal'
