#!/bin/sh
# Times catching up at its promised size: 12 computers, 10,000 missed events, and live ones as well.
set -eu

# Takes the line that cuts pc12 off and the line that brings it back at 30,000 ms, and then any
# lines that come in between. A live event's text is the time that it was posted.
expect_prompt_catch_up() {
  {
    printf '%s\n' 'computers 12' "500 $1" "30000 $2"
    shift 2
    printf '%s\n' "$@"
    seq 0 9999 | awk '{ print 2000 + 2 * $1, "post pc" (1 + $1 % 11), "missed" }'
    seq 30300 100 42000 | awk '{ print $1, "post pc" (1 + NR % 12), "live", $1 }'
  } > script
  "$PROGRAM" run script --seed "$seed" > out
  grep -q 'Computers that lack an event: 0\.' out
  awk '
    /^pc/ { computer = $1 }
    $3 == "joins" && $1 > 30300 { print "the ring was late, or broke:", $0; bad = 1 }
    computer == "pc12" && $3 == "joins" { joined = $1 }
    computer == "pc12" && $3 == "learns" { learned++; last = $1 }
    $3 == "delivers" && $7 == "live" { live++; if ($1 - $8 > 100) { print "late:", $0; bad = 1 } }
    END {
      if (learned != 10000 || last - joined > 10000 || live != 12 * 118 || last < 30500) {
        print "learned", learned, "from", joined, "to", last, "ms, with", live, "live deliveries"
        bad = 1
      }
      exit bad
    }' out
}

for seed in 1 2 3; do
  expect_prompt_catch_up 'crash pc12' 'restart pc12'
  expect_prompt_catch_up 'split pc12' 'heal'
  expect_prompt_catch_up 'crash pc12' 'restart pc12' \
    "$(seq 2000 400 22000 | sed 's/$/ lose-token/')"

  # Each of the others has events that nobody else has.
  expect_prompt_catch_up "split $(seq -f 'pc%g' -s ' | ' 1 12)" 'heal'
done
