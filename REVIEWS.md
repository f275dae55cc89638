# Reviews

## 2027-01-08, of e522576
I found no broken rule on order, safe marks, settling or records. There's one bug, of speed. The
finding that matters most is the lost post under "For the owner to decide".

### What I tried
- About 234,000 random scripts, with 1 to 40 computers, delays of 1 to 5000, loss of up to 100%, and
  faults timed to strike while rings re-form. A checker of my own read the printed output, and
  checked order, safe marks, settling, records, the last rings, coming to rest and every count.
- Odd scripts and options: a byte order mark, CR LF, tabs, control characters, text that looks like
  a comment or a split, and the edge of each limit.
- Large runs: a million events, a million missed, 60,000 rings, events of 100 KB, four idle hours,
  and 200 computers with a crash, with loss, or each on its own.

### Bugs
**1. One crash in the largest room takes five minutes to simulate at `delay 100`.**

    computers 200
    0 delay 100
    40000 crash pc7

It should take well under a minute. There's no event and no loss, and README.md gives 200 computers
about 40 seconds at this delay, with minutes only for heavy loss or `delay 5000`. `run --summary`
took 308 seconds, and then gave a sound answer. Without the last line it takes 36. At the usual
delay, `computers 200` alone takes 2 seconds, and adding `5000 crash pc7` makes that 33.

### For the owner to decide
**1. A crash can still lose a post for good.** This is the open question in NOTES.md. It needs no
packet loss and no split. Here the power blinks, and nobody ever delivers "Ann wins":

    computers 2
    1010 post pc1 Bo wins
    1010 post pc2 Ann wins
    1014 restart pc1
    1014 restart pc2

The ticket asks that pc2 keep the event until it has delivered it. In a busy room this is less rare
than NOTES.md suggests. With 5 computers taking turns to post every 2 ms, restarting them all at
once lost a post at 75 of the 400 moments that I tried. Restarting just one lost none there, but can
under loss: in the same two computers, try `900 loss 10%`, both posts at 3610 and
`3616 restart pc2`.

**2. "Nobody delivered" doesn't say which events to post again.** README.md says that an event
that's waiting at a computer that's off needn't be. But change the two restarts above to crashes,
and `run --record` lists `1010 ms pc2: Ann wins`, which is lost. Crash them at 1011 instead, and it
lists the same line, for an event that's kept and goes out after a restart. A reader who leaves the
first loses a result, and one who posts the second again has it twice.

**3. On a slow network, the newest event can go first in every record.** The room is never split:

    computers 3
    0 delay 30
    5000 crash pc3
    10000 lose-token
    15000 lose-token
    20000 post pc1 Round 1
    30000 post pc2 Round 2
    60000 restart pc3
    60005 post pc3 Ann wins the final

Every record reads "Ann wins the final", "Round 1", "Round 2". pc3 forms a ring of one, with a low
number, before the others' answers reach it. The same post at 61000 goes last. That follows the
rules on a record's order and on rings of one, but may not be what a tournament wants.

### Also seen
Catching up after a split takes time that grows with the square of the rings that each side went
through. With 6 computers, runs with 15,000, 30,000 and 60,000 lost tokens took 2, 7 and 29 seconds.
A real script is unlikely to have that many.

## 2027-01-08, a second review, of 7e43c71
I found no new bug. The code is as it was for the review above, so its findings still stand.

### What I tried
- The promises about time, which that review's checker left out. All held.
  - Rule 6's minute: about 10,000 scripts, most with 20 to 40 computers, that end a spell of long
    delays, heavy loss or splits. The slowest took 47 seconds.
  - Rule 9: 600 faults, each a minute after a slow spell, beside a build with fixed timers. The
    worst took 1.1 times as long.
  - Rule 15: 80 runs, half with the missed events spread over many rings. Catching up took at most
    872 ms, and a live event at most 34.
- 3,000 scripts with no restart, beside the build from before the last ticket. Every output matched.
- 300 invented scripts for rooms of 41 to 130. Each came to rest, with no event lacking.
- Four hours of split and 40% loss, a backlog of 100,000 posts, and 10,000 events among 200
  computers. None took over 20 seconds.
- One computer that keeps restarting, or keeps being cut off.
- Every Unicode character in an event. Links, pipes, odd file names, closed streams, a full disk,
  the same script twice, and `run` piped into itself.

### For the owner to decide
**1. On a slow network, one computer that keeps restarting can stop the whole room.** There's no
loss and no split here, and pc1 to pc39 stay on:

    (echo computers 40; echo 0 delay 100; echo 11000 post pc2 Ann wins
     seq -f '%.0f restart pc40' 10000 3000 130000) | tmp/main run

Nobody delivers "Ann wins" for two minutes, until the restarts end. With one every 4 seconds, it
takes under 3 seconds. Nothing is lost, and rule 6 promises progress only once the faults stop, but
neither README.md nor NOTES.md warns that one bad computer can hold up the rest.

### Also seen
- NOTES.md says that at `delay 100` the worst of thousands of scripts took 19 seconds to reach a
  lasting ring. After a slower spell, 40 computers often take 30. With `--seed 134`, the script
  `computers 40`, `3000 delay 5000`, `28000 delay 100` takes 45, which is still within rule 6.
- Direction marks count as control characters. So a Hebrew or Arabic name that's pasted with an
  invisible U+200F is shown with a U+FFFD, in journals and in records.
- `invent --faults 17300000 --events 0` prints times beyond 32 bits, which `run` refuses. No real
  script needs that many.
