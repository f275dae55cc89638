pc1
      0 ms  starts
     31 ms  joins ring 1/pc1: pc1 pc2 pc3
    101 ms  delivers #1 from pc1: The final begins
    106 ms  marks #1 safe
    122 ms  delivers #2 from pc3: Ann takes the first round
    125 ms  delivers #3 from pc2: Bo calls a timeout
    354 ms  settles ring 1/pc1 among pc1 pc2
    354 ms  leaves ring 1/pc1, with #2 #3 unconfirmed
    354 ms  joins ring 2/pc1: pc1 pc2
    354 ms  delivers #1 from pc1: Bo takes the second round
    358 ms  marks #1 safe
    530 ms  settles ring 2/pc1 among pc1 pc2
    530 ms  leaves ring 2/pc1
    530 ms  joins ring 3/pc1: pc1 pc2 pc3
    709 ms  delivers #1 from pc3: Ann wins the final
    719 ms  marks #1 safe

pc2
      0 ms  starts
     27 ms  joins ring 1/pc1: pc1 pc2 pc3
    103 ms  delivers #1 from pc1: The final begins
    109 ms  marks #1 safe
    352 ms  settles ring 1/pc1 among pc1 pc2
    352 ms    delivers #2 from pc3: Ann takes the first round
    352 ms    delivers #3 from pc2: Bo calls a timeout
    352 ms  leaves ring 1/pc1, with #2 #3 unconfirmed
    352 ms  joins ring 2/pc1: pc1 pc2
    355 ms  delivers #1 from pc1: Bo takes the second round
    356 ms  marks #1 safe
    526 ms  settles ring 2/pc1 among pc1 pc2
    526 ms  leaves ring 2/pc1
    526 ms  joins ring 3/pc1: pc1 pc2 pc3
    709 ms  delivers #1 from pc3: Ann wins the final
    714 ms  marks #1 safe

pc3
      0 ms  starts
     29 ms  joins ring 1/pc1: pc1 pc2 pc3
    103 ms  delivers #1 from pc1: The final begins
    105 ms  marks #1 safe
    120 ms  delivers #2 from pc3: Ann takes the first round
    341 ms  settles ring 1/pc1 among pc3
    341 ms  leaves ring 1/pc1, with #2 unconfirmed
    341 ms  joins ring 2/pc3: pc3
    529 ms  settles ring 2/pc3 among pc3
    529 ms  leaves ring 2/pc3
    529 ms  joins ring 3/pc1: pc1 pc2 pc3
    535 ms  learns #3 of ring 1/pc1 from pc2: Bo calls a timeout
    535 ms  learns #1 of ring 2/pc1 from pc1: Bo takes the second round
    706 ms  delivers #1 from pc3: Ann wins the final
    716 ms  marks #1 safe

The room came to rest at 720 ms.
Events posted: 5. Deliveries: 13. Events that nobody delivered: 0.
Events learned late: 2. Computers that lack an event: 0.
ok: no two computers delivered a pair of messages in opposite orders
ok: every member held each message before it was marked safe
ok: each old ring was settled before the next ring's messages
ok: computers that changed ring together had delivered the same messages
ok: each delivery was of a posted event, and none was repeated
ok: each record held only delivered events, once each and in order
