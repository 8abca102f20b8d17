Each method gets 100 slots, in 10 runs for each fraction (seeds 1 to 10).
A probe is a look at one slot.

EMPTY 5%: 95 keys, 5 to spare
                         linear probing  double hashing  funnel hashing
failed keys                           0               0               1
all keys, on average                5.5             2.9            23.0
the last 10, on average            23.8             9.6            53.6
  in theory                        58.9            10.3               -
  in the best run                   8.4             6.8            53.3
  in the worst run                 35.6            12.6            53.9
runs won                              1               9               0
most probes                          81              44              57
  with seed                           6              10               2
  for key                            92              95              94

EMPTY 1/2: 50 keys, 50 to spare
                         linear probing  double hashing  funnel hashing
failed keys                           0               0               0
all keys, on average                1.5             1.3             7.5
the last 10, on average             2.2             1.8            13.6
  in theory                         2.1             1.8               -
  in the best run                   1.2             1.4            12.1
  in the worst run                  4.3             2.0            14.3
runs won                              4               6               0
most probes                          12               5              18
  with seed                           5               1               2
  for key                            42              49              49

EMPTY 5%: 95 keys, 5 to spare
                         linear probing  double hashing  funnel hashing
failed keys                           0               0               1
all keys, on average                5.5             2.9            23.0
the last 10, on average            23.8             9.6            53.6
  in theory                        58.9            10.3               -
  in the best run                   8.4             6.8            53.3
  in the worst run                 35.6            12.6            53.9
runs won                              1               9               0
most probes                          81              44              57
  with seed                           6              10               2
  for key                            92              95              94

THE LAST KEYS, ON AVERAGE
empty  linear probing  double hashing  funnel hashing  failed  most wins
5%               23.8             9.6            53.6       1  double hashing
1/2               2.2             1.8            13.6       0  double hashing
5%               23.8             9.6            53.6       1  double hashing
