Each method gets 1 slot, in 1 run for each fraction (seed 18446744073709551615).
A probe is a look at one slot.

EMPTY 0: 1 key, 0 to spare
                              linear probing        double hashing        funnel hashing
failed keys                                0                     0                     0
all keys, on average                     1.0                   1.0                   1.0
the last 1, on average                   1.0                   1.0                   1.0
  in theory                              1.0                   1.0                     -
  in the best run                        1.0                   1.0                   1.0
  in the worst run                       1.0                   1.0                   1.0
runs won                                   0                     0                     0
most probes                                1                     1                     1
  with seed             18446744073709551615  18446744073709551615  18446744073709551615
  for key                                  1                     1                     1

THE LAST KEYS, ON AVERAGE
empty  linear probing  double hashing  funnel hashing  failed  most wins
0                 1.0             1.0             1.0       0  tie
