Each method gets 500 slots, in 4 runs for each fraction (seeds 13 to 16).
A probe is a look at one slot.

EMPTY 0: 500 keys, 0 to spare
                        linear probing  double hashing  funnel hashing
failed keys                          0               0               9
all keys, on average              11.9             6.0            59.1
the last 3, on average           259.1           203.8           181.8
  in theory                          -           305.6               -
  in the best run                237.7           168.7           181.0
  in the worst run               289.0           269.7           183.0
runs won                             1               3               0
most probes                        452             339             184
  with seed                         15              15              13
  for key                          497             495             494

THE LAST KEYS, ON AVERAGE
empty  linear probing  double hashing  funnel hashing  failed  most wins
0               259.1           203.8           181.8       9  double hashing
