Each method gets 71 keys and 100 slots, with 29 to spare (seed 0).
A probe is a look at one slot.

SUMMARY
                placed  failed  mean probes  most probes  for key
linear probing      71       0          1.8            8       61
double hashing      71       0          1.7            8       64
funnel hashing      71       0         11.7           29       71

FAILED INSERTIONS
None.

PROBE HISTOGRAMS
How many keys took that many probes. Each further # is four times as many.
probes  linear probing  double hashing  funnel hashing
     1  49 ###          46 ###           4 ##
     2   8 ##           16 ###           4 ##
   3-4   8 ##            6 ##            8 ##
   5-8   6 ##            3 #            14 ##
  9-16   .               .              20 ###
 17-32   .               .              21 ###

THE LAST INSERTIONS
probes for               linear probing  double hashing  funnel hashing
the last 10, on average             3.1             3.7            25.1
key 62                                2               7              22
key 63                                5               5              23
key 64                                3               8              24
key 65                                1               1              23
key 66                                3               4              25
key 67                                6               2              24
key 68                                1               4              26
key 69                                1               1              27
key 70                                1               1              28
key 71                                8               4              29

FUNNEL OCCUPANCY
                 buckets  slots  keys    full
level 1            4 x 6     24    24  100.0%  ####################
level 2            3 x 6     18    18  100.0%  ####################
level 3            2 x 6     12    12  100.0%  ####################
level 4            2 x 6     12    12  100.0%  ####################
level 5            1 x 6      6     5   83.3%  ################....
level 6            1 x 6      6     0    0.0%  ....................
level 7            1 x 6      6     0    0.0%  ....................
level 8            1 x 6      6     0    0.0%  ....................
random overflow   10 x 1     10     0    0.0%  ....................

To see a key's routes, add an option such as --key 71
