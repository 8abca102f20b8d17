Each method gets 90 keys and 100 slots, with 10 to spare (seed 2).
A probe is a look at one slot.

SUMMARY
                placed  failed  mean probes  most probes  for key
linear probing      90       0          3.2           27       77
double hashing      90       0          2.4           17       89
funnel hashing      90       0         17.1           48       90

FAILED INSERTIONS
None.

PROBE HISTOGRAMS
How many keys took that many probes. Each further # is four times as many.
probes  linear probing  double hashing  funnel hashing
     1  51 ###          49 ###           4 ##
     2  12 ##           16 ###           4 ##
   3-4  11 ##           12 ##            8 ##
   5-8   8 ##           11 ##           15 ##
  9-16   6 ##            1 #            22 ###
 17-32   2 #             1 #            21 ###
 33-64   .               .              16 ###

THE LAST INSERTIONS
probes for               linear probing  double hashing  funnel hashing
the last 10, on average             6.7             5.8            43.5
key 81                               12               3              39
key 82                                2               2              40
key 83                                7               1              41
key 84                                4               8              42
key 85                               12               6              43
key 86                               14               6              44
key 87                                3               6              45
key 88                                4               3              46
key 89                                8              17              47
key 90                                1               6              48

THE WINNER
probes for              linear probing  double hashing  funnel hashing
the last 3, on average             4.3             8.7            47.0
The winner is linear probing.

FUNNEL OCCUPANCY
                 buckets  slots  keys    full
level 1            4 x 7     28    28  100.0%  ####################
level 2            3 x 7     21    21  100.0%  ####################
level 3            2 x 7     14    14  100.0%  ####################
level 4            1 x 7      7     7  100.0%  ####################
level 5            1 x 7      7     7  100.0%  ####################
level 6            1 x 7      7     7  100.0%  ####################
level 7            1 x 7      7     6   85.7%  #################...
random overflow    9 x 1      9     0    0.0%  ....................

ROUTE OF KEY 90 in linear probing
Placed in slot 69 after 1 probe.

ROUTE OF KEY 90 in double hashing
Placed in slot 54 after 6 probes, in steps of 57.
probe  slot  found
    1    69  key 77
    2    26  key 50
    3    83  key 79
    4    40  key 38
    5    97  key 82
    6    54  room

ROUTE OF KEY 90 in funnel hashing
Placed in slot 89 after 48 probes.
         bucket  probes  found  slots
level 1       2       7  full   14-20
level 2       1       7  full   35-41
level 3       0       7  full   49-55
level 4       0       7  full   63-69
level 5       0       7  full   70-76
level 6       0       7  full   77-83
level 7       0       6  room   84-89
