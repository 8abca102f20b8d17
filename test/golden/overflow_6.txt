Each method gets 3 keys and 6 slots, with 3 to spare (seed 3).
A probe is a look at one slot.

SUMMARY
                placed  failed  mean probes  most probes  for key
linear probing       3       0          1.3            2        3
double hashing       3       0          1.3            2        3
funnel hashing       3       0          1.3            2        3

FAILED INSERTIONS
None.

PROBE HISTOGRAMS
How many keys took that many probes. Each further # is four times as many.
probes  linear probing  double hashing  funnel hashing
     1  2 #             2 #             2 #
     2  1 #             1 #             1 #

THE LAST INSERTIONS
probes for  linear probing  double hashing  funnel hashing
key 1                    1               1               1
key 2                    1               1               1
key 3                    2               2               2

FUNNEL OCCUPANCY
                 buckets  slots  keys   full
random overflow    6 x 1      6     3  50.0%  ##########..........

ROUTE OF KEY 3 in linear probing
Placed in slot 3 after 2 probes, in steps of 1.
probe  slot  found
    1     2  key 2
    2     3  room

ROUTE OF KEY 3 in double hashing
Placed in slot 1 after 2 probes, in steps of 5.
probe  slot  found
    1     2  key 2
    2     1  room

ROUTE OF KEY 3 in funnel hashing
Placed in slot 5 after 2 probes.
                 bucket  probes  found  slots
random overflow       -       2  room   2, 5
