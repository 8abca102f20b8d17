Each method gets 200 keys and 200 slots, with 0 to spare (seed 1).
A probe is a look at one slot.

SUMMARY
                placed  failed  mean probes  most probes  for key
linear probing     200       0          8.5          117      200
double hashing     200       0          5.2          149      200
funnel hashing     198       2         44.0          114      199

FAILED INSERTIONS
funnel hashing: 2 keys found no room, after 230 probes in all: key 198, key 200.
Those probes are left out of every mean and histogram.

PROBE HISTOGRAMS
How many keys took that many probes. Each further # is four times as many.
 probes  linear probing  double hashing  funnel hashing
      1  105 ####        103 ####          3 #
      2   27 ###          34 ###           3 #
    3-4   20 ###          26 ###           6 ##
    5-8   21 ###          13 ##           12 ##
   9-16    9 ##           11 ##           24 ###
  17-32    3 #             7 ##           48 ###
  33-64    8 ##            4 ##           48 ###
 65-128    7 ##            1 #            54 ###
129-256    .               1 #             .

THE LAST INSERTIONS
probes for                linear probing  double hashing  funnel hashing
the last 100, on average            15.7             8.9            71.1
the last 10, on average             76.9            41.2           112.8
key 191                               58              16             111
key 192                               64               2             112
key 193                               71               2             113
key 194                                8              60             113
key 195                              110              31             113
key 196                              114              73             113
key 197                              115              21             113
key 198                              100              24    failed (115)
key 199                               12              34             114
key 200                              117             149    failed (115)

FUNNEL OCCUPANCY
                 buckets  slots  keys    full
level 1           3 x 16     48    48  100.0%  ####################
level 2           3 x 16     48    48  100.0%  ####################
level 3           2 x 16     32    32  100.0%  ####################
level 4           1 x 16     16    16  100.0%  ####################
level 5           1 x 16     16    16  100.0%  ####################
level 6           1 x 16     16    16  100.0%  ####################
level 7           1 x 16     16    16  100.0%  ####################
random overflow    8 x 1      8     6   75.0%  ###############.....

ROUTE OF KEY 1 in linear probing
Placed in slot 149 after 1 probe.

ROUTE OF KEY 1 in double hashing
Placed in slot 149 after 1 probe.

ROUTE OF KEY 1 in funnel hashing
Placed in slot 32 after 1 probe.
         bucket  probes  found  slots
level 1       2       1  room   32

ROUTE OF KEY 199 in linear probing
Placed in slot 13 after 12 probes, in steps of 1.
probe  slot  found
    1     2  key 135
    2     3  key 123
    3     4  key 166
    4     5  key 175
    5     6  key 152
  ...   ...  6 more keys
   12    13  room

ROUTE OF KEY 199 in double hashing
Placed in slot 75 after 34 probes, in steps of 81.
probe  slot  found
    1     2  key 135
    2    83  key 34
    3   164  key 122
    4    45  key 192
    5   126  key 155
  ...   ...  28 more keys
   34    75  room

ROUTE OF KEY 199 in funnel hashing
Placed in slot 197 after 114 probes.
                 bucket  probes  found  slots
level 1               0      16  full   0-15
level 2               2      16  full   80-95
level 3               1      16  full   112-127
level 4               0      16  full   128-143
level 5               0      16  full   144-159
level 6               0      16  full   160-175
level 7               0      16  full   176-191
random overflow       -       2  room   198, 197

ROUTE OF KEY 200 in linear probing
Placed in slot 14 after 117 probes, in steps of 1.
probe  slot  found
    1    98  key 56
    2    99  key 172
    3   100  key 18
    4   101  key 19
    5   102  key 54
  ...   ...  111 more keys
  117    14  room

ROUTE OF KEY 200 in double hashing
Placed in slot 134 after 149 probes, in steps of 57.
probe  slot  found
    1    98  key 56
    2   155  key 157
    3    12  key 151
    4    69  key 33
    5   126  key 155
  ...   ...  143 more keys
  149   134  room

ROUTE OF KEY 200 in funnel hashing
Failed after 115 probes.
                 bucket  probes  found  slots
level 1               1      16  full   16-31
level 2               0      16  full   48-63
level 3               0      16  full   96-111
level 4               0      16  full   128-143
level 5               0      16  full   144-159
level 6               0      16  full   160-175
level 7               0      16  full   176-191
random overflow       -       3  full   194, 197, 198
