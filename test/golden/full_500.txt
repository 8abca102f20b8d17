Each method gets 500 keys and 500 slots, with 0 to spare (seed 37).
A probe is a look at one slot.

SUMMARY
                placed  failed  mean probes  most probes  for key
linear probing     500       0         22.9          418      499
double hashing     500       0          5.5          180      500
funnel hashing     496       4         58.7          182      490

FAILED INSERTIONS
funnel hashing: 4 keys found no room, after 736 probes in all: key 495, key 497, key 498 and 1 more.
Those probes are left out of every mean and histogram.

PROBE HISTOGRAMS
How many keys took that many probes. Each further # is four times as many.
 probes  linear probing  double hashing  funnel hashing
      1  247 ####        247 ####          7 ##
      2   67 ####         84 ####          7 ##
    3-4   61 ###          59 ###          14 ##
    5-8   34 ###          50 ###          28 ###
   9-16   24 ###          27 ###          56 ###
  17-32   18 ###          16 ###          84 ####
  33-64    5 ##           10 ##          122 ####
 65-128    9 ##            5 ##          116 ####
129-256   21 ###           2 #            62 ###
257-512   14 ##            .               .

THE LAST INSERTIONS
probes for                linear probing  double hashing  funnel hashing
the last 100, on average           103.9            19.2           142.6
the last 10, on average            270.8            79.1           181.3
key 491                              149              65             181
key 492                              169              55             182
key 493                              350              11             181
key 494                              115              30             181
key 495                              234              98    failed (184)
key 496                              311              55             181
key 497                              374              77    failed (184)
key 498                              173              68    failed (184)
key 499                              418             152    failed (184)
key 500                              415             180             182

FUNNEL OCCUPANCY
                 buckets  slots  keys    full
level 1           7 x 18    126   126  100.0%  ####################
level 2           5 x 18     90    90  100.0%  ####################
level 3           4 x 18     72    72  100.0%  ####################
level 4           3 x 18     54    54  100.0%  ####################
level 5           2 x 18     36    36  100.0%  ####################
level 6           2 x 18     36    36  100.0%  ####################
level 7           1 x 18     18    18  100.0%  ####################
level 8           1 x 18     18    18  100.0%  ####################
level 9           1 x 18     18    18  100.0%  ####################
level 10          1 x 18     18    18  100.0%  ####################
random overflow   14 x 1     14    10   71.4%  ##############......

ROUTE OF KEY 495 in linear probing
Placed in slot 38 after 234 probes, in steps of 1.
probe  slot  found
    1   305  key 186
    2   306  key 430
    3   307  key 382
    4   308  key 420
    5   309  key 200
  ...   ...  228 more keys
  234    38  room

ROUTE OF KEY 495 in double hashing
Placed in slot 44 after 98 probes, in steps of 487.
probe  slot  found
    1   305  key 186
    2   292  key 126
    3   279  key 118
    4   266  key 454
    5   253  key 171
  ...   ...  92 more keys
   98    44  room

ROUTE OF KEY 495 in funnel hashing
Failed after 184 probes.
                 bucket  probes  found  slots
level 1               4      18  full   72-89
level 2               3      18  full   180-197
level 3               3      18  full   270-287
level 4               0      18  full   288-305
level 5               0      18  full   342-359
level 6               0      18  full   378-395
level 7               0      18  full   414-431
level 8               0      18  full   432-449
level 9               0      18  full   450-467
level 10              0      18  full   468-485
random overflow       -       4  full   496, 490, 491, 487

ROUTE OF KEY 1 in linear probing
Placed in slot 26 after 1 probe.

ROUTE OF KEY 1 in double hashing
Placed in slot 26 after 1 probe.

ROUTE OF KEY 1 in funnel hashing
Placed in slot 0 after 1 probe.
         bucket  probes  found  slots
level 1       0       1  room   0

ROUTE OF KEY 495 in linear probing
Placed in slot 38 after 234 probes, in steps of 1.
probe  slot  found
    1   305  key 186
    2   306  key 430
    3   307  key 382
    4   308  key 420
    5   309  key 200
  ...   ...  228 more keys
  234    38  room

ROUTE OF KEY 495 in double hashing
Placed in slot 44 after 98 probes, in steps of 487.
probe  slot  found
    1   305  key 186
    2   292  key 126
    3   279  key 118
    4   266  key 454
    5   253  key 171
  ...   ...  92 more keys
   98    44  room

ROUTE OF KEY 495 in funnel hashing
Failed after 184 probes.
                 bucket  probes  found  slots
level 1               4      18  full   72-89
level 2               3      18  full   180-197
level 3               3      18  full   270-287
level 4               0      18  full   288-305
level 5               0      18  full   342-359
level 6               0      18  full   378-395
level 7               0      18  full   414-431
level 8               0      18  full   432-449
level 9               0      18  full   450-467
level 10              0      18  full   468-485
random overflow       -       4  full   496, 490, 491, 487
