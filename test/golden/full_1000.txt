Each method gets 1,000 keys and 1,000 slots, with 0 to spare (seed 1).
A probe is a look at one slot.

SUMMARY
                placed  failed  mean probes  most probes  for key
linear probing   1,000       0         24.3          696      980
double hashing   1,000       0          6.7          624     1000
funnel hashing   1,000       0         68.4          259     1000

FAILED INSERTIONS
None.

PROBE HISTOGRAMS
How many keys took that many probes. Each further # is four times as many.
   probes  linear probing  double hashing  funnel hashing
        1    487 #####       500 #####        13 ##
        2    145 ####        176 ####         13 ##
      3-4    101 ####        115 ####         26 ###
      5-8     89 ####         98 ####         52 ###
     9-16     53 ###          60 ###         104 ####
    17-32     39 ###          23 ###         160 ####
    33-64     18 ###           9 ##          232 ####
   65-128     12 ##           12 ##          236 ####
  129-256     17 ###           4 ##          162 ####
  257-512     33 ###           1 #             2 #
513-1,024      6 ##            2 #             .

THE LAST INSERTIONS
probes for                linear probing  double hashing  funnel hashing
the last 100, on average           193.7            43.9           209.5
the last 10, on average            322.5           212.2           249.6
key 991                              364              51             241
key 992                               17              71             247
key 993                              298             187             249
key 994                              435              90             243
key 995                              499             141             241
key 996                              270               5             251
key 997                              611             584             253
key 998                                2             276             255
key 999                              310              93             257
key 1000                             419             624             259

FUNNEL OCCUPANCY
                     buckets  slots  keys    full
level 1              13 x 20    260   260  100.0%  ####################
level 2               9 x 20    180   180  100.0%  ####################
level 3               7 x 20    140   140  100.0%  ####################
level 4               5 x 20    100   100  100.0%  ####################
level 5               4 x 20     80    80  100.0%  ####################
level 6               3 x 20     60    60  100.0%  ####################
level 7               2 x 20     40    40  100.0%  ####################
level 8               2 x 20     40    40  100.0%  ####################
level 9               1 x 20     20    20  100.0%  ####################
level 10              1 x 20     20    20  100.0%  ####################
level 11              1 x 20     20    20  100.0%  ####################
level 12              1 x 20     20    20  100.0%  ####################
random overflow       12 x 1     12    12  100.0%  ####################
two-choice overflow    1 x 8      8     8  100.0%  ####################

ROUTE OF KEY 1000 in linear probing
Placed in slot 249 after 419 probes, in steps of 1.
probe  slot  found
    1   831  key 178
    2   832  key 963
    3   833  key 324
    4   834  key 917
    5   835  key 967
  ...   ...  413 more keys
  419   249  room

ROUTE OF KEY 1000 in double hashing
Placed in slot 982 after 624 probes, in steps of 737.
probe  slot  found
    1   831  key 178
    2   568  key 36
    3   305  key 151
    4    42  key 395
    5   779  key 417
  ...   ...  618 more keys
  624   982  room

ROUTE OF KEY 1000 in funnel hashing
Placed in slot 999 after 259 probes.
                     bucket  probes  found  slots
level 1                  10      20  full   200-219
level 2                   6      20  full   380-399
level 3                   4      20  full   520-539
level 4                   4      20  full   660-679
level 5                   1      20  full   700-719
level 6                   1      20  full   780-799
level 7                   1      20  full   840-859
level 8                   1      20  full   880-899
level 9                   0      20  full   900-919
level 10                  0      20  full   920-939
level 11                  0      20  full   940-959
level 12                  0      20  full   960-979
random overflow           -       4  full   991, 981, 984, 989
two-choice overflow       -      15  room   992, 992, 993, 993, 994, 994, 995, 995, 996, 996, 997, 997, 998, 998, 999
