Each method gets 3,000 keys and 3,000 slots, with 0 to spare (seed 2).
A probe is a look at one slot.

SUMMARY
                placed  failed  mean probes  most probes  for key
linear probing   3,000       0         29.8        2,676     2999
double hashing   3,000       0          8.6        2,018     2999
funnel hashing   3,000       0         82.5          379     3000

FAILED INSERTIONS
None.

PROBE HISTOGRAMS
How many keys took that many probes. Each further # is four times as many.
     probes  linear probing  double hashing  funnel hashing
          1  1,557 ######    1,520 ######       31 ###
          2    385 #####       479 #####        31 ###
        3-4    286 #####       406 #####        62 ###
        5-8    223 ####        269 #####       124 ####
       9-16    172 ####        153 ####        248 ####
      17-32    101 ####         81 ####        440 #####
      33-64     81 ####         42 ###         672 #####
     65-128     68 ####         26 ###         752 #####
    129-256     44 ###          11 ##          504 #####
    257-512     32 ###           4 ##          136 ####
  513-1,024     29 ###           5 ##            .
1,025-2,048     19 ###           4 ##            .
2,049-4,096      3 #             .               .

THE LAST INSERTIONS
probes for                  linear probing  double hashing  funnel hashing
the last 1,000, on average            85.6            22.7           170.7
the last 100, on average             539.3           157.6           332.7
the last 10, on average            1,367.0           861.5           369.6
key 2991                             1,176              88             363
key 2992                             1,536             102             361
key 2993                             2,275             534             367
key 2994                                98           1,400             369
key 2995                               924             520             371
key 2996                               355           1,282             373
key 2997                             2,329             690             361
key 2998                               864             700             375
key 2999                             2,676           2,018             377
key 3000                             1,437           1,281             379

FUNNEL OCCUPANCY
                     buckets  slots  keys    full
level 1              31 x 24    744   744  100.0%  ####################
level 2              24 x 24    576   576  100.0%  ####################
level 3              18 x 24    432   432  100.0%  ####################
level 4              13 x 24    312   312  100.0%  ####################
level 5              10 x 24    240   240  100.0%  ####################
level 6               7 x 24    168   168  100.0%  ####################
level 7               6 x 24    144   144  100.0%  ####################
level 8               4 x 24     96    96  100.0%  ####################
level 9               3 x 24     72    72  100.0%  ####################
level 10              2 x 24     48    48  100.0%  ####################
level 11              2 x 24     48    48  100.0%  ####################
level 12              1 x 24     24    24  100.0%  ####################
level 13              1 x 24     24    24  100.0%  ####################
level 14              1 x 24     24    24  100.0%  ####################
level 15              1 x 24     24    24  100.0%  ####################
random overflow       16 x 1     16    16  100.0%  ####################
two-choice overflow    1 x 8      8     8  100.0%  ####################

ROUTE OF KEY 3000 in linear probing
Placed in slot 713 after 1,437 probes, in steps of 1.
probe  slot  found
    1  2277  key 2160
    2  2278  key 1435
    3  2279  key 2248
    4  2280  key 1066
    5  2281  key 1111
  ...   ...  1,431 more keys
1,437   713  room

ROUTE OF KEY 3000 in double hashing
Placed in slot 2597 after 1,281 probes, in steps of 2,719.
probe  slot  found
    1  2277  key 2160
    2  1996  key 1617
    3  1715  key 1851
    4  1434  key 1386
    5  1153  key 2622
  ...   ...  1,275 more keys
1,281  2597  room

ROUTE OF KEY 3000 in funnel hashing
Placed in slot 2999 after 379 probes.
                     bucket  probes  found  slots
level 1                  23      24  full   552-575
level 2                   3      24  full   816-839
level 3                  16      24  full   1704-1727
level 4                   6      24  full   1896-1919
level 5                   8      24  full   2256-2279
level 6                   1      24  full   2328-2351
level 7                   0      24  full   2472-2495
level 8                   3      24  full   2688-2711
level 9                   1      24  full   2736-2759
level 10                  0      24  full   2784-2807
level 11                  0      24  full   2832-2855
level 12                  0      24  full   2880-2903
level 13                  0      24  full   2904-2927
level 14                  0      24  full   2928-2951
level 15                  0      24  full   2952-2975
random overflow           -       4  full   2978, 2979, 2988, 2977
two-choice overflow       -      15  room   2992, 2992, 2993, 2993, 2994, 2994, 2995, 2995, 2996, 2996, 2997, 2997, 2998, 2998, 2999
