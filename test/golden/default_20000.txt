Each method gets 19,980 keys and 20,000 slots, with 20 to spare (seed 1).
A probe is a look at one slot.

SUMMARY
                placed  failed  mean probes  most probes  for key
linear probing  19,980       0         67.1       16,739    19979
double hashing  19,980       0          6.8        3,134    19974
funnel hashing  19,980       0         69.8          440    19980

FAILED INSERTIONS
None.

PROBE HISTOGRAMS
How many keys took that many probes. Each further # is four times as many.
       probes  linear probing  double hashing  funnel hashing
            1  10,036 #######  10,014 #######     250 ####
            2   2,600 ######    3,381 ######      250 ####
          3-4   2,106 ######    2,621 ######      500 #####
          5-8   1,520 ######    1,728 ######    1,000 #####
         9-16   1,101 ######    1,031 ######    2,000 ######
        17-32     802 #####       604 #####     3,256 ######
        33-64     577 #####       321 #####     4,744 #######
       65-128     390 #####       152 ####      4,800 #######
      129-256     276 #####        67 ####      2,708 ######
      257-512     205 ####         42 ###         472 #####
    513-1,024      91 ####         15 ##            .
  1,025-2,048     114 ####          1 #             .
  2,049-4,096      77 ####          3 #             .
  4,097-8,192      59 ###           .               .
 8,193-16,384      25 ###           .               .
16,385-32,768       1 #             .               .

THE LAST INSERTIONS
probes for                   linear probing  double hashing  funnel hashing
the last 10,000, on average           132.5            12.3           117.2
the last 1,000, on average          1,159.7            76.4           269.5
the last 100, on average            4,584.7           331.9           391.4
the last 10, on average             7,018.9           944.9           435.5
key 19971                             7,492             394             431
key 19972                               248              85             432
key 19973                             7,709             939             433
key 19974                             7,425           3,134             434
key 19975                             4,072             331             435
key 19976                             3,387             295             436
key 19977                             8,711             268             437
key 19978                             4,744             752             438
key 19979                            16,739             477             439
key 19980                             9,662           2,774             440

FUNNEL OCCUPANCY
                      buckets  slots   keys    full
level 1              250 x 20  5,000  5,000  100.0%  ####################
level 2              188 x 20  3,760  3,760  100.0%  ####################
level 3              141 x 20  2,820  2,820  100.0%  ####################
level 4              105 x 20  2,100  2,100  100.0%  ####################
level 5               79 x 20  1,580  1,580  100.0%  ####################
level 6               59 x 20  1,180  1,180  100.0%  ####################
level 7               45 x 20    900    900  100.0%  ####################
level 8               33 x 20    660    660  100.0%  ####################
level 9               25 x 20    500    500  100.0%  ####################
level 10              19 x 20    380    380  100.0%  ####################
level 11              14 x 20    280    280  100.0%  ####################
level 12              11 x 20    220    220  100.0%  ####################
level 13               8 x 20    160    160  100.0%  ####################
level 14               6 x 20    120    120  100.0%  ####################
level 15               4 x 20     80     80  100.0%  ####################
level 16               3 x 20     60     60  100.0%  ####################
level 17               3 x 20     60     60  100.0%  ####################
level 18               2 x 20     40     40  100.0%  ####################
level 19               1 x 20     20     20  100.0%  ####################
level 20               1 x 20     20     20  100.0%  ####################
level 21               1 x 20     20     20  100.0%  ####################
level 22               1 x 20     20     20  100.0%  ####################
random overflow        12 x 1     12      0    0.0%  ....................
two-choice overflow     1 x 8      8      0    0.0%  ....................

To see a key's routes, add an option such as --key 19980
