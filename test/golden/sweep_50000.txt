Each method gets 50,000 slots, in 4 runs for each fraction (seeds 1000 to 1003).
A probe is a look at one slot.

EMPTY 10%: 45,000 keys, 5,000 to spare
                         linear probing  double hashing  funnel hashing
failed keys                           0               0               0
all keys, on average                5.4             2.6            21.0
the last 10, on average            27.7             8.6            71.0
  in theory                        50.4            10.0               -
  in the best run                  21.3             6.5            70.1
  in the worst run                 33.1            12.0            72.0
runs won                              0               4               0
most probes                         715              82              78
  with seed                        1002            1000            1000
  for key                         44872           44493           44895

EMPTY 0.01: 49,500 keys, 500 to spare
                         linear probing  double hashing  funnel hashing
failed keys                           0               0               0
all keys, on average               37.9             4.7            48.1
the last 10, on average         2,967.0            69.0           253.6
  in theory                     4,892.8            98.9               -
  in the best run               1,351.3            63.5           252.2
  in the worst run              4,701.0            75.2           254.2
runs won                              0               4               0
most probes                      16,964             666             259
  with seed                        1002            1002            1000
  for key                         49489           49313           49499

EMPTY 1/2000: 49,975 keys, 25 to spare
                         linear probing  double hashing  funnel hashing
failed keys                           0               0               0
all keys, on average              126.7             7.5            77.0
the last 10, on average        23,172.3         1,657.8           536.5
  in theory                           -         1,654.1               -
  in the best run              19,911.3         1,379.4           536.5
  in the worst run             30,195.1         1,937.1           536.5
runs won                              0               0               4
most probes                      48,109           4,707             541
  with seed                        1001            1001            1000
  for key                         49971           49972           49975

THE LAST KEYS, ON AVERAGE
empty   linear probing  double hashing  funnel hashing  failed  most wins
10%               27.7             8.6            71.0       0  double hashing
0.01           2,967.0            69.0           253.6       0  double hashing
1/2000        23,172.3         1,657.8           536.5       0  funnel hashing
