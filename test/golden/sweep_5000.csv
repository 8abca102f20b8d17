slots,empty,spare,seed,method,placed,failed,probes,last_placed,last_probes,last_mean,most_probes,for_key
5000,0,0,2,linear probing,5000,0,214159,1,716,716.0,4708,4993
5000,0,0,2,double hashing,5000,0,41147,1,4884,4884.0,4884,5000
5000,0,0,2,funnel hashing,5000,0,428551,1,419,419.0,419,5000
5000,0,0,3,linear probing,5000,0,212929,1,3674,3674.0,4715,4987
5000,0,0,3,double hashing,5000,0,43795,1,4860,4860.0,4860,5000
5000,0,0,3,funnel hashing,4999,1,428151,0,0,,419,4999
5000,2.5%,125,2,linear probing,4875,0,77927,1,167,167.0,1074,4850
5000,2.5%,125,2,double hashing,4875,0,18695,1,9,9.0,141,4831
5000,2.5%,125,2,funnel hashing,4875,0,178849,1,163,163.0,163,4875
5000,2.5%,125,3,linear probing,4875,0,65887,1,5,5.0,703,4851
5000,2.5%,125,3,double hashing,4875,0,18330,1,82,82.0,117,4735
5000,2.5%,125,3,funnel hashing,4875,0,178849,1,163,163.0,163,4875
