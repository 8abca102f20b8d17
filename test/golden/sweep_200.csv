slots,empty,spare,seed,method,placed,failed,probes,last_placed,last_probes,last_mean,most_probes,for_key
200,10%,20,1,linear probing,180,0,547,10,162,16.2,61,176
200,10%,20,1,double hashing,180,0,466,10,64,6.4,19,180
200,10%,20,1,funnel hashing,180,0,3592,10,565,56.5,61,180
200,0,0,1,linear probing,200,0,1701,10,769,76.9,117,200
200,0,0,1,double hashing,200,0,1035,10,412,41.2,149,200
200,0,0,1,funnel hashing,198,2,8711,8,902,112.8,114,199
200,5%,10,1,linear probing,190,0,932,10,385,38.5,89,186
200,5%,10,1,double hashing,190,0,623,10,157,15.7,48,181
200,5%,10,1,funnel hashing,190,0,5077,10,775,77.5,82,190
200,0.05,10,1,linear probing,190,0,932,10,385,38.5,89,186
200,0.05,10,1,double hashing,190,0,623,10,157,15.7,48,181
200,0.05,10,1,funnel hashing,190,0,5077,10,775,77.5,82,190
200,0/5,0,1,linear probing,200,0,1701,10,769,76.9,117,200
200,0/5,0,1,double hashing,200,0,1035,10,412,41.2,149,200
200,0/5,0,1,funnel hashing,198,2,8711,8,902,112.8,114,199
200,10%,20,1,linear probing,180,0,547,10,162,16.2,61,176
200,10%,20,1,double hashing,180,0,466,10,64,6.4,19,180
200,10%,20,1,funnel hashing,180,0,3592,10,565,56.5,61,180
