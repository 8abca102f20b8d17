# Nearly Full Table Lab

A teaching command that fills hash tables almost completely, and compares funnel hashing with linear
probing and double hashing.
