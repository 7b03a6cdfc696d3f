
1326534201 12998 20 3 7551
