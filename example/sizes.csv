size,from,below
6-7 ft,6,7
7-8 ft,7,8
8-10 ft,8,10
