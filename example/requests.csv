buyer,species,size,grade,trees,first,last,least
Hardware Mart,Fraser fir,7-8 ft,No. 1,150,2027,2028,
St. Anne's Church,White pine,6-7 ft,No. 2,300,2027,2028,
Town Square,Blue spruce,7-8 ft,Premium,40,2028,2029,
Big Box,Fraser fir,6-7 ft,No. 2,1000,2027,2027,800
Rotary Club,Fraser fir,6-7 ft,No. 2,200,2029,2029,
