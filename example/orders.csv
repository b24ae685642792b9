buyer,species,size,grade,trees,first,last
Valley Garden Center,Fraser fir,7-8 ft,No. 1,350,,
Scout Troop 12,Fraser fir,6-7 ft,No. 2,250,,
Grand Hotel,Fraser fir,8-10 ft,Premium,20,2028,
Corner Lot,White pine,6-7 ft,No. 2,150,,2028
