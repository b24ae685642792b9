block,species,year,trees,height
Ridge,Fraser fir,2020,2400,1
Barn,Fraser fir,2022,2000,1
Creek,Fraser fir,2024,700,1
Hilltop,Fraser fir,2026,1800,1.25
Road,White pine,2022,1500,1
Pond,Blue spruce,2021,600,1
