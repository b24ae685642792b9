block,year,cut,dead
Ridge,2021,,65
Ridge,2026,500,
Barn,2023,,90
Creek,2025,,31
Hilltop,2027,,79
Road,2023,,44
Pond,2022,,18
