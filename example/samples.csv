block,year,row,tree,status,height,defects
Ridge,2026,3,1,,5.9,large gap
Ridge,2026,3,2,,6.6,
Ridge,2026,3,3,,6.1,
Ridge,2026,3,4,,7.6,
Ridge,2026,3,5,,5.5,slight lean
Ridge,2026,3,6,,5.9,
Ridge,2026,3,7,,5.3,small gap; double leader
Ridge,2026,3,8,dead,,
Ridge,2026,3,9,,5.9,
Ridge,2026,3,10,dead,,
Ridge,2026,3,11,,6.4,small gap; large gap
Ridge,2026,3,12,,6.4,large gap
Ridge,2026,9,1,,4.6,
Ridge,2026,9,2,,6.8,double leader
Ridge,2026,9,3,,5.9,slight lean
Ridge,2026,9,4,,5.3,small gap
Ridge,2026,9,5,dead,,
Ridge,2026,9,6,,9.1,large gap
Ridge,2026,9,7,,6.3,small gap
Ridge,2026,9,8,dead,,
Ridge,2026,9,9,,6.8,
Ridge,2026,9,10,dead,,
Ridge,2026,9,11,,6.6,
Ridge,2026,9,12,,5.5,double leader
Ridge,2027,3,1,,6.8,large gap
Ridge,2027,3,2,,7.4,
Ridge,2027,3,3,,7.2,
Ridge,2027,3,4,cut,,
Ridge,2027,3,5,,6.2,slight lean
Ridge,2027,3,6,,6.8,
Ridge,2027,3,7,,6.2,small gap; double leader
Ridge,2027,3,8,dead,,
Ridge,2027,3,9,,6.8,
Ridge,2027,3,10,dead,,
Ridge,2027,3,11,,7.3,small gap; large gap
Ridge,2027,3,12,,7.4,large gap
Ridge,2027,9,1,,5.3,
Ridge,2027,9,2,cut,,
Ridge,2027,9,3,,6.8,slight lean
Ridge,2027,9,4,,5.9,small gap
Ridge,2027,9,5,dead,,
Ridge,2027,9,6,cut,,
Ridge,2027,9,7,,7.2,small gap
Ridge,2027,9,8,dead,,
Ridge,2027,9,9,cut,,
Ridge,2027,9,10,dead,,
Ridge,2027,9,11,,7.5,
Ridge,2027,9,12,,6.1,double leader
Barn,2026,3,1,,4.7,
Barn,2026,3,2,,5.4,small gap; double leader
Barn,2026,3,3,,5.6,
Barn,2026,3,4,dead,,
Barn,2026,3,5,,4.9,slight lean
Barn,2026,3,6,,4.8,large gap
Barn,2026,3,7,,4.6,
Barn,2026,3,8,,4.5,crooked stem; needle cast
Barn,2026,3,9,,5.1,
Barn,2026,3,10,,3.7,
Barn,2026,3,11,,5.0,
Barn,2026,3,12,,4.4,small gap; double leader
Barn,2026,9,1,,4.4,
Barn,2026,9,2,,5.1,small gap; slight lean
Barn,2026,9,3,,5.6,small gap
Barn,2026,9,4,,5.5,small gap
Barn,2026,9,5,,4.3,
Barn,2026,9,6,,4.9,
Barn,2026,9,7,,3.9,
Barn,2026,9,8,,5.4,double leader
Barn,2026,9,9,,5.1,
Barn,2026,9,10,,5.4,
Barn,2026,9,11,,4.6,
Barn,2026,9,12,dead,,
Barn,2027,3,1,,5.8,
Barn,2027,3,2,,6.4,small gap; double leader
Barn,2027,3,3,,6.8,
Barn,2027,3,4,dead,,
Barn,2027,3,5,,6.1,slight lean
Barn,2027,3,6,,5.6,large gap
Barn,2027,3,7,,5.6,
Barn,2027,3,8,,5.2,crooked stem; needle cast
Barn,2027,3,9,,6.1,
Barn,2027,3,10,,4.3,
Barn,2027,3,11,,5.9,
Barn,2027,3,12,,5.3,small gap; double leader
Barn,2027,9,1,,5.2,
Barn,2027,9,2,,6.0,small gap; slight lean
Barn,2027,9,3,,6.8,small gap
Barn,2027,9,4,,6.6,small gap
Barn,2027,9,5,,5.0,
Barn,2027,9,6,dead,,
Barn,2027,9,7,,5.0,
Barn,2027,9,8,,6.4,double leader
Barn,2027,9,9,,6.1,
Barn,2027,9,10,,6.5,
Barn,2027,9,11,,5.6,
Barn,2027,9,12,dead,,
Creek,2027,3,1,,3.4,
Creek,2027,3,2,,3.4,small gap
Creek,2027,3,3,,4.0,
Creek,2027,3,4,,3.2,small gap
Creek,2027,3,5,,3.4,
Creek,2027,3,6,,3.1,small gap
Creek,2027,3,7,dead,,
Creek,2027,3,8,,2.9,
Creek,2027,3,9,,4.2,large gap
Creek,2027,3,10,,3.6,
Creek,2027,3,11,,2.9,large gap
Creek,2027,3,12,,3.4,
Creek,2027,9,1,,3.6,
Creek,2027,9,2,,3.9,
Creek,2027,9,3,,3.6,slight lean; double leader
Creek,2027,9,4,dead,,
Creek,2027,9,5,dead,,
Creek,2027,9,6,,2.9,
Creek,2027,9,7,,3.0,small gap
Creek,2027,9,8,,2.9,large gap
Creek,2027,9,9,,4.0,small gap
Creek,2027,9,10,,3.4,small gap; large gap
Creek,2027,9,11,,3.2,
Creek,2027,9,12,,3.4,
Road,2025,3,1,,4.1,
Road,2025,3,2,,4.1,
Road,2025,3,3,,4.3,small gap; slight lean
Road,2025,3,4,,4.5,crooked stem
Road,2025,3,5,,3.5,
Road,2025,3,6,,3.5,slight lean
Road,2025,3,7,,4.1,
Road,2025,3,8,,4.2,
Road,2025,3,9,,4.4,
Road,2025,3,10,,4.7,small gap
Road,2025,3,11,,3.9,
Road,2025,3,12,,3.7,
Road,2025,9,1,,4.1,
Road,2025,9,2,,3.5,
Road,2025,9,3,,4.6,slight lean
Road,2025,9,4,,4.9,
Road,2025,9,5,,4.4,
Road,2025,9,6,,4.0,
Road,2025,9,7,,4.5,slight lean
Road,2025,9,8,,4.0,small gap
Road,2025,9,9,,4.4,double leader
Road,2025,9,10,,4.9,
Road,2025,9,11,,3.3,
Road,2025,9,12,,4.4,
Road,2027,3,1,,6.4,
Road,2027,3,2,,6.0,
Road,2027,3,3,,6.5,small gap; slight lean
Road,2027,3,4,,6.8,crooked stem
Road,2027,3,5,,5.3,
Road,2027,3,6,,5.3,slight lean
Road,2027,3,7,,5.9,
Road,2027,3,8,,6.4,
Road,2027,3,9,,6.6,
Road,2027,3,10,,7.2,small gap
Road,2027,3,11,,5.5,
Road,2027,3,12,,5.9,
Road,2027,9,1,,6.1,
Road,2027,9,2,,5.5,
Road,2027,9,3,,7.3,slight lean
Road,2027,9,4,,7.5,
Road,2027,9,5,,6.6,
Road,2027,9,6,,6.2,
Road,2027,9,7,,7.2,slight lean
Road,2027,9,8,,6.0,small gap
Road,2027,9,9,,6.6,double leader
Road,2027,9,10,,7.2,
Road,2027,9,11,,5.0,
Road,2027,9,12,,6.4,
Pond,2026,3,1,,5.0,
Pond,2026,3,2,,4.5,
Pond,2026,3,3,,4.4,
Pond,2026,3,4,,5.7,
Pond,2026,3,5,,5.7,crooked stem
Pond,2026,3,6,dead,,
Pond,2026,3,7,,5.8,
Pond,2026,3,8,,5.0,
Pond,2026,3,9,,4.0,
Pond,2026,3,10,,4.4,slight lean; large gap
Pond,2026,3,11,,4.8,
Pond,2026,3,12,dead,,
Pond,2026,9,1,,4.9,double leader
Pond,2026,9,2,,4.1,small gap
Pond,2026,9,3,,5.3,large gap
Pond,2026,9,4,,4.3,
Pond,2026,9,5,,4.5,
Pond,2026,9,6,,5.4,slight lean
Pond,2026,9,7,,5.5,large gap
Pond,2026,9,8,,5.0,
Pond,2026,9,9,,5.2,
Pond,2026,9,10,,5.8,
Pond,2026,9,11,,4.8,
Pond,2026,9,12,dead,,
