name,count,appetite_kg
Cows,30,15
Heifers,8,9.5
Bull,1,18
