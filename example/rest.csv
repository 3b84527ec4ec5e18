month,day,rest_days
3,1,30
4,1,18
7,1,28
10,15,60
