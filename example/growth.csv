month,day,growth_kg_ha
3,1,22
4,1,60
7,1,40
10,15,8
