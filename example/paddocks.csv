name,area_ha,cover_kg_ha,residual_cm,last_grazed
Home,2.5,2300,4,
River,3,2150,4,2027-02-10
Mill,2,2400,4,
Top,3.5,1900,5,2027-02-20
