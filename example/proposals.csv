proposal,version,region,purpose,score,2027,2028,2029
Hill Springs,full,North,water,88,120000,80000,40000
Hill Springs,two villages,North,water,61,70000,50000,
Lakeside Clinic,full,South,clinic,92,150000,150000,60000
Lakeside Clinic,one ward,South,clinic,64,110000,70000.50,
River Pumps,full,South,water,57,60000,45000,
Delta Maternity,full,East,clinic,74,90000,90000,30000
Delta Maternity,repairs,East,clinic,31,55000,,
Mesa Boreholes,full,East,water,66,,95000,85000
Ridge Health Post,full,North,clinic,43,65000,35000,
City Hospital Wing,full,South,clinic,97,400000,350000,
