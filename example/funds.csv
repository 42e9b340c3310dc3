fund,amount,purposes,first_year,last_year
General,260000,any,,
Okafor Bequest,140000,any,,2027
Clean Water Trust,230000,water,,
Health Appeal,150000,clinic,2028,2029
