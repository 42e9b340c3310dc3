region,minimum
North,100000
East,150000
