region,version,requests_before,errors_before,requests_during,errors_during
eu,v2,1000000,1000,800000,800
eu,v3,0,0,200000,10200
us,v2,1000000,1000,800000,800
us,v3,0,0,200000,10200
