region,version,client,requests_before,errors_before,requests_during,errors_during
eu,v1,web,108000,108,54000,54
eu,v1,ios,54000,54,27000,432
eu,v1,batch,18000,360,27000,540
eu,v2,web,72000,72,36000,2196
eu,v2,ios,36000,36,18000,1368
eu,v2,batch,12000,240,18000,1440
us,v1,web,180000,180,90000,90
us,v1,ios,90000,90,45000,720
us,v1,batch,30000,600,45000,900
us,v2,web,120000,120,60000,60
us,v2,ios,60000,60,30000,480
us,v2,batch,20000,400,30000,600
ap,v1,web,72000,72,36000,36
ap,v1,ios,36000,36,18000,288
ap,v1,batch,12000,240,18000,360
ap,v2,web,48000,48,24000,24
ap,v2,ios,24000,24,12000,192
ap,v2,batch,8000,160,12000,240
us,v3,web,0,0,400,120
