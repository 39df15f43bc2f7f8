id,chainage,place,dip,dip_direction
K1,1201.3,R2.2,55,174
K2,1203.5,0.5,38,340
K3,1204.8,crown,30,326
K4,1205.3,-3.2,60,165
K5,1205.6,L4.0,47,175
K6,1207.5,R2.7,60,173
K7,1209.5,L3.3,84,048
K8,1211.2,L3.6,38,322
K9,1211.4,R1.6,68,104
K10,1211.5,crown,86,235
K11,1216.3,R2.4,61,167
K12,1221.0,L3.5,12,200
K13,1221.2,R4.1,38,338
K14,1224.2,crown,55,170
K15,1225.6,R2.0,82,238
K16,1226.7,R1.9,38,329
K17,1228.0,L3.9,83,055
K18,1229.8,L2.2,74,272
K19,1229.9,crown,80,049
K20,1230.6,L3.0,86,053
K21,1231.9,L3.9,84,223
K22,1233.1,R2.0,88,231
K23,1234.2,L3.5,35,334
K24,1234.2,R2.4,90,050
K25,1234.7,L1.5,81,053
K26,1236.4,R4.5,53,173
K27,1237.3,L1.0,55,169
K28,1237.4,L3.4,83,051
