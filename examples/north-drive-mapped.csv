id,chainage,place,dip,dip_direction,persistence,seen_from,seen_to,fault
K1,1201.3,R2.2,55,174,14,,,
K2,1203.5,0.5,38,340,9,,,
K3,1204.8,crown,30,326,,1203,1206,
K4,1205.3,-3.2,60,165,0.8,,,
K5,1205.6,L4.0,47,175,,,,
K6,1207.5,R2.7,60,173,24,1205,1209,
K7,1209.5,L3.3,84,048,16,1207,1211,
K8,1211.2,L3.6,38,322,,,,
K9,1211.4,R1.6,68,104,endless,1208,1216,yes
K10,1211.5,crown,86,235,1.2,,,
K11,1216.3,R2.4,61,167,,,,
K12,1221.0,L3.5,12,200,26,1217,1226,
K13,1221.2,R4.1,38,338,12,1220,1223,
K14,1224.2,crown,55,170,5,,,
K15,1225.6,R2.0,82,238,0.6,,,
K16,1226.7,R1.9,38,329,,,,
K17,1228.0,L3.9,83,055,18,1226,1229,
K18,1229.8,L2.2,74,272,3,,,
K19,1229.9,crown,80,049,,,,
K20,1230.6,L3.0,86,053,22,1228,,
K21,1231.9,L3.9,84,223,1.5,,,
K22,1233.1,R2.0,88,231,14,,1236,
K23,1234.2,L3.5,35,334,16,1233,1236,
K24,1234.2,R2.4,90,050,,,,
K25,1234.7,L1.5,81,053,4,,,
K26,1236.4,R4.5,53,173,20,1235,1238,
K27,1237.3,L1.0,55,169,12,1236.5,,
K28,1237.4,L3.4,83,051,2,,,
