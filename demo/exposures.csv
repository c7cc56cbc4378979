id,ra,dec,angle,filter,seconds,rejected,failed_detectors
2024-11-03a,54.722297,-35.416667,0,r,200,no,
2024-11-03b,54.722297,-35.416667,0,r,200,no,
2024-11-03c,54.763216,-35.383333,0,r,200,no,
2024-11-04a,54.722297,-35.416667,0,g,300,no,
2024-11-04b,54.671148,-35.450000,0,g,300,no,
2025-10-21a,54.487014,-35.508333,0,r,150,no,A2;B3
2025-10-21b,54.446095,-35.541667,0,r,150,yes,
2025-12-18a,54.538162,-35.500000,25,r,120,no,
2025-12-18b,54.538162,-35.500000,25,g,240,yes,
2026-11-09a,54.620000,-35.450000,90,i,400,no,
