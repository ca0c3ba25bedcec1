Plan: FAIL (outlets passing: 1 of 2)
Runoff 30,200 L = retained 12,960 L + discharged 17,240 L

Area         Runoff L  Sediment mg
office roof     9,500      190,000
parking lot    18,000    2,700,000
driveway        2,700      405,000

Feature       Inflow L  Retained L  Released L  Bypassed L  Inflow mg  Removed mg
front garden     9,500       7,200       1,800         500    190,000     171,000
lot swale       18,000           0           0      18,000  2,700,000           0
back garden     18,000       5,760       1,440      10,800  2,700,000   1,026,000
low pond        10,800           0       8,000       2,800  1,620,000     960,000

front garden (rain garden) receives 9,500 L, but it stores 9,000 L
lot swale (swale) earns no credit: slope_percent is 6, and must be at least 0.5 and at most 4
back garden (rain garden) receives 18,000 L, but it stores 10,000 L and its soil takes 7,200 L
low pond (pond) receives 10,800 L, but it stores 8,000 L

Outlet street sewer: PASS
                Runoff     Kept  Discharged  Must keep
  water L        9,500    7,200       2,300      4,750
  sediment mg  190,000  171,000      19,000    152,000

Outlet creek: FAIL
                  Runoff       Kept  Discharged  Must keep
  water L         20,700      5,760      14,940     10,350
  sediment mg  3,105,000  1,986,000   1,119,000  2,484,000
  Water retention is 4,590 L short:
    lot swale fails its siting conditions, and lets 18,000 L through
    back garden is undersized, and lets 10,800 L through
    driveway is untreated, and lets 2,700 L through
    low pond is of a kind that earns too little credit, and lets 10,800 L through
  Sediment removal is 498,000 mg short:
    lot swale fails its siting conditions, and lets 2,700,000 mg through
    back garden is undersized, and lets 1,620,000 mg through
    low pond is undersized, and lets 420,000 mg through
    driveway is untreated, and lets 405,000 mg through
