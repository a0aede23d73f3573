Cost of the basket in 2026-12, in dinars
District   1 person  5 people  Notes
Irbid         4.180    18.380
Mafraq        4.558    20.268  1 of 2 borrowed
Ruwaished         -         -  no total: 1 of 2 missing

Irbid  Per    Price  1 person  5 people  Source
rice   1 kg   1.000     2.500    12.500  local, 3 shops
eggs   30 pc  3.150     1.680     5.880  local, 2 shops
Total                   4.180    18.380

Mafraq  Per    Price  1 person  5 people  Source
rice    1 kg   1.151     2.878    14.388  local, 2 shops
eggs    30 pc  3.150     1.680     5.880  BORROWED from Ramtha, 45 km, 2 shops
Total                    4.558    20.268  1 of 2 borrowed

Ruwaished  Per    Price  1 person  5 people  Source
rice       1 kg   1.151     2.878    14.388  BORROWED from Zaatari, 50 km, 2 shops
eggs       30 pc      -         -         -  MISSING
Total                           -         -  no total: 1 of 2 missing

Records for 2026-12  own  partner
used                   5        2
duplicate visit        0        1
likely unit mistake    0        1
no price               1        0
not in the basket      0        1

Rules
- A price 4 or more times above or below the usual one is a likely unit mistake.
- A market's median takes 2 shops. A district's price is the median of its markets'.
- A gap is filled from the nearest market within 50 km that has a median of its own.
- There's no total if a price is missing, or more than 50% of them are borrowed.
