Cost of the basket in 2026-12, in dinars
District   1 person  5 people  Notes
Irbid         4.180    18.380
Mafraq        4.558    20.268  1 of 2 borrowed
Ruwaished         -         -  1 of 2 missing, so no total

Change since 2026-11, in dinars
District   People  2026-11  Shops visited  Real change      %  2026-12  Notes
Irbid           1    3.680         +0.375       +0.125  +3.2%    4.180
                5   15.880         +1.875       +0.625  +3.6%   18.380
Mafraq          1    4.180              -            -      -    4.558  2026-11: 1 of 2 borrowed; same shops: 2 of 2 borrowed, so no total
                5   18.380              -            -      -   20.268
Ruwaished       1        -              -            -      -        -  2026-11: 1 of 2 missing, so no total; same shops: 2 of 2 missing, so no total
                5        -              -            -      -        -

Irbid  Per    Price  Real change  1 person  5 people  Source
rice   1 kg   1.000        +5.6%     2.500    12.500  local, 3 shops
eggs   30 pc  3.150         0.0%     1.680     5.880  local, 2 shops
Total                                4.180    18.380

Mafraq  Per    Price  Real change  1 person  5 people  Source
rice    1 kg   1.151        +5.6%     2.878    14.388  local, 2 shops; change BORROWED from Ramtha
eggs    30 pc  3.150         0.0%     1.680     5.880  BORROWED from Ramtha, 45 km, 2 shops; change BORROWED from Ramtha
Total                                 4.558    20.268  1 of 2 borrowed

Ruwaished  Per    Price  Real change  1 person  5 people  Source
rice       1 kg   1.151            -     2.878    14.388  BORROWED from Zaatari, 50 km, 2 shops
eggs       30 pc      -            -         -         -  MISSING
Total                                        -         -  1 of 2 missing, so no total

Records for 2026-12  own  partner
used                   5        2
duplicate visit        0        1
likely unit mistake    0        1
no price               1        0
not in the basket      0        1

Records for 2026-11  own  partner
used                   6        1

Rules
- A price 4 or more times above or below the usual one is a likely unit mistake.
- A market's median takes 2 shops. A district's price is the median of its markets'.
- A gap is filled from the nearest market within 50 km that has a median of its own.
- There's no total if a price is missing, or more than 50% of them are borrowed.
- A real change follows the same rules, with only the shops that were seen in both months.
