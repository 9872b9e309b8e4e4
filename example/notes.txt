== Fox & Page ==

Old credit note, at today's prices
Return  Date        Title        Copies   List  Discount  Each  Credit
R-7     2026-10-20  Night Ferry       3  12.99     42.5%  7.46   22.38
R-9     2026-12-10  Night Ferry       2  12.99     42.5%  7.46   14.92
R-9     2026-12-10  Salt Roads        0      -         -     -    0.00
Total                                 5                          37.30

New credit note, at the invoices' prices
Return  Title        Invoice  Copies   List  Discount  Each  Credit
R-7     Night Ferry  I-180         3  12.99     42.5%  7.46   22.38
R-9     Night Ferry  I-180         1  12.99     42.5%  7.46    7.46
Total                              4                          29.84

Copies: 6 sent back, 4 accepted, 2 refused
Return  Title        Refused  Reason
R-9     Night Ferry        1  final sale on I-155
R-9     Salt Roads         1  not bought before this return

From the old credit to the new
Return  Title          Old  Price  Discount  Ineligible    New  Difference
R-7     Night Ferry  22.38   0.00      0.00        0.00  22.38        0.00
R-9     Night Ferry  14.92   0.00      0.00       -7.46   7.46       -7.46
R-9     Salt Roads    0.00   0.00      0.00        0.00   0.00        0.00
Total                37.30   0.00      0.00       -7.46  29.84       -7.46

== Owl Books ==

Old credit note, at today's prices
Return  Date        Title       Copies   List  Discount   Each  Credit
R-8     2026-11-05  Salt Roads      10  20.00       40%  12.00  120.00
Total                               10                          120.00

New credit note, at the invoices' prices
Return  Title       Invoice  Copies   List  Discount   Each  Credit
R-8     Salt Roads  I-140         4  18.00       50%   9.00   36.00
R-8     Salt Roads  I-171         3  20.00       40%  12.00   36.00
Total                             7                           72.00

Copies: 10 sent back, 7 accepted, 3 refused
Return  Title       Refused  Reason
R-8     Salt Roads        2  past the return period of I-101
R-8     Salt Roads        1  free on I-140

From the old credit to the new
Return  Title          Old  Price  Discount  Ineligible    New  Difference
R-8     Salt Roads  120.00  -4.80     -7.20      -36.00  72.00      -48.00
Total               120.00  -4.80     -7.20      -36.00  72.00      -48.00
