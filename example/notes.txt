== Fox & Page ==

New credit note, at the invoices' prices
Return  Title        Invoice  Copies   List  Discount  Each  Credit
R-7     Night Ferry  I-180         3  12.99     42.5%  7.46   22.38
R-9     Night Ferry  I-180         1  12.99     42.5%  7.46    7.46
Total                              4                          29.84

Copies: 6 sent back, 4 accepted, 2 refused
Return  Title        Refused  Reason
R-9     Night Ferry        1  final sale on I-155
R-9     Salt Roads         1  not bought before this return

== Owl Books ==

New credit note, at the invoices' prices
Return  Title       Invoice  Copies   List  Discount   Each  Credit
R-8     Salt Roads  I-140         4  18.00       50%   9.00   36.00
R-8     Salt Roads  I-171         3  20.00       40%  12.00   36.00
Total                             7                           72.00

Copies: 10 sent back, 7 accepted, 3 refused
Return  Title       Refused  Reason
R-8     Salt Roads        2  past the return period of I-101
R-8     Salt Roads        1  free on I-140
