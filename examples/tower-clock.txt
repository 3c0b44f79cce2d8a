Agreed cost             14,000.00
Revised cost            18,100.00
Owner's gap              1,600.00
Gap if nobody consents   7,500.00

Backer           Agreed    Revised      Paid    Top-up  Repayment
Heritage fund  5,500.00   2,500.00  4,000.00         -   1,500.00
Mrs Okafor     2,000.00   2,000.00  2,000.00         -          -
Clock trust    2,000.00   2,000.00      0.00  2,000.00          -
Town           4,500.00  10,000.00  2,500.00  7,500.00          -  if it consents

Withdrawn shares
  Heritage fund  3,000.00  for Wheels, now to be replaced

Consent needed
  Town  5,000.00  more than it agreed or allowed
  Town  6,551.72  toward Wheels, which is new or changed

Who pays for what
  Wheels (movement, replacement)  9,500.00
    Clock trust                   1,900.00
    Town                          6,551.72
    Owner's gap                   1,048.28
  Dial (dial, repair)             5,000.00
    Heritage fund                 2,500.00
    Mrs Okafor                    2,000.00
    Clock trust                     100.00
    Town                            344.83
    Owner's gap                      55.17
  Scaffolding (access, other)     3,600.00
    Town                          3,103.45
    Owner's gap                     496.55
