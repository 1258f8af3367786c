Meeting of 2026-11-18: 6 units, with shares that total 100

Motion  Title                  Exact count  Older count  Turns on
1       Enclose the balconies  passes       fails        suspended units
2       Ban short rentals      passes       passes

Suspended  Share  Overdue
Unit W1    25     1250.50

Motion 1, Enclose the balconies (alteration): passes
             Yes  No  Abstain  Absent  Suspended
  By shares  55   10  0        10      25
  By units   3    1   0        1       1

                 Needs                             Has        Exact margin  Older count
  Quorum         more than 1/2 of all shares       65 of 100  met by 15     met at 90.0%
  Approval       at least 3/5 of eligible units    3 of 5     met exactly   missed at 50.0%
  Building East  more than 1/2 of eligible shares  40 of 50   met by 15     met at 80.0%
  Building West  more than 1/2 of eligible shares  15 of 25   met by 2.5    missed at 30.0%

  Set aside  Voter  Ballot  Why
  Unit W1    Dev    no      the unit's vote is suspended

Motion 2, Ban short rentals (amendment): passes
             Yes  No  Abstain  Absent
  By shares  80   10  0        10
  By units   4    1   0        1

            Needs                        Has        Exact margin   Older count
  Quorum    more than 1/2 of all shares  90 of 100  met by 40      met at 90.0%
  Approval  at least 2/3 of all shares   80 of 100  met by 13 1/3  met at 80.0%
