Meeting of 2026-11-18: 9 units, with shares that total 100

Motion  Title                       Exact count  Older count  Turns on
1       Ban short-term rentals      fails        passes       rounding
2       Levy for the roof           fails        passes       abstentions
3       Change the manager          fails        passes       a wrongly counted proxy
4       Enclose the West balconies  passes       passes
5       Remove the treasurer        fails        fails
6       Repaint the lobbies         no quorum    passes       a wrongly counted proxy

Motion 1, Ban short-term rentals (amendment): fails
             Yes    No    Abstain  Absent
  By shares  66.65  23.9  0        9.45
  By units   6      2     0        1

            Needs                        Has           Exact margin    Older count
  Quorum    more than 1/2 of all shares  90.55 of 100  met by 40.55    met at 90.6%
  Approval  at least 2/3 of all shares   66.65 of 100  missed by 1/60  met at 66.7%
  Approval  more than 1/2 of all units   6 of 9        met by 1.5      met at 66.7%

Motion 2, Levy for the roof (assessment): fails
             Yes    No     Abstain  Absent
  By shares  33.35  25.55  31.65    9.45
  By units   3      2      3        1

            Needs                            Has             Exact margin      Older count
  Quorum    more than 1/2 of all shares      90.55 of 100    met by 40.55      met at 90.6%
  Approval  more than 1/2 of shares present  33.35 of 90.55  missed by 11.925  met at 56.6%

Motion 3, Change the manager (ordinary): fails
             Yes    No    Abstain  Absent
  By shares  33.55  35.6  0        30.85
  By units   3      3     0        3

            Needs                           Has             Exact margin     Older count
  Quorum    more than 1/2 of all shares     69.15 of 100    met by 19.15     met at 81.5%
  Approval  more than 1/2 of shares voting  33.55 of 69.15  missed by 1.025  met at 56.3%

  Set aside  Voter      Ballot  Why
  Unit W2    Sam Ortiz  yes     an owner's own ballot overrides the proxy

Motion 4, Enclose the West balconies (alteration): passes
             Yes   No    Abstain  Absent
  By shares  65.7  11.6  13.25    9.45
  By units   6     1     1        1

                 Needs                        Has            Exact margin  Older count
  Quorum         more than 1/2 of all shares  90.55 of 100   met by 40.55  met at 90.6%
  Approval       at least 2/3 of all units    6 of 9         met exactly   met at 66.7%
  Building West  more than 1/2 of all shares  22.3 of 43.35  met by 0.625  met at 51.4%

  Set aside  Voter         Ballot  Why
  Unit E4    Elin Berg     no      the owners disagree, and the unit abstains
  Unit E4    Farid Haddad  yes     the owners disagree, and the unit abstains

Motion 5, Remove the treasurer (removal): fails
             Yes   No     Abstain  Absent
  By shares  70.5  20.05  0        9.45
  By units   6     2      0        1

            Needs                        Has           Exact margin                 Older count
  Quorum    more than 1/2 of all shares  90.55 of 100  met by 40.55                 met at 90.6%
  Approval  more than 2/3 of all units   6 of 9        missed, exactly on the line  missed at 66.7%

Motion 6, Repaint the lobbies (ordinary): no quorum
             Yes   No  Abstain  Absent
  By shares  43.6  0   0        56.4
  By units   4     0   0        5

            Needs                           Has           Exact margin   Older count
  Quorum    more than 1/2 of all shares     43.6 of 100   missed by 6.4  met at 53.1%
  Approval  more than 1/2 of shares voting  43.6 of 43.6  met by 21.8    met at 100.0%

  Set aside  Voter        Ballot  Why
  Unit W4    Hugo Martin  yes     the proxy had expired
