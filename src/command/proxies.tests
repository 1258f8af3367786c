// Which proxies give their holders a vote.
import server/scenarios
import ../bylaws { Bylaws, ProxyRules }
import ../fixtures { plain_bylaws }
import ./support { TestMeeting, reported, stopped }

with scenarios

test "a revocation above the proxy that it revokes is honored" {
  meeting = TestMeeting {
    roll: ["A,Main,45,Ann", "B,Main,35,Bo", "C,Main,20,Cy"],
    proxies: ["A,Sam,Ann,2026-11-01,2026-11-10", "A,Sam,Ann,2026-11-01,"],
    ballots: ["1,A,Sam,yes", "1,B,Bo,no", "1,C,Cy,yes"],
  }

  expect meeting.count() == reported("""
    Meeting of 2026-11-18: 3 units, with shares that total 100

    Motion  Title               Exact count  Older count  Turns on
    1       Change the manager  fails        passes       a wrongly counted proxy

    Motion 1, Change the manager (ordinary): fails
                 Yes  No  Abstain  Absent
      By shares  20   35  0        45
      By units   1    1   0        1

                Needs                           Has        Exact margin   Older count
      Quorum    more than 1/2 of all shares     55 of 100  met by 5       met at 100.0%
      Approval  more than 1/2 of shares voting  20 of 55   missed by 7.5  met at 65.0%

      Set aside  Voter  Ballot  Why
      Unit A     Sam    yes     the proxy was revoked
    """)
}

test "a revocation is honored whoever signs it, but only for its own proxy" {
  meeting = TestMeeting {
    bylaws: Bylaws {
      ..plain_bylaws,
      proxies: ProxyRules { signed_by: :all_owners, held_by: :anyone, max_per_holder: 2 },
    },
    roll: [
      "A,Main,15,Ann", "B,Main,15,Bo; Bea", "C,Main,10,Cy", "D,Main,12,Di", "E,Main,13,Ed",
      "F,Main,35,Flo",
    ],
    proxies: [
      "A,Sam,Ann,2026-11-01,",
      "A,Sam,Anne,2026-11-01,2026-11-10",
      "B,Sam,Bo,2026-11-01,2026-11-18",
      "B,Sam,Bo; Bea,2026-11-01,2026-11-25",
      "C,SAM,,2026-11-01,2026-11-10",
      "C,Sam,Cy,2026-11-01,",
      "D,Sam,Di,2026-11-01,2026-11-19",
      "D,Sam,Di,2026-11-01,",
      "E,Sam,Ed,2026-11-10,",
      "E,Sam,Ed,2026-11-01,2026-11-10",
    ],
    ballots: [
      "1,A,Sam,yes", "1,B,Sam,yes", "1,C,Sam,yes", "1,D,Sam,yes", "1,E,Sam,yes", "1,F,Flo,no",
    ],
  }

  expect meeting.count() == reported("""
    Meeting of 2026-11-18: 6 units, with shares that total 100

    Motion  Title               Exact count  Older count  Turns on
    1       Change the manager  fails        passes       a wrongly counted proxy

    Motion 1, Change the manager (ordinary): fails
                 Yes  No  Abstain  Absent
      By shares  25   35  0        40
      By units   2    1   0        3

                Needs                           Has        Exact margin  Older count
      Quorum    more than 1/2 of all shares     60 of 100  met by 10     met at 100.0%
      Approval  more than 1/2 of shares voting  25 of 60   missed by 5   met at 65.0%

      Set aside  Voter  Ballot  Why
      Unit A     Sam    yes     the proxy lacks an owner's signature
      Unit B     Sam    yes     the proxy was revoked
      Unit C     Sam    yes     the proxy was revoked
    """)
}

test "a proxy that names two holders stops the count" {
  meeting = TestMeeting {
    roll: ["A,Main,60,Ann", "B,Main,40,Bo"],
    proxies: ["A,Sam; Tia,Ann,2026-11-01,"],
    ballots: ["1,A,Sam; Tia,yes", "1,B,Bo,no"],
  }

  expect meeting.count()
    == stopped("m/proxies.csv: line 2: the holder must be one name, with no semicolon")
}

test "a proxy that's expired, postdated or an outsider's is set aside, with the reason" {
  meeting = TestMeeting {
    bylaws: Bylaws {
      ..plain_bylaws,
      proxies: ProxyRules { signed_by: :any_owner, held_by: :owners, valid_days: 30 },
    },
    roll: [
      "A,Main,20,Ann", "B,Main,15,Bo", "C,Main,15,Cy", "D,Main,10,Di", "E,Main,5,Ed",
      "F,Main,35,Flo",
    ],
    proxies: [
      "A,Flo,Ann,2026-10-19,", "B,Ed,Bo,2026-10-18,", "C,Ed,Cy,2026-11-19,", "D,Sam,Di,2026-11-01,",
    ],
    ballots: ["1,A,Flo,yes", "1,B,Ed,yes", "1,C,Ed,yes", "1,D,Sam,yes", "1,E,Ed,yes", "1,F,Flo,no"],
  }

  expect meeting.count() == reported("""
    Meeting of 2026-11-18: 6 units, with shares that total 100

    Motion  Title               Exact count  Older count  Turns on
    1       Change the manager  fails        passes       a wrongly counted proxy

    Motion 1, Change the manager (ordinary): fails
                 Yes  No  Abstain  Absent
      By shares  25   35  0        40
      By units   2    1   0        3

                Needs                           Has        Exact margin  Older count
      Quorum    more than 1/2 of all shares     60 of 100  met by 10     met at 100.0%
      Approval  more than 1/2 of shares voting  25 of 60   missed by 5   met at 65.0%

      Set aside  Voter  Ballot  Why
      Unit B     Ed     yes     the proxy had expired
      Unit C     Ed     yes     the proxy was signed after the meeting
      Unit D     Sam    yes     only an owner may hold a proxy
    """)
}
