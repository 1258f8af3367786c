// Who is who, however a name is typed, and ballots in several names.
import server/scenarios
import ../bylaws { Bylaws, ProxyRules }
import ../fixtures { plain_bylaws }
import ./support { Item, TestMeeting, reported, sample, sample_result, stopped }

with scenarios

test "an owner whose name was pasted with an invisible mark overrides the proxy" {
  expect sample.amended("m/ballots.csv", "3,W2,Iris Novak", "3,W2,Iris Novak\u{200e}").count()
    == sample_result
}

test "a holder or an owner is the same person with a space left out" {
  meeting = TestMeeting {
    bylaws: Bylaws {
      ..plain_bylaws,
      proxies: ProxyRules { signed_by: :all_owners, held_by: :anyone, max_per_holder: 1 },
    },
    roll: ["A,Main,30,Ann", "B,Main,30,Bo", "C,Main,40,Grace De Luca"],
    proxies: ["A,J. R. Smith,Ann,2026-11-01,", "B,J.R. Smith,Bo,2026-11-02,"],
    ballots: ["1,A,J. R. Smith,yes", "1,B,J.R. Smith,yes", "1,C,Grace DeLuca,no"],
  }

  expect meeting.count() == reported("""
    Meeting of 2026-11-18: 3 units, with shares that total 100

    Motion  Title               Exact count  Older count  Turns on
    1       Change the manager  fails        passes       a wrongly counted proxy

    Motion 1, Change the manager (ordinary): fails
                 Yes  No  Abstain  Absent
      By shares  30   40  0        30
      By units   1    1   0        1

                Needs                           Has        Exact margin  Older count
      Quorum    more than 1/2 of all shares     70 of 100  met by 20     met at 100.0%
      Approval  more than 1/2 of shares voting  30 of 70   missed by 5   met at 60.0%

      Set aside  Voter        Ballot  Why
      Unit B     J. R. Smith  yes     the holder has too many proxies
    """)
}

test "an owner with an okina in her name may type an apostrophe" {
  files = sample
    .amended("roll.csv", "Grace Liu", "Grace Ke\u{2bb}ala")
    .amended("m/ballots.csv", "Grace Liu", "Grace Ke\u{2bb}ala")
    .amended("m/ballots.csv", "3,E5,Grace Ke\u{2bb}ala", "3,E5,Grace Ke'ala")
  expect files.count() == sample_result
}

test "owners are known by any style of apostrophe or hyphen" {
  meeting = TestMeeting {
    roll: [
      "A,Main,11,Grace Ke\u{2bb}ala",
      "B,Main,11,Pat O'Neil",
      "C,Main,11,Lou D'Arcy",
      "D,Main,11,Awa N\u{2019}Diaye",
      "E,Main,11,Mei Li-Wu",
      "F,Main,45,Flo",
    ],
    ballots: [
      "1,A,Grace Ke'ala,no",
      "1,B,Pat O\u{ff07}Neil,no",
      "1,C,Lou D\u{2032}Arcy,no",
      "1,D,Awa N\u{201b}Diaye,no",
      "1,E,Mei Li\u{2212}Wu,no",
      "1,F,Flo,yes",
    ],
  }

  expect meeting.count() == reported("""
    Meeting of 2026-11-18: 6 units, with shares that total 100

    Motion  Title               Exact count  Older count  Turns on
    1       Change the manager  fails        fails

    Motion 1, Change the manager (ordinary): fails
                 Yes  No  Abstain  Absent
      By shares  45   55  0        0
      By units   1    5   0        0

                Needs                           Has         Exact margin  Older count
      Quorum    more than 1/2 of all shares     100 of 100  met by 50     met at 100.0%
      Approval  more than 1/2 of shares voting  45 of 100   missed by 5   missed at 45.0%
    """)
}

test "a ballot may name both owners, as the roll does" {
  expect sample.amended("m/ballots.csv", "3,E4,Elin Berg", "3,E4,Elin Berg; Farid Haddad").count()
    == sample_result
}

test "each name on a ballot is judged by itself" {
  meeting = TestMeeting {
    bylaws: Bylaws {
      ..plain_bylaws,
      joint_owners: :majority,
      proxies: ProxyRules { signed_by: :all_owners, held_by: :anyone },
    },
    roll: ["A,Main,40,Elin Berg; Farid Haddad", "B,Main,35,Bo", "C,Main,25,Cy; Di; Ed"],
    motions: [
      Item { id: "1", title: "Change the manager" },
      Item { id: "2", title: "Paint the hall" },
    ],
    proxies: ["A,Sam,Elin Berg; Farid Haddad,2026-11-01,"],
    ballots: [
      "1,A,Sam,yes",
      "1,A,Elin Berg; Farid Haddad,no",
      "1,B,Bo,yes",
      "2,A,Farid Haddad; farid haddad;,no",
      "2,B,Bo; Max,yes",
      "2,C,Di; Cy,yes",
      "2,C,Ed,no",
    ],
  }

  expect meeting.count() == reported("""
    Meeting of 2026-11-18: 3 units, with shares that total 100

    Motion  Title               Exact count  Older count  Turns on
    1       Change the manager  fails        passes       a wrongly counted proxy
    2       Paint the hall      passes       passes

    Motion 1, Change the manager (ordinary): fails
                 Yes  No  Abstain  Absent
      By shares  35   40  0        25
      By units   1    1   0        1

                Needs                           Has        Exact margin   Older count
      Quorum    more than 1/2 of all shares     75 of 100  met by 25      met at 115.0%
      Approval  more than 1/2 of shares voting  35 of 75   missed by 2.5  met at 65.2%

      Set aside  Voter  Ballot  Why
      Unit A     Sam    yes     an owner's own ballot overrides the proxy

    Motion 2, Paint the hall (ordinary): passes
                 Yes  No  Abstain  Absent
      By shares  60   40  0        0
      By units   2    1   0        0

                Needs                           Has         Exact margin  Older count
      Quorum    more than 1/2 of all shares     100 of 100  met by 50     met at 100.0%
      Approval  more than 1/2 of shares voting  60 of 100   met by 10     met at 60.0%

      Set aside  Voter  Ballot  Why
      Unit B     Max    yes     not an owner of the unit, and has no proxy for it
      Unit C     Ed     no      the owners disagree, and the unit votes yes
    """)
}

test "somebody who's named on a joint ballot can't cast another" {
  meeting = TestMeeting {
    roll: ["A,Main,60,Ann; Al", "B,Main,40,Bo"],
    ballots: ["1,A,Ann; Al,yes", "1,B,Bo,no", "1,A,AL,yes"],
  }

  expect meeting.count()
    == stopped("m/ballots.csv: line 4: Al has already voted for unit A on this motion")
}
