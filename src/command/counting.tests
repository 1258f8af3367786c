// Thresholds, abstentions and joint owners.
import server/scenarios
import ../bylaws { ApprovalRule, Bylaws }
import ../fixtures { needs, plain_bylaws }
import ./support { Item, TestMeeting, reported }

with scenarios

test "exactly two thirds is at least two thirds and no more, and a hair less is neither" {
  meeting = TestMeeting {
    bylaws: Bylaws {
      ..plain_bylaws,
      kinds: Map.of_pairs([
        ("amendment", [ApprovalRule { count: :shares, needs: needs("at least 2/3"), of: :roll }]),
        ("sale", [ApprovalRule { count: :shares, needs: needs("more than 2/3"), of: :roll }]),
      ]),
    },
    roll: ["A,Main,199.95,Ann", "B,Main,0.05,Bo", "C,Main,100,Cy"],
    motions: [
      Item { id: "1", title: "Ban short rentals", kind: "amendment" },
      Item { id: "2", title: "Sell the garden", kind: "sale" },
      Item { id: "3", title: "Ban grills", kind: "amendment" },
    ],
    ballots: [
      "1,A,Ann,yes", "1,B,Bo,yes", "1,C,Cy,no", "2,A,Ann,yes", "2,B,Bo,yes", "2,C,Cy,no",
      "3,A,Ann,yes", "3,B,Bo,no", "3,C,Cy,no",
    ],
  }

  expect meeting.count() == reported("""
    Meeting of 2026-11-18: 3 units, with shares that total 300

    Motion  Title              Exact count  Older count  Turns on
    1       Ban short rentals  passes       passes
    2       Sell the garden    fails        fails
    3       Ban grills         fails        passes       rounding

    Motion 1, Ban short rentals (amendment): passes
                 Yes  No   Abstain  Absent
      By shares  200  100  0        0
      By units   2    1    0        0

                Needs                        Has         Exact margin  Older count
      Quorum    more than 1/2 of all shares  300 of 300  met by 150    met at 100.0%
      Approval  at least 2/3 of all shares   200 of 300  met exactly   met at 66.7%

    Motion 2, Sell the garden (sale): fails
                 Yes  No   Abstain  Absent
      By shares  200  100  0        0
      By units   2    1    0        0

                Needs                        Has         Exact margin                 Older count
      Quorum    more than 1/2 of all shares  300 of 300  met by 150                   met at 100.0%
      Approval  more than 2/3 of all shares  200 of 300  missed, exactly on the line  missed at 66.7%

    Motion 3, Ban grills (amendment): fails
                 Yes     No      Abstain  Absent
      By shares  199.95  100.05  0        0
      By units   1       2       0        0

                Needs                        Has            Exact margin    Older count
      Quorum    more than 1/2 of all shares  300 of 300     met by 150      met at 100.0%
      Approval  at least 2/3 of all shares   199.95 of 300  missed by 0.05  met at 66.7%
    """)
}

test "owners who disagree abstain, and the bylaws may leave abstentions out of a quorum" {
  meeting = TestMeeting {
    bylaws: Bylaws { ..plain_bylaws, abstentions_count_for_quorum: false },
    roll: ["A,Main,40,Ann; Al", "B,Main,35,Bo", "C,Main,25,Cy"],
    motions: [
      Item { id: "1", title: "Change the manager" },
      Item { id: "2", title: "Paint the hall" },
    ],
    proxies: ["A,Sam,Ann,2026-11-01,"],
    ballots: [
      "1,A,Al,yes", "1,A,Ann,no", "1,A,Sam,yes", "1,B,Bo,no", "1,C,Cy,yes", "2,A,Ann,abstain",
      "2,B,Bo,yes",
    ],
  }

  expect meeting.count() == reported("""
    Meeting of 2026-11-18: 3 units, with shares that total 100

    Motion  Title               Exact count  Older count  Turns on
    1       Change the manager  fails        passes       a wrongly counted proxy, or joint owners who disagree
    2       Paint the hall      no quorum    passes       abstentions

    Motion 1, Change the manager (ordinary): fails
                 Yes  No  Abstain  Absent
      By shares  25   35  40       0
      By units   1    1   1        0

                                Needs                           Has        Exact margin  Older count
      Quorum, less abstentions  more than 1/2 of all shares     60 of 100  met by 10     met at 140.0%
      Approval                  more than 1/2 of shares voting  25 of 60   missed by 5   met at 75.0%

      Set aside  Voter  Ballot  Why
      Unit A     Al     yes     the owners disagree, and the unit abstains
      Unit A     Ann    no      the owners disagree, and the unit abstains
      Unit A     Sam    yes     an owner's own ballot overrides the proxy

    Motion 2, Paint the hall (ordinary): no quorum
                 Yes  No  Abstain  Absent
      By shares  35   0   40       25
      By units   1    0   1        1

                                Needs                           Has        Exact margin  Older count
      Quorum, less abstentions  more than 1/2 of all shares     35 of 100  missed by 15  met at 75.0%
      Approval                  more than 1/2 of shares voting  35 of 35   met by 17.5   met at 100.0%
    """)
}

test "the first named of the owners who voted decides, if the bylaws say so" {
  meeting = TestMeeting {
    bylaws: Bylaws { ..plain_bylaws, joint_owners: :first_named },
    roll: ["A,Main,60,Ann; Al; Amy", "B,Main,40,Bo"],
    ballots: ["1,A,Amy,yes", "1,A,Al,no", "1,B,Bo,yes"],
  }

  expect meeting.count() == reported("""
    Meeting of 2026-11-18: 2 units, with shares that total 100

    Motion  Title               Exact count  Older count  Turns on
    1       Change the manager  fails        passes       joint owners who disagree

    Motion 1, Change the manager (ordinary): fails
                 Yes  No  Abstain  Absent
      By shares  40   60  0        0
      By units   1    1   0        0

                Needs                           Has         Exact margin  Older count
      Quorum    more than 1/2 of all shares     100 of 100  met by 50     met at 100.0%
      Approval  more than 1/2 of shares voting  40 of 100   missed by 10  met at 100.0%

      Set aside  Voter  Ballot  Why
      Unit A     Amy    yes     the owners disagree, and the unit votes no
    """)
}
