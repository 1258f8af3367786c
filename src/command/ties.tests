// Ties, and the chair's casting vote.
import server/scenarios
import ../bylaws { ApprovalRule, Bylaws }
import ../fixtures { arrears_rule, majority, needs, plain_bylaws }
import ./support { Item, TestMeeting, reported, stopped }

with scenarios

const by_shares = Bylaws { ..plain_bylaws, casting_vote: true }

const by_units = Bylaws {
  ..by_shares,
  kinds: Map.of_pairs([
    ("ordinary", [majority(:units, :cast)]),
    ("levy", [majority(:units, :present)]),
    ("rules", [majority(:units, :roll)]),
    ("minor", [ApprovalRule { count: :units, needs: needs("at least 1/2"), of: :cast }]),
  ]),
}

const six_units: List<Text> = [
  "A1,Main,30,Ada", "A2,Main,20,Ben", "A3,Main,20,Cy", "A4,Main,10,Dev", "A5,Main,10,Eva",
  "A6,Main,10,Flo",
]

// The owners' ballots on a motion. `choices` has a word for each unit that votes, from A1 on.
fn cast_on(motion: Str, choices: Str) -> List<Text> {
  var rows = List<Text>()
  for at, choice in choices.words().list() {
    [unit, _, _, owner] = six_units[at].split(',').list() else panic("a row has four cells")
    rows.push("{motion},{unit},{owner},{choice}")
  }

  rows
}

fn paint_the_hall(casting_vote: Text) -> Item {
  Item { id: "1", title: "Paint the hall", casting_vote }
}

test "a tie is reported with the casting vote that decides it" {
  level = "yes yes no no abstain"
  meeting = TestMeeting {
    bylaws: by_units,
    roll: six_units,
    motions: [
      paint_the_hall(casting_vote: "yes"),
      Item { id: "2", title: "Sell the mower", casting_vote: "no" },
      Item { id: "3", title: "Plant a hedge" },
    ],
    ballots: cast_on("1", level) + cast_on("2", level) + cast_on("3", level),
  }

  expect meeting.count() == reported("""
    Meeting of 2026-11-18: 6 units, with shares that total 100

    Motion  Title           Exact count  Older count  Turns on
    1       Paint the hall  passes       fails        the casting vote
    2       Sell the mower  fails        fails
    3       Plant a hedge   fails        fails

    Motion 1, Paint the hall (ordinary): passes
                 Yes  No  Abstain  Absent
      By shares  50   30  10       10
      By units   2    2   1        1

                Needs                          Has        Exact margin                   Older count
      Quorum    more than 1/2 of all shares    90 of 100  met by 40                      met at 90.0%
      Approval  more than 1/2 of units voting  2 of 4     tied, met by the casting vote  missed at 50.0%

    Motion 2, Sell the mower (ordinary): fails
                 Yes  No  Abstain  Absent
      By shares  50   30  10       10
      By units   2    2   1        1

                Needs                          Has        Exact margin                      Older count
      Quorum    more than 1/2 of all shares    90 of 100  met by 40                         met at 90.0%
      Approval  more than 1/2 of units voting  2 of 4     tied, missed by the casting vote  missed at 50.0%

    Motion 3, Plant a hedge (ordinary): fails
                 Yes  No  Abstain  Absent
      By shares  50   30  10       10
      By units   2    2   1        1

                Needs                          Has        Exact margin                 Older count
      Quorum    more than 1/2 of all shares    90 of 100  met by 40                    met at 90.0%
      Approval  more than 1/2 of units voting  2 of 4     missed, exactly on the line  missed at 50.0%
    """)
}

test "a tie is in what the rule counts, and a total of 0 is none" {
  meeting = TestMeeting {
    bylaws: by_shares,
    roll: six_units,
    motions: [
      paint_the_hall(casting_vote: "yes"),
      Item { id: "2", title: "Sell the mower", casting_vote: "no" },
      Item { id: "3", title: "Plant a hedge", casting_vote: "yes" },
    ],
    ballots: cast_on("1", "yes yes no no no no")
      + cast_on("2", "yes yes yes no no no")
      + cast_on("3", "abstain abstain abstain abstain abstain abstain"),
  }

  expect meeting.count() == reported("""
    Meeting of 2026-11-18: 6 units, with shares that total 100

    Motion  Title           Exact count  Older count  Turns on
    1       Paint the hall  passes       fails        the casting vote
    2       Sell the mower  passes       passes
    3       Plant a hedge   fails        fails

    Motion 1, Paint the hall (ordinary): passes
                 Yes  No  Abstain  Absent
      By shares  50   50  0        0
      By units   2    4   0        0

                Needs                           Has         Exact margin                   Older count
      Quorum    more than 1/2 of all shares     100 of 100  met by 50                      met at 100.0%
      Approval  more than 1/2 of shares voting  50 of 100   tied, met by the casting vote  missed at 50.0%

    Motion 2, Sell the mower (ordinary): passes
                 Yes  No  Abstain  Absent
      By shares  70   30  0        0
      By units   3    3   0        0

                Needs                           Has         Exact margin  Older count
      Quorum    more than 1/2 of all shares     100 of 100  met by 50     met at 100.0%
      Approval  more than 1/2 of shares voting  70 of 100   met by 20     met at 70.0%

    Motion 3, Plant a hedge (ordinary): fails
                 Yes  No  Abstain  Absent
      By shares  0    0   100      0
      By units   0    0   6        0

                Needs                           Has         Exact margin           Older count
      Quorum    more than 1/2 of all shares     100 of 100  met by 50              met at 100.0%
      Approval  more than 1/2 of shares voting  0 of 0      missed, with no votes  missed at 0.0%
    """)
}

test "the smallest difference is no tie" {
  meeting = TestMeeting {
    bylaws: by_shares,
    roll: ["A1,Main,49.999999999,Ada", "A2,Main,50.000000001,Ben"],
    motions: [paint_the_hall(casting_vote: "yes")],
    ballots: ["1,A1,Ada,yes", "1,A2,Ben,no"],
  }

  expect meeting.count() == reported("""
    Meeting of 2026-11-18: 2 units, with shares that total 100

    Motion  Title           Exact count  Older count  Turns on
    1       Paint the hall  fails        fails

    Motion 1, Paint the hall (ordinary): fails
                 Yes           No            Abstain  Absent
      By shares  49.999999999  50.000000001  0        0
      By units   1             1             0        0

                Needs                           Has                  Exact margin           Older count
      Quorum    more than 1/2 of all shares     100 of 100           met by 50              met at 100.0%
      Approval  more than 1/2 of shares voting  49.999999999 of 100  missed by 0.000000001  missed at 50.0%
    """)
}

test "a tie is measured against the rule's own total" {
  meeting = TestMeeting {
    bylaws: by_units,
    roll: six_units,
    motions: [
      Item { id: "1", title: "Roof levy", kind: "levy", casting_vote: "yes" },
      Item { id: "2", title: "Lift levy", kind: "levy", casting_vote: "yes" },
      Item { id: "3", title: "Quiet hours", kind: "rules", casting_vote: "yes" },
      Item { id: "4", title: "New doormat", kind: "minor", casting_vote: "no" },
    ],
    ballots: cast_on("1", "yes yes no no")
      + cast_on("2", "yes yes no no abstain")
      + cast_on("3", "yes yes yes no no no")
      + cast_on("4", "yes yes no no"),
  }

  expect meeting.count() == reported("""
    Meeting of 2026-11-18: 6 units, with shares that total 100

    Motion  Title        Exact count  Older count  Turns on
    1       Roof levy    passes       fails        the casting vote
    2       Lift levy    fails        fails        abstentions (offset by another mistake)
    3       Quiet hours  passes       fails        the casting vote
    4       New doormat  passes       passes

    Motion 1, Roof levy (levy): passes
                 Yes  No  Abstain  Absent
      By shares  50   30  0        20
      By units   2    2   0        2

                Needs                           Has        Exact margin                   Older count
      Quorum    more than 1/2 of all shares     80 of 100  met by 30                      met at 80.0%
      Approval  more than 1/2 of units present  2 of 4     tied, met by the casting vote  missed at 50.0%

    Motion 2, Lift levy (levy): fails
                 Yes  No  Abstain  Absent
      By shares  50   30  10       10
      By units   2    2   1        1

                Needs                           Has        Exact margin   Older count
      Quorum    more than 1/2 of all shares     90 of 100  met by 40      met at 90.0%
      Approval  more than 1/2 of units present  2 of 5     missed by 0.5  missed at 50.0%

    Motion 3, Quiet hours (rules): passes
                 Yes  No  Abstain  Absent
      By shares  70   30  0        0
      By units   3    3   0        0

                Needs                        Has         Exact margin                   Older count
      Quorum    more than 1/2 of all shares  100 of 100  met by 50                      met at 100.0%
      Approval  more than 1/2 of all units   3 of 6      tied, met by the casting vote  missed at 50.0%

    Motion 4, New doormat (minor): passes
                 Yes  No  Abstain  Absent
      By shares  50   30  0        20
      By units   2    2   0        2

                Needs                         Has        Exact margin  Older count
      Quorum    more than 1/2 of all shares   80 of 100  met by 30     met at 80.0%
      Approval  at least 1/2 of units voting  2 of 4     met exactly   met at 50.0%
    """)
}

test "a suspension can leave a tie" {
  rule = arrears_rule(reduce_quorum: false, reduce_approval: false, days_late: 60, more_than: 500)
  meeting = TestMeeting {
    bylaws: Bylaws { ..by_units, arrears: rule },
    roll: six_units,
    motions: [paint_the_hall(casting_vote: "yes")],
    ballots: cast_on("1", "yes yes no no no"),
    ledger: ["A5,900,2026-06-01,"],
  }

  expect meeting.count() == reported("""
    Meeting of 2026-11-18: 6 units, with shares that total 100

    Motion  Title           Exact count  Older count  Turns on
    1       Paint the hall  passes       fails        suspended units, or the casting vote

    Suspended  Share  Overdue
    Unit A5    10     900.00

    Motion 1, Paint the hall (ordinary): passes
                 Yes  No  Abstain  Absent  Suspended
      By shares  50   30  0        10      10
      By units   2    2   0        1       1

                Needs                          Has        Exact margin                   Older count
      Quorum    more than 1/2 of all shares    80 of 100  met by 30                      met at 90.0%
      Approval  more than 1/2 of units voting  2 of 4     tied, met by the casting vote  missed at 40.0%

      Set aside  Voter  Ballot  Why
      Unit A5    Eva    no      the unit's vote is suspended
    """)
}

test "an overridden proxy can leave a tie" {
  meeting = TestMeeting {
    bylaws: by_units,
    roll: six_units,
    motions: [paint_the_hall(casting_vote: "no")],
    proxies: ["A3,Sam,Cy,2026-11-01,"],
    ballots: cast_on("1", "yes yes no no") + ["1,A3,Sam,yes"],
  }

  expect meeting.count() == reported("""
    Meeting of 2026-11-18: 6 units, with shares that total 100

    Motion  Title           Exact count  Older count  Turns on
    1       Paint the hall  fails        passes       a wrongly counted proxy

    Motion 1, Paint the hall (ordinary): fails
                 Yes  No  Abstain  Absent
      By shares  50   30  0        20
      By units   2    2   0        2

                Needs                          Has        Exact margin                      Older count
      Quorum    more than 1/2 of all shares    80 of 100  met by 30                         met at 100.0%
      Approval  more than 1/2 of units voting  2 of 4     tied, missed by the casting vote  met at 60.0%

      Set aside  Voter  Ballot  Why
      Unit A3    Sam    yes     an owner's own ballot overrides the proxy
    """)
}

test "a tie that the chair breaks still needs its quorum and its other approvals" {
  two_thirds = ApprovalRule { count: :shares, needs: needs("at least 2/3"), of: :cast }
  meeting = TestMeeting {
    bylaws: Bylaws {
      ..plain_bylaws,
      kinds: Map.of_pairs([
        ("ordinary", [majority(:units, :cast)]),
        ("levy", [majority(:units, :cast), two_thirds]),
      ]),
      casting_vote: true,
    },
    roll: ["A,Main,10,Ann", "B,Main,20,Bo", "C,Main,30,Cy", "D,Main,40,Di"],
    motions: [
      paint_the_hall(casting_vote: "yes"),
      Item { id: "2", title: "Roof levy", kind: "levy", casting_vote: "yes" },
    ],
    ballots: ["1,A,Ann,yes", "1,B,Bo,no", "2,A,Ann,yes", "2,B,Bo,no", "2,C,Cy,no", "2,D,Di,yes"],
  }

  expect meeting.count() == reported("""
    Meeting of 2026-11-18: 4 units, with shares that total 100

    Motion  Title           Exact count  Older count  Turns on
    1       Paint the hall  no quorum    no quorum
    2       Roof levy       fails        fails

    Motion 1, Paint the hall (ordinary): no quorum
                 Yes  No  Abstain  Absent
      By shares  10   20  0        70
      By units   1    1   0        2

                Needs                          Has        Exact margin                   Older count
      Quorum    more than 1/2 of all shares    30 of 100  missed by 20                   missed at 30.0%
      Approval  more than 1/2 of units voting  1 of 2     tied, met by the casting vote  missed at 50.0%

    Motion 2, Roof levy (levy): fails
                 Yes  No  Abstain  Absent
      By shares  50   50  0        0
      By units   2    2   0        0

                Needs                          Has         Exact margin                   Older count
      Quorum    more than 1/2 of all shares    100 of 100  met by 50                      met at 100.0%
      Approval  more than 1/2 of units voting  2 of 4      tied, met by the casting vote  missed at 50.0%
      Approval  at least 2/3 of shares voting  50 of 100   missed by 16 2/3               missed at 50.0%
    """)
}

test "a casting vote that the bylaws don't allow stops the count" {
  meeting = TestMeeting {
    bylaws: Bylaws { ..by_units, casting_vote: false },
    roll: six_units,
    motions: [paint_the_hall(casting_vote: "yes")],
    ballots: cast_on("1", "yes yes no no abstain"),
  }

  expect meeting.count()
    == stopped("m/agenda.json: motion 1: the bylaws don't allow a casting vote")
}

test "a casting vote that isn't yes or no stops the count" {
  meeting = TestMeeting {
    bylaws: by_units,
    roll: six_units,
    motions: [paint_the_hall(casting_vote: "abstain")],
    ballots: cast_on("1", "yes yes no no abstain"),
  }

  expect meeting.count() == stopped(`m/agenda.json: "motions[0].casting_vote": must be yes or no`)
}
