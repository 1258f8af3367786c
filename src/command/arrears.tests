// The ledger, and the units whose votes it suspends.
import server/scenarios
import ../arrears { ArrearsRule }
import ../bylaws { Bylaws, ProxyRules, QuorumRule, TotalShares }
import ../fixtures { arrears_rule, majority, needs, plain_bylaws }
import ./support { Item, TestMeeting, reported, stopped }

with scenarios

const late_rule =
  arrears_rule(reduce_quorum: true, reduce_approval: false, days_late: 60, more_than: 500)

// A1 and A5 are suspended.
const late_fees = TestMeeting {
  bylaws: Bylaws { ..plain_bylaws, arrears: late_rule, total_shares: TotalShares { amount: 100 } },
  roll: [
    "A1,A,30,Ada", "A2,A,20,Ben", "A3,A,15,Carla", "A4,A,12.5,Dev", "A5,A,12.5,Elin", "A6,A,10,Ada",
  ],
  motions: [Item { id: "1", title: "Cancel the late fees" }],
  ballots: ["1,A1,Ada,yes", "1,A2,Ben,no", "1,A3,Carla,no", "1,A4,Dev,yes", "1,A6,Ada,yes"],
  ledger: [
    "A5,300,2026-07-01,2026-11-19",
    "A5,300,2026-07-01,2026-11-19",
    "A1,500,2026-08-01,",
    "A1,0.01,2026-09-19,",
    "A1,75,2026-11-01,",
    "A2,499.9,2026-08-01,",
    "A2,0.10,2026-09-01,",
    "A3,900,2026-09-20,",
    "A4,900,2026-01-01,2026-11-18",
  ],
}

fn exempting(kind: Text, meeting: TestMeeting) -> TestMeeting {
  rule = ArrearsRule { ..late_rule, exempt_kinds: [kind] }
  TestMeeting { ..meeting, bylaws: Bylaws { ..meeting.bylaws, arrears: rule } }
}

test "a ledger without a rule stops the count, even if it's empty" {
  ledger = each("", "unit,amount,due,paid\n", "unit,amount,due,paid\nA1,800,2026-06-01,\n")
  files = TestMeeting { ..late_fees, bylaws: plain_bylaws }.files()
  expect files.holding("m/arrears.csv", ledger).count()
    == stopped("m/arrears.csv: there's a ledger, but bylaws.json has no rule on arrears")
}

test "a rule without a ledger stops the count" {
  expect TestMeeting { ..late_fees, ledger: none }.count()
    == stopped("m/arrears.csv: no such file or folder")
}

test "a mistake in the ledger or its rule names its file" {
  (from, to, message) = each(
    (
      "A4,900",
      "A4,10.005",
      "line 10: expected an amount above 0 and below a billion, in at most 2 decimal places",
    ),
    ("A3", "A9", "line 9: unit A9 isn't on the roll"),
    ("paid", "notes", "line 1: expected a column named paid"),
  )
  expect late_fees.files().amended("m/arrears.csv", from, to).count()
    == stopped("m/arrears.csv: {message}")
  expect exempting("special levy", late_fees).count()
    == stopped(`bylaws.json: "arrears.exempt_kinds": the bylaws have no kind named "special levy"`)
}

test "the report is as before if nobody is suspended" {
  charge: Text = each("", "A1,500,2026-08-01,")
  expect TestMeeting { ..late_fees, ledger: [charge] }.count() == reported("""
    Meeting of 2026-11-18: 6 units, with shares that total 100

    Motion  Title                 Exact count  Older count  Turns on
    1       Cancel the late fees  passes       passes

    Motion 1, Cancel the late fees (ordinary): passes
                 Yes   No  Abstain  Absent
      By shares  52.5  35  0        12.5
      By units   3     2   0        1

                Needs                           Has           Exact margin  Older count
      Quorum    more than 1/2 of all shares     87.5 of 100   met by 37.5   met at 87.5%
      Approval  more than 1/2 of shares voting  52.5 of 87.5  met by 8.75   met at 60.0%
    """)
}

test "suspended units are listed and tallied, and an owner's other unit votes" {
  expect late_fees.count() == reported("""
    Meeting of 2026-11-18: 6 units, with shares that total 100

    Motion  Title                 Exact count  Older count  Turns on
    1       Cancel the late fees  fails        passes       suspended units

    Suspended  Share  Overdue
    Unit A1    30     500.01
    Unit A5    12.5   600.00

    Motion 1, Cancel the late fees (ordinary): fails
                 Yes   No  Abstain  Absent  Suspended
      By shares  22.5  35  0        0       42.5
      By units   2     2   0        0       2

                Needs                             Has           Exact margin    Older count
      Quorum    more than 1/2 of eligible shares  57.5 of 57.5  met by 28.75    met at 87.5%
      Approval  more than 1/2 of shares voting    22.5 of 57.5  missed by 6.25  met at 60.0%

      Set aside  Voter  Ballot  Why
      Unit A1    Ada    yes     the unit's vote is suspended
    """)
}

test "suspended units are listed even if every motion is exempt" {
  meeting = exempting("ordinary", late_fees)
  exempt = meeting.count().stdout
  nobody_owes = TestMeeting { ..meeting, ledger: [] }.count().stdout

  listed = "Suspended  Share  Overdue\nUnit A1    30     500.01\nUnit A5    12.5   600.00\n"
  expect exempt == nobody_owes.replace("Motion 1,", "{listed}\nMotion 1,")
  expect exempt.contains(listed)
}

// A1 is suspended. Its proxy uses up Carla's limit, its owner Ada holds one, and Sam is a stranger.
const suspended_proxy = TestMeeting {
  bylaws: Bylaws {
    ..plain_bylaws,
    proxies: ProxyRules { signed_by: :all_owners, held_by: :owners, max_per_holder: 1 },
    arrears: late_rule,
  },
  roll: ["A1,A,1,Ada; Ben", "A2,A,1,Carla", "A3,A,1,Dev", "A4,A,1,Elin", "A5,A,1,Farid"],
  motions: [
    Item { id: "1", title: "Change the manager" },
    Item { id: "2", title: "Repaint the lobby" },
  ],
  proxies: ["A1,Carla,Ada; Ben,2026-11-01,", "A3,Carla,Dev,2026-11-02,", "A4,Ada,Elin,2026-11-03,"],
  ballots: [
    "1,A1,Carla,yes", "1,A1,Sam,no", "1,A2,Carla,yes", "1,A3,Carla,yes", "1,A4,Ada,no",
    "1,A5,Farid,no", "2,A1,Ada,yes", "2,A1,Ben,no", "2,A2,Carla,yes", "2,A4,Ada,yes",
  ],
  ledger: ["A1,800,2026-06-01,"],
}

test "every ballot for a suspended unit is set aside, and its proxy is still held" {
  expect suspended_proxy.count() == reported("""
    Meeting of 2026-11-18: 5 units, with shares that total 5

    Motion  Title               Exact count  Older count  Turns on
    1       Change the manager  fails        passes       a wrongly counted proxy together with suspended units
    2       Repaint the lobby   no quorum    passes       suspended units

    Suspended  Share  Overdue
    Unit A1    1      800.00

    Motion 1, Change the manager (ordinary): fails
                 Yes  No  Abstain  Absent  Suspended
      By shares  1    2   0        1       1
      By units   1    2   0        1       1

                Needs                             Has     Exact margin   Older count
      Quorum    more than 1/2 of eligible shares  3 of 4  met by 1       met at 100.0%
      Approval  more than 1/2 of shares voting    1 of 3  missed by 0.5  met at 60.0%

      Set aside  Voter  Ballot  Why
      Unit A1    Carla  yes     the unit's vote is suspended
      Unit A1    Sam    no      the unit's vote is suspended
      Unit A3    Carla  yes     the holder has too many proxies

    Motion 2, Repaint the lobby (ordinary): no quorum
                 Yes  No  Abstain  Absent  Suspended
      By shares  2    0   0        2       1
      By units   2    0   0        2       1

                Needs                             Has     Exact margin                 Older count
      Quorum    more than 1/2 of eligible shares  2 of 4  missed, exactly on the line  met at 60.0%
      Approval  more than 1/2 of shares voting    2 of 2  met by 1                     met at 100.0%

      Set aside  Voter  Ballot  Why
      Unit A1    Ada    yes     the unit's vote is suspended
      Unit A1    Ben    no      the unit's vote is suspended
    """)
}

test "a stranger's ballot for a suspended unit still stops an exempt motion" {
  expect exempting("ordinary", suspended_proxy).count() == stopped(
    "m/ballots.csv: line 3: Sam neither owns unit A1 nor has a proxy for it, "
      + "and a stand-in's ballot would count instead (its owners: Ada; Ben)"
  )
}

test "a building whose units are all suspended hasn't approved" {
  meeting = TestMeeting {
    bylaws: Bylaws {
      ..plain_bylaws,
      quorum: [QuorumRule { count: :shares, needs: needs("at least 1/2") }],
      kinds: Map.of_pairs([
        ("ordinary", [majority(:shares, :cast)]),
        ("alteration", [majority(:shares, :roll, in_each_building: true)]),
      ]),
      arrears: arrears_rule(reduce_quorum: true, reduce_approval: true, days_late: 0, more_than: 0),
    },
    roll: ["E1,East,30,Ada", "E2,East,15,Ben", "E3,East,15,Carla", "W1,West,40,Dev"],
    motions: [
      Item { id: "1", title: "Adopt the budget" },
      Item { id: "2", title: "Replace the windows", kind: "alteration" },
    ],
    ballots: ["1,E1,Ada,yes", "2,E1,Ada,yes", "2,E2,Ben,yes", "2,W1,Dev,yes"],
    ledger: ["W1,0.01,2026-11-18,", "E1,400,2026-12-01,"],
  }

  expect meeting.count() == reported("""
    Meeting of 2026-11-18: 4 units, with shares that total 100

    Motion  Title                Exact count  Older count  Turns on
    1       Adopt the budget     passes       no quorum    suspended units
    2       Replace the windows  fails        passes       suspended units

    Suspended  Share  Overdue
    Unit W1    40     0.01

    Motion 1, Adopt the budget (ordinary): passes
                 Yes  No  Abstain  Absent  Suspended
      By shares  30   0   0        30      40
      By units   1    0   0        2       1

                Needs                            Has       Exact margin  Older count
      Quorum    at least 1/2 of eligible shares  30 of 60  met exactly   missed at 30.0%
      Approval  more than 1/2 of shares voting   30 of 30  met by 15     met at 100.0%

    Motion 2, Replace the windows (alteration): fails
                 Yes  No  Abstain  Absent  Suspended
      By shares  45   0   0        15      40
      By units   2    0   0        1       1

                     Needs                             Has       Exact margin           Older count
      Quorum         at least 1/2 of eligible shares   45 of 60  met by 15              met at 85.0%
      Building East  more than 1/2 of eligible shares  45 of 60  met by 15              met at 75.0%
      Building West  more than 1/2 of eligible shares  0 of 0    missed, with no votes  met at 100.0%

      Set aside  Voter  Ballot  Why
      Unit W1    Dev    yes     the unit's vote is suspended
    """)
}
