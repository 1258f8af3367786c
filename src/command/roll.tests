// Slips on the roll, and the ids by which the other files refer to it.
import server/scenarios
import ../bylaws { BuildingNames, Bylaws, TotalShares }
import ../fixtures { arrears_rule, majority, plain_bylaws }
import ../ids { Id }
import ./support { Item, TestMeeting, reported, sample, sample_bylaws, sample_result, stopped }

with scenarios

test "a roll that spells a unit or a building in two ways is refused" {
  (row, message) = each(
    ("W3,west,", "building west is spelled differently on line 7, as West"),
    ("w2,West,12.30,Iris Novak\nW3,West,", "unit w2 is listed twice"),
  )
  expect sample.amended("roll.csv", "W3,West,", row).count()
    == stopped("roll.csv: line 9: {message}")
}

test "a roll with two units that differ only by a space is refused" {
  meeting = TestMeeting {
    roll: ["E5,Main,40,Ann", "E6,Main,20,Bo", "E 5,Main,40,Ann"],
    ballots: ["1,E5,Ann,yes", "1,E6,Bo,no"],
  }

  expect meeting.count() == stopped("roll.csv: line 4: unit E 5 is listed twice")
}

test "a slip on the roll doesn't change the ownership" {
  (from, to, message) = each(
    ("W1,West", "W1,Wset", "line 7: building Wset isn't listed in bylaws.json"),
    ("W1,", "E 5,East,10.05,Grace Liu\nW1,", "line 7: unit E 5 is listed twice"),
    (
      "W1,",
      "E-5,East,10.05,Grace Liu\nW1,",
      "the shares add up to 110.05, but bylaws.json gives a total of 100",
    ),
  )
  expect sample.amended("roll.csv", from, to).count() == stopped("roll.csv: {message}")
}

// The bylaws' list of buildings, from their names with commas between them.
fn listed(names: Str) -> BuildingNames { names.split(',').map(name => Id(name)) }

test "the roll has to match the bylaws exactly, and its buildings come first" {
  (buildings, message) = each(
    ("East,North", "line 7: building West isn't listed in bylaws.json"),
    ("west,east", "line 2: building East isn't listed in bylaws.json"),
    ("East,North,West", "building North has no unit, but bylaws.json lists it"),
    ("East,West", "the shares add up to 99.999, but bylaws.json gives a total of 100"),
  )
  files = sample.under(Bylaws { ..sample_bylaws(), buildings: listed(buildings) })
  expect files.amended("roll.csv", "9.45", "9.449").count() == stopped("roll.csv: {message}")
}

test "buildings and a total that agree, or aren't given, don't change the report" {
  buildings: BuildingNames? = each(none, listed("West,East"))
  total_shares: TotalShares? = each(none, TotalShares { amount: 100 })
  expect sample.under(Bylaws { ..sample_bylaws(), buildings, total_shares }).count()
    == sample_result
}

test "a total agrees however many places it's written to" {
  files = sample.amended("bylaws.json", `"total_shares": "100"`, `"total_shares": "100.00"`)
  expect files.count() == sample_result
}

test "a unit or a building that ends in a wide or no-break space matches itself" {
  (id, paths) = each(
    ("E5", ["roll.csv", "m/ballots.csv"][..]),
    ("West", ["roll.csv", "bylaws.json", "m/agenda.json"][..]),
  )
  space = each(" ", "\u{a0}", "\u{3000}")
  var files = sample
  for path in paths {
    after = if path.ends_with(".csv") { "," } else { "\"" }
    files = files.amended(path, "{id}{after}", "{id}{space}{after}")
  }

  expect files.count() == sample_result
}

test "spaces around an id are ignored in every file, and aren't printed" {
  meeting = TestMeeting {
    bylaws: Bylaws {
      ..plain_bylaws,
      kinds: Map.of_pairs([
        (
          "alteration",
          [majority(:shares, :cast), majority(:shares, :roll, in_each_building: true)],
        ),
      ]),
      arrears: arrears_rule(
        reduce_quorum: false,
        reduce_approval: true,
        days_late: 60,
        more_than: 500,
      ),
      buildings: listed("East,West"),
    },
    roll: [
      "E5\u{a0},East,40,Ann",
      "W1\u{3000},West\u{a0},30,Bo",
      "W2,West\u{a0},20,Cy",
      "W3\u{a0},West\u{a0},10,Di",
    ],
    motions: [
      Item {
        id: "1 ",
        title: "Enclose the balconies",
        kind: "alteration",
        buildings: ["West\u{a0}"],
      },
    ],
    proxies: ["W1\u{3000},Sam,Bo,2026-11-01,"],
    ballots: [
      "1\u{a0},E5\u{a0},Ann,yes",
      "1,W1\u{3000},Sam,yes",
      "1,\u{a0}W2,Cy,no",
      "1,W3\u{a0},Di,no",
    ],
    ledger: ["W3\u{a0},600,2026-06-01,"],
  }

  files = meeting.files().amended("bylaws.json", `["East","West"]`, `["East ", "West\u00a0"]`)
  expect files.count() == reported("""
    Meeting of 2026-11-18: 4 units, with shares that total 100

    Motion  Title                  Exact count  Older count  Turns on
    1       Enclose the balconies  passes       fails        suspended units

    Suspended  Share  Overdue
    Unit W3    10     600.00

    Motion 1, Enclose the balconies (alteration): passes
                 Yes  No  Abstain  Absent  Suspended
      By shares  70   20  0        0       10
      By units   2    1   0        0       1

                     Needs                             Has        Exact margin  Older count
      Quorum         more than 1/2 of all shares       90 of 100  met by 40     met at 100.0%
      Approval       more than 1/2 of shares voting    70 of 90   met by 25     met at 70.0%
      Building West  more than 1/2 of eligible shares  30 of 50   met by 5      missed at 50.0%

      Set aside  Voter  Ballot  Why
      Unit W3    Di     no      the unit's vote is suspended
    """)
}
