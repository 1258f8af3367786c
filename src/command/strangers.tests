// Ballots from people who neither own a unit nor have a proxy for it.
import server/scenarios
import ./support { Item, TestMeeting, sample, stopped }

with scenarios

// Sam's proxy for W2 replaced Tess's.
const four_units = TestMeeting {
  roll: [
    "E1,East,20,Ada Okafor",
    "E2,East,25.5,Carla Reyes",
    "W1,West,24.5,Hugo Martin",
    "W2,West,30,Iris Novak",
  ],
  motions: [
    Item { id: "M1", title: "Change the manager" },
    Item { id: "M2", title: "Repaint the lobbies" },
    Item { id: "M3", title: "Replace the gate" },
  ],
  proxies: ["W2,Tess Young,Iris Novak,2026-10-01,", "W2,Sam Ortiz,Iris Novak,2026-11-02,"],
  ballots: [],
}

test "a stranger's ballot is listed, and counts for nothing" {
  files = sample.holding("m/ballots.csv", "motion,unit,voter,choice\n3,E1,Sam Ortiz,yes\n")
  printed = files.count().stdout
  expect printed.contains("Sam Ortiz  yes     not an owner of the unit, and has no proxy for it")
  expect printed.contains("0 of 0    missed, with no votes")
}

test "a misspelled owner isn't outvoted by her stand-in" {
  expect sample.amended("m/ballots.csv", "3,W2,Iris Novak", "3,W2,Iris Novack").count() == stopped(
    "m/ballots.csv: line 25: Iris Novack neither owns unit W2 nor has a proxy for it, "
      + "and a stand-in's ballot would count instead (its owners: Iris Novak)"
  )
}

test "the first stranger in the file stops the count, whatever the choices" {
  // Hugo owns another unit.
  (voter, choice) = (each("Iris Novack", "Hugo Martin"), each("yes", "no", "abstain"))
  meeting = TestMeeting {
    ..four_units,
    ballots: [
      "M3,W2,Lee Chan,yes",
      "",
      "M2,W2,{voter},{choice}",
      "M1,W2,Sam Ortiz,yes",
      "M1,W2,Lee Chan,no",
      "M2,W2,Sam Ortiz,abstain",
    ],
  }

  files = meeting.files().amended("roll.csv", "Iris Novak", "Iris Novak; Ivo Novak")
  expect files.count() == stopped(
    "m/ballots.csv: line 4: {voter} neither owns unit W2 nor has a proxy for it, "
      + "and a stand-in's ballot would count instead (its owners: Iris Novak; Ivo Novak)"
  )
}

test "the first stranger on a stand-in's own row stops the count" {
  meeting = TestMeeting { ..four_units, ballots: ["M1,W2,Max Roy; Sam Ortiz; Lee Chan,yes"] }
  expect meeting.count() == stopped(
    "m/ballots.csv: line 2: Max Roy neither owns unit W2 nor has a proxy for it, "
      + "and a stand-in's ballot would count instead (its owners: Iris Novak)"
  )
}

test "a refused holder, or a stranger where no stand-in counts, is only set aside" {
  meeting = TestMeeting {
    ..four_units,
    ballots: [
      "M1,E1,Ada Okafor,no",
      "M1,E2,Carla Reyes,yes",
      "M1,W1,Hugo Martin,no",
      "M1,W2,Sam Ortiz,yes",
      "M1,W2,Tess Young,no",
      "M2,E2,Carla Reyes,yes",
      "M2,W2,Sam Ortiz,yes",
      "M2,W2,Lee Chan,yes",
      "M2,W2,Iris Novak,no",
      "M3,E2,Carla Reyes,yes",
      "M3,W1,Hugo Martin,yes",
      "M3,W2,Lee Chan,yes",
    ],
  }

  counted = meeting.count()
  expect counted.exit_code == 0
  expect counted.stdout.lines()[3..6] == [
    "M1      Change the manager   passes       passes",
    "M2      Repaint the lobbies  fails        passes       a wrongly counted proxy",
    "M3      Replace the gate     no quorum    no quorum",
  ]
  expect counted.stdout.lines().filter(line => line.starts_with("  Unit")) == [
    "  Unit W2    Tess Young  no      a later proxy replaced this one",
    "  Unit W2    Sam Ortiz  yes     an owner's own ballot overrides the proxy",
    "  Unit W2    Lee Chan   yes     not an owner of the unit, and has no proxy for it",
    "  Unit W2    Lee Chan  yes     not an owner of the unit, and has no proxy for it",
  ]
}
