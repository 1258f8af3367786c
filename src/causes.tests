import time { Date }
import ./arrears { Charge }
import ./audit
import ./bylaws { Base, Bylaws }
import ./fixtures { arrears_rule, majority, meeting_on, motion_needing, plain_bylaws }
import ./meeting { CastingVote, Motion }
import ./proxies { Proxy }
import ./records { Records }
import ./report
import ./roll { Roll, Share, Unit }
import ./votes { Ballot, Choice }

// Gives the exact outcome, the older one and the causes, for a motion that needs most shares. Units
// are numbered from 1. Ann and Al own them all, and Pat has a good proxy for each.
fn compare(
  shares: [Share],
  cast: Str,
  of: Base = :cast,
  abstentions_count_for_quorum: Bool = true,
  suspended: List<Text> = [],
  casting_vote: CastingVote? = none,
) -> Text {
  date = Date.of(2027, 3, 31) else panic("that's a date")
  var units = Roll()
  for at, share in shares {
    units["{at + 1}"] = Unit { building: "East", share, owners: ["Ann", "Al"], line: 0 }
  }

  ballots = cast.split(',').map(ballot => {
    [unit, voter, choice] = ballot.words().list() else panic("a ballot has three words")
    Ballot { unit, voter, choice: Choice.from_name(choice) else panic("that's a choice"), line: 0 }
  })

  motion = Motion { ..motion_needing([majority(:shares, of)], ["East"]), ballots, casting_vote }
  found = audit.examine(Records {
    roll: units,
    bylaws: Bylaws {
      ..plain_bylaws,
      abstentions_count_for_quorum,
      arrears: arrears_rule(reduce_quorum: true, reduce_approval: true),
    },
    meeting: meeting_on(date, motion),
    proxies: units.map((unit, _) => Proxy {
      unit,
      holder: "Pat",
      signers: ["Ann"],
      signed: date,
      revoked: none,
    }),
    ledger: suspended.map(unit => Charge { unit, amount: 1, due: date, paid: none }),
  })

  finding = found.findings[0]
  "{finding.exact.outcome.words}/{finding.older.outcome.words}: {report.causes_text(finding)}"
}

test "rounding can defeat a motion, or a quorum" {
  expect compare([50.04, 49.96], "1 Ann yes, 2 Ann no") == "passes/fails: rounding"
  expect compare([50.04, 49.96], "1 Ann yes") == "passes/no quorum: rounding"
}

test "abstentions can make a false quorum" {
  expect compare([40, 60], "1 Ann yes, 2 Ann abstain", abstentions_count_for_quorum: false)
    == "no quorum/passes: abstentions"
}

test "a unit that's counted twice can make a false quorum" {
  expect compare([30, 70], "1 Ann yes, 1 Pat yes") == "no quorum/passes: a wrongly counted proxy"
}

test "one joint owner can outvote the other" {
  expect compare([60, 40], "1 Al yes, 1 Ann no, 2 Ann no")
    == "fails/passes: joint owners who disagree"
}

test "a mistake that changes nothing isn't blamed" {
  expect compare([70, 30], "1 Ann yes, 2 Ann no, 2 Pat no") == "passes/passes: "
}

test "it can take two mistakes together" {
  expect compare([50.02, 39.98, 10], "1 Ann yes, 2 Ann no, 3 Ann abstain, 3 Pat no")
    == "passes/fails: rounding together with a wrongly counted proxy"
}

test "either of two mistakes can be enough" {
  expect compare([40, 30, 30], "1 Ann yes, 1 Pat yes, 2 Ann no, 3 Ann abstain", :present)
    == "fails/passes: abstentions, or a wrongly counted proxy"
}

test "two mistakes can cancel out" {
  expect compare([50.04, 49.96], "1 Ann yes, 1 Pat yes, 2 Ann no")
    == "passes/passes: rounding (offset by another mistake)"
}

test "the largest roll can be counted twice over" {
  expect compare([4_000_000_000], "1 Ann yes, 1 Pat no") == "passes/fails: a wrongly counted proxy"
}

test "only its own mistake gives a suspended unit a vote, whoever cast it" {
  expect compare([60, 40], "1 {each("Ann", "Pat")} yes, 2 Ann no", suspended: ["1"])
    == "fails/passes: suspended units"
  expect compare([60, 40], "1 Al yes, 1 Ann no, 2 Ann no", suspended: ["1"])
    == "fails/passes: joint owners who disagree together with suspended units"
}

test "only its own mistake puts a suspended unit back in a total" {
  expect compare([60, 40], "2 Ann yes", suspended: ["1"]) == "passes/no quorum: suspended units"
}

test "suspended units are named after the other mistakes" {
  expect compare([20, 30, 40], "1 Ann yes, 2 Ann yes, 2 Pat yes, 3 Ann no", suspended: ["1"])
    == "fails/passes: a wrongly counted proxy, or suspended units"
}

test "the older count misses the casting vote, which matters only if it's yes" {
  expect compare([50, 50], "1 Ann yes, 2 Ann no", casting_vote: :yes)
    == "passes/fails: the casting vote"
  expect compare([50, 50], "1 Ann yes, 2 Ann no", casting_vote: :no) == "fails/fails: "
}

test "rounding makes no tie for the casting vote to decide" {
  expect compare([49.99, 50.01], "1 Ann yes, 2 Ann no", casting_vote: :yes) == "fails/fails: "
  expect compare([50.01, 49.99], "1 Ann yes, 2 Ann no", casting_vote: :yes)
    == "passes/fails: rounding"
}

test "the casting vote decides a tie that another mistake makes" {
  expect compare([50, 30, 20], "1 Ann yes, 2 Ann no, 3 Ann abstain, 3 Pat no", casting_vote: :yes)
    == "passes/fails: a wrongly counted proxy together with the casting vote"
  expect compare([40, 40, 20], "1 Ann yes, 2 Ann no, 3 Ann abstain", :present, casting_vote: :yes)
    == "fails/fails: abstentions (offset by another mistake)"
}

test "the casting vote is named after the other mistakes" {
  expect compare(
    [40, 40, 20],
    "1 Ann yes, 2 Ann no, 3 Ann no",
    suspended: ["3"],
    casting_vote: :yes,
  ) == "passes/fails: suspended units, or the casting vote"
}
