// Generated meetings. There are few people, units and days, so that they often collide.
import time { Date }
import ./arrears { Charge }
import ./bylaws {
  ApprovalRule, Base, Bylaws, Holders, JointRule, Measure, ProxyRules, QuorumRule, Signers,
}
import ./fixtures { arrears_rule, meeting_on, motion_needing, plain_bylaws }
import ./meeting { CastingVote }
import ./roll { Share, Unit }
import ./threshold { Comparison, Threshold }
import ./votes { Choice }

type Person = ann | bo | cy
type Few = Int where 0 <= it <= 3

// Some of these differ by less than the older count can see.
const shares: [Share; 4] = [10, 10.001, 20, 0.001]

data DrawnProxy { holder: Person, signer: Person, day: Few }

data DrawnUnit {
  is_east: Bool,
  share: Few,
  owners: [Person; 2],
  proxy: DrawnProxy?,
  ballots: Map<Person, Choice>,
  owes: Few,
}

data DrawnRule {
  count: Measure,
  comparison: Comparison,
  sixths: Few,
  of: Base,
  in_each_building: Bool,
}

data DrawnBylaws {
  quorum: DrawnRule,
  approvals: [DrawnRule; 2],
  abstentions_count_for_quorum: Bool,
  joint_owners: JointRule,
  signed_by: Signers,
  held_by: Holders,
  reduce_quorum: Bool,
  reduce_approval: Bool,
  casting_vote: CastingVote?,
}

fn DrawnRule.needs(self) -> Threshold {
  Threshold { comparison: @comparison, numerator: @sixths + 1, denominator: 6 }
}

fn march(day: Few) -> Date { Date.of(2027, 3, day + 1) else panic("that's a date") }

fn records_of(units: [DrawnUnit], drawn: DrawnBylaws) -> Records {
  var on_roll = Roll(), proxies = List<Proxy>(), ballots = List<Ballot>(), ledger = List<Charge>()
  for at, entry in units {
    unit = "{at}"
    building = if entry.is_east { "East" } else { "West" }
    on_roll[unit] = Unit {
      building,
      share: shares[entry.share],
      owners: entry.owners.map(owner => "{owner}"),
      line: 0,
    }

    for voter, choice in entry.ballots {
      ballots.push(Ballot { unit, voter: "{voter}", choice, line: 0 })
    }

    if entry.owes > 0 {
      ledger.push(Charge { unit, amount: Money(entry.owes), due: march(0), paid: none })
    }

    if entry.proxy is some(DrawnProxy { holder, signer, day }) {
      proxies.push(Proxy {
        unit,
        holder: "{holder}",
        signers: ["{signer}"],
        signed: march(day),
        revoked: none,
      })
    }
  }

  approvals = drawn.approvals.map(rule => ApprovalRule {
    count: rule.count,
    needs: rule.needs(),
    of: rule.of,
    in_each_building: rule.in_each_building,
  })

  motion = Motion {
    ..motion_needing(approvals, roll.buildings(on_roll)),
    ballots,
    casting_vote: drawn.casting_vote,
  }

  Records {
    roll: on_roll,
    bylaws: Bylaws {
      ..plain_bylaws,
      quorum: [QuorumRule { count: drawn.quorum.count, needs: drawn.quorum.needs() }],
      abstentions_count_for_quorum: drawn.abstentions_count_for_quorum,
      joint_owners: drawn.joint_owners,
      proxies: ProxyRules { signed_by: drawn.signed_by, held_by: drawn.held_by, valid_days: 1 },
      arrears: arrears_rule(drawn.reduce_quorum, drawn.reduce_approval, more_than: 2),
      casting_vote: true,
    },
    meeting: meeting_on(march(2), motion),
    proxies,
    ledger,
  }
}

test "the six mistakes are all that separates the two counts" (
  units: [DrawnUnit; 4],
  drawn: DrawnBylaws,
) {
  records = records_of(units, drawn)
  finding = examine(records).findings[0]
  counts = Counts {
    votes: finding.votes,
    votes_before_suspension: examine(Records { ..records, ledger: [] }).findings[0].votes,
    exact: finding.exact,
    older: finding.older,
  }

  expect counts.recount([]) == finding.exact.outcome
  expect counts.recount(Cause.all) == finding.older.outcome

  // It holds for each threshold too, where one that's missed can't hide another.
  for at, check in finding.exact.checks {
    alone = Count { ..finding.exact, checks: [check] }
    outcome = Counts { ..counts, exact: alone }.recount(Cause.all)
    expect (outcome is :passed) == finding.older.readings[at].is_met
  }
}

test "the order of the ballots doesn't matter" (units: [DrawnUnit; 4], drawn: DrawnBylaws) {
  var records = records_of(units, drawn)
  before = examine(records).findings[0].exact
  records.meeting.motions["1"].ballots.reverse()
  expect examine(records).findings[0].exact == before
}

test "the older count knows nothing of arrears" (units: [DrawnUnit; 4], drawn: DrawnBylaws) {
  var records = records_of(units, drawn)
  before = examine(records).findings[0].older
  records.bylaws.arrears = none
  records.ledger.clear()
  expect examine(records).findings[0].older == before
}
