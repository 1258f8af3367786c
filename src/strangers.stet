// Stops the count if a stranger's ballot contests a stand-in's. The stranger may be an owner whose
// name was mistyped, and whose ballot should override the proxy. That's for the tellers to settle.
import ./audit { Finding }
import ./csv_rows { BadLine }
import ./objections { SetAside, is_from_a_stranger, lists_the_strangers }
import ./records { Records }
import ./votes { Ballot }

pub fn check_strangers(records: Records, findings: [Finding]) {
  proved require every finding in findings {
    lists_the_strangers(finding.set_aside, finding.motion.ballots, finding.votes, records)
  }

  claim succeeds == every finding in findings {
    every ballot in finding.motion.ballots { not contests_a_proxy(ballot, finding, records) }
  }

  contesting = findings.flat_map(contesting_ballots)
  Ballot { unit, voter, line, .. } = contesting.min_by(ballot => ballot.line) else return
  owners = records.roll[unit].owners.join("; ")
  fail BadLine {
    line,
    reason: "{voter} neither owns unit {unit} nor has a proxy for it, "
      + "and a stand-in's ballot would count instead (its owners: {owners})",
  }
}

fn contesting_ballots(finding: Finding) -> List<Ballot> {
  claim every ballot: Ballot {
    result.has(ballot)
      == (finding.set_aside.has(SetAside { ballot, objection: :stranger })
        and votes_by_proxy(ballot.unit, finding))
  }

  by_proxy =
    Set.of(finding.votes.filter(entry => entry.vote is :by_proxy(_)).map(entry => entry.unit))
  finding.set_aside
    .filter(listed => listed.objection is :stranger and by_proxy.has(listed.ballot.unit))
    .map(listed => listed.ballot)
}

// The ballot is a stranger's, and its unit's vote is a stand-in's.
pub spec fn contests_a_proxy(ballot: Ballot, finding: Finding, records: Records) -> Bool {
  votes_by_proxy(ballot.unit, finding) and is_from_a_stranger(ballot, records)
}

spec fn votes_by_proxy(unit: Text, finding: Finding) -> Bool {
  any entry in finding.votes { entry.unit == unit and entry.vote is :by_proxy(_) }
}
