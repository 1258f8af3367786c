// The way in to the older Python module, legacy/condo_count.py. legacy.py answers this port.
import ./count { Count, Outcome, Requirement }
import ./csv_rows { BadLine }
import ./proxies { Proxy }
import ./roll { Roll }
import ./threshold { Threshold, Weight }
import ./votes { Ballot, Choice }

// A unit as Python read it. Its share is still text, so no digit has been lost.
pub data RollRow { line: Int, id: Text, building: Text, share: Text, owners: List<Text> }

// All that the older module can be told about a requirement. It has no setting for abstentions.
pub data OldRule {
  is_quorum: Bool,
  by_units: Bool,
  of_roll: Bool,
  threshold: Threshold,
  building: Text?,
}

fn OldRule.of(requirement: Requirement) -> OldRule {
  OldRule {
    is_quorum: requirement.purpose is :quorum(_),
    by_units: requirement.measure is :units,
    of_roll: requirement.purpose is :approval(:roll),
    threshold: requirement.threshold,
    building: requirement.building,
  }
}

pub type Percent = Decimal(1)
pub data Reading { reached: Percent, is_met: Bool }

pub data OldCount {
  outcome: Outcome,
  readings: List<Reading>,       // One for each rule.
  in_person: Map<Text, Choice>,  // The ballots that it counted, by unit.
  by_proxy: Map<Text, Choice>,
}

pub port Legacy {
  read_roll(text: Str) readonly -> List<RollRow> fails BadLine

  // `on_file` has the unit and the holder of each proxy.
  count_motion(roll: Roll, on_file: [(Text, Text)], ballots: [Ballot], rules: [OldRule]) readonly
    -> OldCount

  reaches_when_rounded(part: Weight, whole: Weight, threshold: Threshold) readonly -> Bool
}

// Has the older module count a motion against the same thresholds as its exact count.
pub fn older_count(roll: Roll, proxies: [Proxy], ballots: [Ballot], exact: Count) -> OldCount {
  on_file = proxies.map(proxy => (proxy.unit, proxy.holder))
  rules = exact.checks.map(check => OldRule.of(check.requirement))
  Legacy.count_motion(roll, on_file, ballots, rules)
}
