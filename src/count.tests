import ./bylaws { Allowance, ArrearsRule, ProxyRules, QuorumRule }
import ./votes { Vote }

fn needs(text: Str) -> Threshold { Threshold.read(text) else panic("that's a threshold") }

// `cast` has y, n, a (abstain), s (suspended) or - (absent) for each of four units. East's two have
// 10 and 20 shares, and West's have 30 and 40. The quorum is more than half of the shares.
fn decide(
  cast: Str,
  approvals: List<ApprovalRule>,
  buildings: List<Text> = ["East", "West"],
  abstentions_count_for_quorum: Bool = true,
  arrears: ArrearsRule? = none,
) -> Outcome {
  entries = List.filled_by(4, at => {
    vote: Vote = match cast[at] {
      'y' => :by_owners(:yes)
      'n' => :by_proxy(:no)
      'a' => :by_owners(:abstain)
      's' => :suspended
      else => :absent
    }

    UnitVote {
      unit: "{at}",
      building: if at < 2 { "East" } else { "West" },
      share: Weight(10 * (at + 1)),
      vote,
    }
  })

  rules = Bylaws {
    quorum: [QuorumRule { count: :shares, needs: needs("more than 1/2") }],
    abstentions_count_for_quorum,
    joint_owners: :unanimous,
    proxies: ProxyRules { signed_by: :any_owner, held_by: :anyone },
    kinds: Map(),
    arrears,
  }

  count_motion(rules, Motion { id: "", title: "", kind: "", approvals, buildings }, entries).outcome
}

fn majority(count: Measure, of: Base, in_each_building: Bool = false) -> ApprovalRule {
  ApprovalRule { count, needs: needs("more than 1/2"), of, in_each_building }
}

test "even a unanimous vote needs a quorum" {
  expect decide(each("y--y", "----"), [majority(:shares, :cast)]) == :no_quorum
  expect decide("-y-y", [majority(:shares, :cast)]) == :passed
}

test "the bylaws say what an abstention does" {
  expect decide("y-aa", [majority(:shares, :cast)]) == :passed
  expect decide("y-aa", [majority(:shares, :present)]) == :failed
  expect decide("y-aa", [majority(:shares, :cast)], abstentions_count_for_quorum: false)
    == :no_quorum
  expect decide("aaaa", [majority(:shares, :cast)]) == :failed
}

test "an absent unit weighs only against the whole roll" {
  expect decide("-a-y", [majority(:shares, :present)]) == :passed
  expect decide("-a-y", [majority(:shares, :roll)]) == :failed
}

test "large owners can't carry a motion that also needs most units" {
  both: List<ApprovalRule> = [majority(:shares, :cast), majority(:units, :cast)]
  expect decide("nnyy", both) == :failed
  expect decide("ynyy", both) == :passed
}

test "each affected building has to approve" {
  expect decide("ynyy", [majority(:units, :roll, true)]) == :failed
  expect decide("ynyy", [majority(:units, :roll, true)], ["West"]) == :passed
}

test "a building where nobody votes hasn't approved" {
  expect decide("--yy", [majority(each(Measure.all), each(Base.all), true)]) == :failed
}

test "a motion can't be counted with no building to ask" { expect meeting.Buildings.of([]) is none }

fn reducing(quorum: Bool, approval: Bool) -> ArrearsRule {
  ArrearsRule {
    days_late: 0,
    more_than: Allowance { amount: 0 },
    reduce_quorum: quorum,
    reduce_approval: approval,
  }
}

test "a suspended unit leaves a quorum's total only if the bylaws say so" {
  rule = reducing(quorum: each(false, true), approval: each(false, true))
  expect decide("yy-s", [majority(:shares, :cast)], arrears: rule) == :no_quorum
  expect decide("y-ys", [majority(:shares, :cast)], arrears: rule)
    == if rule.reduce_quorum { :passed } else { :no_quorum }
}

test "a suspended unit leaves an approval's total only if the bylaws say so" {
  rule = reducing(quorum: each(false, true), approval: each(false, true))
  expected: Outcome = if rule.reduce_approval { :passed } else { :failed }
  expect decide("ynys", [majority(each(Measure.all), :roll)], arrears: rule) == expected
  expect decide("yyys", [majority(each(Measure.all), :roll, true)], arrears: rule) == expected
}

test "a suspended unit doesn't abstain" {
  rule = reducing(quorum: false, approval: false)
  expect decide("ynys", [majority(:shares, :present)], arrears: rule) == :passed
}

test "a total of 0 is never enough" {
  rule = reducing(quorum: true, approval: true)
  expect decide("ssss", [majority(:shares, :roll)], arrears: rule) == :no_quorum
  expect decide("yyss", [majority(:shares, :roll, true)], arrears: rule) == :failed
}
