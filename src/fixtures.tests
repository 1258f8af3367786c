// The bylaws and the motion that tests start from. A test names each rule in which it differs.
import time { Date }
import ./arrears { Allowance, Amount, ArrearsRule }
import ./bylaws { ApprovalRule, ApprovalRules, Base, Bylaws, Measure, ProxyRules, QuorumRule }
import ./meeting { Buildings, Meeting, Motion }
import ./threshold { Threshold }

pub const plain_bylaws = Bylaws {
  quorum: [QuorumRule { count: :shares, needs: needs("more than 1/2") }],
  abstentions_count_for_quorum: true,
  joint_owners: :unanimous,
  proxies: ProxyRules { signed_by: :any_owner, held_by: :anyone },
  kinds: Map.of_pairs([("ordinary", [majority(:shares, :cast)])]),
}

pub fn needs(text: Str) -> Threshold { Threshold.read(text) else panic("that's a threshold") }

pub fn majority(count: Measure, of: Base, in_each_building: Bool = false) -> ApprovalRule {
  ApprovalRule { count, needs: needs("more than 1/2"), of, in_each_building }
}

// Unless it's told otherwise, any charge that's due and unpaid suspends its unit.
pub fn arrears_rule(
  reduce_quorum: Bool,
  reduce_approval: Bool,
  days_late: Size = 0,
  more_than: Amount = 0,
) -> ArrearsRule {
  ArrearsRule {
    days_late,
    more_than: Allowance { amount: more_than },
    reduce_quorum,
    reduce_approval,
  }
}

pub fn motion_needing(approvals: ApprovalRules, buildings: Buildings) -> Motion {
  Motion { id: "1", title: "Paint the hall", kind: "ordinary", approvals, buildings }
}

pub fn meeting_on(date: Date, motion: Motion) -> Meeting {
  Meeting { date, motions: Map.of_pairs([(motion.id, motion)]) }
}
