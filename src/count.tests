import ./arrears { ArrearsRule }
import ./fixtures { arrears_rule, majority, motion_needing, needs, plain_bylaws }
import ./votes { Vote }

// `cast` has y, n, a (abstain), s (suspended) or - (absent) for each of four units. East's two have
// 10 and 20 shares, and West's have 30 and 40. The quorum is more than half of the shares.
fn decide(
  cast: Str,
  approvals: List<ApprovalRule>,
  buildings: List<Text> = ["East", "West"],
  abstentions_count_for_quorum: Bool = true,
  arrears: ArrearsRule? = none,
  casting_vote: CastingVote? = none,
) -> Outcome {
  entries = List.filled_by(4, at => {
    vote: Vote = match cast[at] {
      'y' => :by_owners(:yes)
      'n' => :by_proxy(:no)
      'a' => :by_owners(:abstain)
      's' => :suspended
      else => :absent
    }

    UnitVote {
      unit: "{at}",
      building: if at < 2 { "East" } else { "West" },
      share: Weight(10 * (at + 1)),
      vote,
    }
  })

  rules = Bylaws { ..plain_bylaws, abstentions_count_for_quorum, arrears }
  motion = Motion { ..motion_needing(approvals, buildings), casting_vote }
  count_motion(rules, motion, entries).outcome
}

test "even a unanimous vote needs a quorum" {
  expect decide(each("y--y", "----"), [majority(:shares, :cast)]) == :no_quorum
  expect decide("-y-y", [majority(:shares, :cast)]) == :passed
}

test "the bylaws say what an abstention does" {
  expect decide("y-aa", [majority(:shares, :cast)]) == :passed
  expect decide("y-aa", [majority(:shares, :present)]) == :failed
  expect decide("y-aa", [majority(:shares, :cast)], abstentions_count_for_quorum: false)
    == :no_quorum
  expect decide("aaaa", [majority(:shares, :cast)]) == :failed
}

test "an absent unit weighs only against the whole roll" {
  expect decide("-a-y", [majority(:shares, :present)]) == :passed
  expect decide("-a-y", [majority(:shares, :roll)]) == :failed
}

test "large owners can't carry a motion that also needs most units" {
  both: List<ApprovalRule> = [majority(:shares, :cast), majority(:units, :cast)]
  expect decide("nnyy", both) == :failed
  expect decide("ynyy", both) == :passed
}

test "each affected building has to approve" {
  expect decide("ynyy", [majority(:units, :roll, true)]) == :failed
  expect decide("ynyy", [majority(:units, :roll, true)], ["West"]) == :passed
}

test "a building where nobody votes hasn't approved" {
  expect decide("--yy", [majority(each(Measure.all), each(Base.all), true)]) == :failed
}

test "a motion can't be counted with no building to ask" { expect meeting.Buildings.of([]) is none }

test "a suspended unit leaves a quorum's total only if the bylaws say so" {
  rule = arrears_rule(reduce_quorum: each(false, true), reduce_approval: each(false, true))
  expect decide("yy-s", [majority(:shares, :cast)], arrears: rule) == :no_quorum
  expect decide("y-ys", [majority(:shares, :cast)], arrears: rule)
    == if rule.reduce_quorum { :passed } else { :no_quorum }
}

test "a suspended unit leaves an approval's total only if the bylaws say so" {
  rule = arrears_rule(reduce_quorum: each(false, true), reduce_approval: each(false, true))
  expected: Outcome = if rule.reduce_approval { :passed } else { :failed }
  expect decide("ynys", [majority(each(Measure.all), :roll)], arrears: rule) == expected
  expect decide("yyys", [majority(each(Measure.all), :roll, true)], arrears: rule) == expected
}

test "a suspended unit doesn't abstain" {
  rule = arrears_rule(reduce_quorum: false, reduce_approval: false)
  expect decide("ynys", [majority(:shares, :present)], arrears: rule) == :passed
}

test "a total of 0 is never enough" {
  rule = arrears_rule(reduce_quorum: true, reduce_approval: true)
  expect decide("ssss", [majority(:shares, :roll)], arrears: rule) == :no_quorum
  expect decide("yyss", [majority(:shares, :roll, true)], arrears: rule) == :failed
}

test "the casting vote decides a tie, which fails without one" {
  rule = majority(each(Measure.all), each(Base.all))
  expect decide("ynny", [rule], casting_vote: :yes) == :passed
  expect decide("ynny", [rule], casting_vote: :no) == :failed
  expect decide("ynny", [rule]) == :failed
}

test "only a threshold of more than one half can be tied, however it's written" {
  (threshold, casting_vote, expected) = each(
    ("more than 2/4", CastingVote.yes, Outcome.passed),
    ("more than 50.0%", CastingVote.yes, Outcome.passed),
    ("more than 50.01%", CastingVote.yes, Outcome.failed),
    ("more than 9223372036854775806/9223372036854775807", CastingVote.yes, Outcome.failed),
    ("more than 49.99%", CastingVote.no, Outcome.passed),
    ("at least 1/2", CastingVote.no, Outcome.passed),
  )
  rule = ApprovalRule { count: :units, needs: needs(threshold), of: :cast }
  expect decide("ynny", [rule], casting_vote: casting_vote) == expected
}

test "it's no tie unless yes and no each have half of a total above 0" {
  expect decide("ynay", [majority(:units, :present)], casting_vote: :yes) == :failed
  expect decide("aany", [majority(:units, :present)], casting_vote: :yes) == :failed
  expect decide(each("--yy", "--yn"), [majority(:units, :roll)], casting_vote: :yes) == :failed
  expect decide("aaaa", [majority(:units, :cast)], casting_vote: :yes) == :failed
  expect decide("yyn-", [majority(:units, :cast)], casting_vote: :no) == :passed
}

test "a tie is measured against the total that suspended units have left" {
  rule = arrears_rule(reduce_quorum: false, reduce_approval: each(false, true))
  expect decide("ssyn", [majority(:units, :roll)], arrears: rule, casting_vote: :yes)
    == if rule.reduce_approval { :passed } else { :failed }
}

test "one casting vote settles a tie in both shares and units" {
  both: List<ApprovalRule> = [majority(:shares, :cast), majority(:units, :cast)]
  expect decide("ynny", both, casting_vote: :yes) == :passed
}

test "the casting vote doesn't make up for a quorum or another approval" {
  tied = majority(:units, :cast)
  expect decide(each("yn--", "y--n"), [tied], casting_vote: :yes) == :no_quorum
  expect decide("yynn", [tied, majority(:shares, :cast)], casting_vote: :yes) == :failed
}

test "the casting vote doesn't break a building's tie" {
  local = majority(:units, :cast, true)
  expect decide("ynny", [local], casting_vote: :yes) == :failed
  expect decide("ynny", [majority(:units, :cast), local], casting_vote: :yes) == :failed
}
