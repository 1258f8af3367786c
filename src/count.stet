// The exact count of a motion.
import ./arrears { Electorate, approval_electorate, quorum_electorate }
import ./bylaws { ApprovalRule, Base, Bylaws, Measure, QuorumRule }
import ./meeting { CastingVote, Motion }
import ./tally { Poll, Tally, power_for, power_of, total_power }
import ./threshold { Margin, Threshold, Weight }
import ./votes { UnitVote }

pub table Outcome | words: Str {
  passed          | "passes"
  failed          | "fails"
  no_quorum       | "no quorum"
}

pub type Purpose = quorum(counts_abstentions: Bool) | approval(Base)

// One threshold that a motion has to meet, in one building or else in the whole association.
pub data Requirement {
  purpose: Purpose,
  measure: Measure,
  threshold: Threshold,
  building: Text?,
  electorate: Electorate,
}

// A quorum has no ties for the chair to break, and nor has a building's approval.
pub fn Requirement.can_be_tied(self) -> Bool {
  @purpose is :approval(_) and @building is none and @threshold.is_simple_majority()
}

// Every check has its motion's casting vote, which counts only if the check is tied.
pub data Check { requirement: Requirement, tally: Tally, casting_vote: CastingVote? }

pub fn Check.part(self) -> Weight {
  match @requirement.purpose {
    :quorum(true) => @tally.yes + @tally.no + @tally.abstain
    :quorum(false) => @tally.yes + @tally.no
    :approval(_) => @tally.yes
  }
}

pub fn Check.whole(self) -> Weight {
  match @requirement.purpose {
    :approval(:cast) => @tally.yes + @tally.no
    :approval(:present) => @tally.yes + @tally.no + @tally.abstain
    :approval(:roll) | :quorum(_) => match @requirement.electorate {
      :all_units => @tally.total
      :eligible_units => @tally.total - @tally.suspended
    }
  }
}

fn Check.is_tied(self) -> Bool {
  @requirement.can_be_tied()
    and @tally.yes == @tally.no
    and @tally.yes + @tally.no == @whole()
    and @whole() > 0
}

// The casting vote, if it decides this check.
pub fn Check.deciding_vote(self) -> CastingVote? {
  vote = try @casting_vote
  if @is_tied() { vote } else { none }
}

pub fn Check.is_met(self) -> Bool {
  if @deciding_vote() is some(vote) { return vote is :yes }
  @requirement.threshold.is_met(@part(), @whole())
}

pub fn Check.margin(self) -> Margin { @requirement.threshold.margin(@part(), @whole()) }

pub data Count { checks: List<Check>, outcome: Outcome }

pub fn count_motion(bylaws: Bylaws, motion: Motion, votes: [UnitVote]) -> Count {
  claim (result.outcome is :no_quorum) == not has_quorum(bylaws, votes)
  claim (result.outcome is :passed)
    == (has_quorum(bylaws, votes) and is_approved(bylaws, motion, votes))

  // There's a check for each threshold that the motion has to meet, and for no other.
  claim result.checks.map(check => check.requirement) == requirements(bylaws, motion)

  // Each check has these votes' figures, and the outcome agrees with the checks that are shown.
  claim every check in result.checks { is_tally_of(check, votes) }
  claim (result.outcome is :passed) == every check in result.checks { check.is_met() }

  // Each check has the motion's casting vote, in case it's tied.
  claim every check in result.checks { check.casting_vote == motion.casting_vote }

  // The chair's no defeats a tied motion, and so does casting none.
  claim if is_motion_tied(bylaws, motion, votes) and result.outcome is :passed {
    motion.casting_vote == :yes
  }

  poll = Poll(votes)
  checks = list_requirements(bylaws, motion)
    .map(requirement => check_of(requirement, poll, motion.casting_vote))
  proof the_requirements_are_the_rules(bylaws, motion, votes)
  Count { outcome: outcome_after(checks.filter(check => not check.is_met())), checks }
}

fn check_of(take requirement: Requirement, poll: Poll, casting_vote: CastingVote?) -> Check {
  claim result.is_met() == is_requirement_met(requirement, poll.votes, casting_vote)

  Check { tally: poll.tally(requirement.measure, requirement.building), requirement, casting_vote }
}

fn list_requirements(bylaws: Bylaws, motion: Motion) -> List<Requirement> {
  claim result == requirements(bylaws, motion)

  bylaws.quorum.map(rule => for_quorum(rule, bylaws))
    + motion.approvals.flat_map(rule => for_approval(rule, bylaws, motion.buildings))
}

fn for_quorum(rule: QuorumRule, bylaws: Bylaws) -> Requirement {
  Requirement {
    purpose: :quorum(bylaws.abstentions_count_for_quorum),
    measure: rule.count,
    threshold: rule.needs,
    building: none,
    electorate: quorum_electorate(bylaws.arrears),
  }
}

fn for_approval(rule: ApprovalRule, bylaws: Bylaws, buildings: [Text]) -> List<Requirement> {
  claim result == rule_requirements(rule, approval_electorate(bylaws.arrears), buildings)

  overall = Requirement {
    purpose: :approval(rule.of),
    measure: rule.count,
    threshold: rule.needs,
    building: none,
    electorate: approval_electorate(bylaws.arrears),
  }

  if not rule.in_each_building { return [overall] }
  buildings.map(building => Requirement { ..overall, building })
}

pub fn outcome_after(missed: [Check]) -> Outcome {
  if missed.any(check => check.requirement.purpose is :quorum(_)) { return :no_quorum }
  if missed.is_empty() { :passed } else { :failed }
}

// All that the report shows of a check is exact: what it has, whether that's enough, and the
// margin.
pub proof fn a_check_is_exact(check: Check, votes: [UnitVote]) {
  require is_tally_of(check, votes)

  spec needs = check.requirement.threshold
  spec (part, whole) = (
    part_for_requirement(check.requirement, votes),
    whole_for_requirement(check.requirement, votes),
  )
  claim check.part().units == part and check.whole().units == whole
  claim check.deciding_vote()
    == if is_requirement_tied(check.requirement, votes) { check.casting_vote } else { none }
  claim check.is_met() == (reaches(needs, part, whole) or check.deciding_vote() == :yes)
  claim check.margin().excess == part * needs.denominator - whole * needs.numerator
  claim check.margin().denominator == needs.denominator
}

// A motion that needs the buildings' approval can't pass for want of a building to ask, or over the
// heads of a building where no unit voted for it.
pub proof fn no_building_is_passed_over(bylaws: Bylaws, motion: Motion, votes: [UnitVote]) {
  require any rule in motion.approvals { rule.in_each_building }

  claim if count_motion(bylaws, motion, votes).outcome is :passed {
    not motion.buildings.is_empty() and every building in motion.buildings {
      any entry in votes { entry.building == building and entry.vote.choice() == :yes }
    }
  }
}

pub proof fn the_casting_vote_decides_only_a_tie(
  bylaws: Bylaws,
  motion: Motion,
  votes: [UnitVote],
) {
  require not is_motion_tied(bylaws, motion, votes)

  claim count_motion(bylaws, motion, votes).outcome
    == count_motion(bylaws, Motion { ..motion, casting_vote: none }, votes).outcome
}

pub proof fn the_casting_vote_adds_nothing(bylaws: Bylaws, motion: Motion, votes: [UnitVote]) {
  spec checks = count_motion(bylaws, motion, votes).checks
  spec without = count_motion(bylaws, Motion { ..motion, casting_vote: none }, votes).checks
  claim checks.size == without.size
  claim every at, check in checks {
    check.tally == without[at].tally
      and check.part() == without[at].part()
      and check.whole() == without[at].whole()
  }
}

// The chair can't defeat what the owners passed, or pass what more of them opposed than supported.
pub proof fn the_chair_never_overrules_the_owners(
  bylaws: Bylaws,
  motion: Motion,
  votes: [UnitVote],
) {
  spec passes = count_motion(bylaws, motion, votes).outcome is :passed
  claim if count_motion(bylaws, Motion { ..motion, casting_vote: none }, votes).outcome is :passed {
    passes
  }

  claim every rule in motion.approvals {
    if passes and not rule.in_each_building and 2 * rule.needs.numerator >= rule.needs.denominator {
      power_for(:yes, votes, rule.count, none) >= power_for(:no, votes, rule.count, none)
    }
  }
}

proof fn the_requirements_are_the_rules(bylaws: Bylaws, motion: Motion, votes: [UnitVote]) {
  claim has_quorum(bylaws, votes) == every requirement in requirements(bylaws, motion) {
    if requirement.purpose is :quorum(_) {
      is_requirement_met(requirement, votes, motion.casting_vote)
    }
  }

  claim is_approved(bylaws, motion, votes) == every requirement in requirements(bylaws, motion) {
    if requirement.purpose is :approval(_) {
      is_requirement_met(requirement, votes, motion.casting_vote)
    }
  }

  spec electorate = approval_electorate(bylaws.arrears)
  prove every rule in motion.approvals {
    is_rule_met(rule, electorate, motion.buildings, votes, motion.casting_vote)
      == every requirement in rule_requirements(rule, electorate, motion.buildings) {
        is_requirement_met(requirement, votes, motion.casting_vote)
      }
  }
}

// The rest says what the bylaws mean, for the claims. It uses none of the code above.
// These go by the bylaws' own rules, and say which motions pass.

pub spec fn has_quorum(bylaws: Bylaws, votes: [UnitVote]) -> Bool {
  every rule in bylaws.quorum {
    cast = power_for(:yes, votes, rule.count, none) + power_for(:no, votes, rule.count, none)
    abstaining = power_for(:abstain, votes, rule.count, none)
    attending = if bylaws.abstentions_count_for_quorum { cast + abstaining } else { cast }
    reaches(
      rule.needs,
      attending,
      roll_power(quorum_electorate(bylaws.arrears), votes, rule.count, none),
    )
  }
}

pub spec fn is_approved(bylaws: Bylaws, motion: Motion, votes: [UnitVote]) -> Bool {
  every rule in motion.approvals {
    is_rule_met(
      rule,
      approval_electorate(bylaws.arrears),
      motion.buildings,
      votes,
      motion.casting_vote,
    )
  }
}

spec fn is_rule_met(
  rule: ApprovalRule,
  electorate: Electorate,
  buildings: [Text],
  votes: [UnitVote],
  casting_vote: CastingVote?,
) -> Bool {
  if rule.in_each_building {
    return every building in buildings { is_rule_reached(rule, electorate, votes, building) }
  }

  if is_rule_tied(rule, electorate, votes) { return casting_vote == :yes }
  is_rule_reached(rule, electorate, votes, none)
}

spec fn is_rule_reached(
  rule: ApprovalRule,
  electorate: Electorate,
  votes: [UnitVote],
  building: Text?,
) -> Bool {
  yes = power_for(:yes, votes, rule.count, building)
  reaches(rule.needs, yes, whole_for_rule(rule, electorate, votes, building))
}

spec fn is_motion_tied(bylaws: Bylaws, motion: Motion, votes: [UnitVote]) -> Bool {
  any rule in motion.approvals {
    not rule.in_each_building and is_rule_tied(rule, approval_electorate(bylaws.arrears), votes)
  }
}

spec fn is_rule_tied(rule: ApprovalRule, electorate: Electorate, votes: [UnitVote]) -> Bool {
  is_tied_at_half_of(whole_for_rule(rule, electorate, votes, none), rule.needs, votes, rule.count)
}

spec fn whole_for_rule(
  rule: ApprovalRule,
  electorate: Electorate,
  votes: [UnitVote],
  building: Text?,
) -> Int {
  cast = power_for(:yes, votes, rule.count, building) + power_for(:no, votes, rule.count, building)
  match rule.of {
    :cast => cast
    :present => cast + power_for(:abstain, votes, rule.count, building)
    :roll => roll_power(electorate, votes, rule.count, building)
  }
}

// These say it again for one Requirement at a time, as the report shows them.

// The thresholds that a motion has to meet, in the order of the bylaws.
spec fn requirements(bylaws: Bylaws, motion: Motion) -> [Requirement] {
  quorum_requirements(bylaws) + approval_requirements(bylaws, motion)
}

spec fn quorum_requirements(bylaws: Bylaws) -> [Requirement] {
  purpose = Purpose.quorum(bylaws.abstentions_count_for_quorum)
  bylaws.quorum.map(rule => Requirement {
    purpose,
    measure: rule.count,
    threshold: rule.needs,
    building: none,
    electorate: quorum_electorate(bylaws.arrears),
  })
}

spec fn approval_requirements(bylaws: Bylaws, motion: Motion) -> [Requirement] {
  electorate = approval_electorate(bylaws.arrears)
  motion.approvals.flat_map(rule => rule_requirements(rule, electorate, motion.buildings))
}

spec fn rule_requirements(
  rule: ApprovalRule,
  electorate: Electorate,
  buildings: [Text],
) -> [Requirement] {
  overall = Requirement {
    purpose: :approval(rule.of),
    measure: rule.count,
    threshold: rule.needs,
    building: none,
    electorate,
  }

  if not rule.in_each_building { return [overall] }
  buildings.map(building => Requirement { ..overall, building })
}

spec fn is_tally_of(check: Check, votes: [UnitVote]) -> Bool {
  Requirement { measure, building, .. } = check.requirement
  check.tally.yes.units == power_for(:yes, votes, measure, building)
    and check.tally.no.units == power_for(:no, votes, measure, building)
    and check.tally.abstain.units == power_for(:abstain, votes, measure, building)
    and check.tally.suspended.units == power_of(:suspended, votes, measure, building)
    and check.tally.total.units == total_power(votes, measure, building)
}

spec fn is_requirement_met(
  requirement: Requirement,
  votes: [UnitVote],
  casting_vote: CastingVote?,
) -> Bool {
  reaches(
    requirement.threshold,
    part_for_requirement(requirement, votes),
    whole_for_requirement(requirement, votes),
  ) or (is_requirement_tied(requirement, votes) and casting_vote == :yes)
}

spec fn is_requirement_tied(requirement: Requirement, votes: [UnitVote]) -> Bool {
  Requirement { purpose, measure, threshold, building, .. } = requirement
  purpose is :approval(_)
    and building is none
    and is_tied_at_half_of(whole_for_requirement(requirement, votes), threshold, votes, measure)
}

// The voting power that counts toward a threshold.
spec fn part_for_requirement(requirement: Requirement, votes: [UnitVote]) -> Int {
  Requirement { purpose, measure, building, .. } = requirement
  power_for(:yes, votes, measure, building)
    + (if purpose is :quorum(_) { power_for(:no, votes, measure, building) } else { 0 })
    + (if purpose is :quorum(true) { power_for(:abstain, votes, measure, building) } else { 0 })
}

// The voting power that it's measured against.
spec fn whole_for_requirement(requirement: Requirement, votes: [UnitVote]) -> Int {
  Requirement { purpose, measure, building, electorate, .. } = requirement
  if purpose is :quorum(_) | :approval(:roll) {
    return roll_power(electorate, votes, measure, building)
  }

  power_for(:yes, votes, measure, building)
    + power_for(:no, votes, measure, building)
    + (if purpose is :approval(:present) {
      power_for(:abstain, votes, measure, building)
    } else {
      0
    })
}

// Both ways of saying it share these.

// The threshold is more than one half, and the whole association's yes and no each have exactly
// half of a total that isn't 0.
spec fn is_tied_at_half_of(
  whole: Int,
  needs: Threshold,
  votes: [UnitVote],
  measure: Measure,
) -> Bool {
  needs.comparison is :more_than
    and 2 * needs.numerator == needs.denominator
    and 2 * power_for(:yes, votes, measure, none) == whole
    and 2 * power_for(:no, votes, measure, none) == whole
    and whole > 0
}

spec fn roll_power(
  electorate: Electorate,
  votes: [UnitVote],
  measure: Measure,
  building: Text?,
) -> Int {
  total = total_power(votes, measure, building)
  if electorate is :all_units {
    total
  } else {
    total - power_of(:suspended, votes, measure, building)
  }
}

spec fn reaches(needs: Threshold, part: Int, whole: Int) -> Bool {
  (have, need) = (part * needs.denominator, whole * needs.numerator)
  part > 0 and (have > need or (have == need and needs.comparison is :at_least))
}
