// Finds what a motion turns on, by recounting it with each mix of the older count's mistakes.
import ./count { Check, Count, Outcome, Purpose, Requirement }
import ./legacy { Legacy, OldCount }
import ./tally { Poll }
import ./votes { UnitVote, Vote, any_suspended }

pub table Cause | words: Str {
  rounding      | "rounding"
  abstentions   | "abstentions"
  proxy         | "a wrongly counted proxy"
  joint_owners  | "joint owners who disagree"
  suspended     | "suspended units"
  casting_vote  | "the casting vote"
}

// A motion's two counts, with the votes that the exact one was made from.
pub data Counts {
  votes: [UnitVote],
  votes_before_suspension: [UnitVote],  // As they would be if nobody owed anything.
  exact: read Count,
  older: read OldCount,
}

// Returns each smallest mix of mistakes that's enough to give the older count's outcome. If the two
// counts agree, it returns those that would change the outcome, and that other mistakes cancel.
pub fn Counts.find_causes(self) -> List<List<Cause>> {
  agree = @exact.outcome == @older.outcome

  // Each mistake doubles the recounts, so leave out those that can't matter.
  possible = Cause.all.filter(cause => match cause {
    :suspended => any_suspended(@votes)
    :casting_vote =>
      @exact.checks.any(check => check.casting_vote is not none and check.requirement.can_be_tied())
    else => true
  })

  var found = List<List<Cause>>()
  for mix in all_mixes(possible) {
    if found.any(smaller => smaller.all(cause => mix.has(cause))) { continue }

    outcome = @recount(mix)
    if outcome != @exact.outcome and (agree or outcome == @older.outcome) { found.push(mix) }
  }

  if found.is_empty() and not agree { panic("the older count makes no other kind of mistake") }
  found
}

// Every mix comes after those that it contains.
fn all_mixes(causes: [Cause]) -> List<List<Cause>> {
  var mixes: List<List<Cause>> = [[]]
  for cause in causes { mixes.append(mixes.map(mix => mix + [cause])) }
  mixes
}

// The outcome of a count that makes just these mistakes.
pub fn Counts.recount(self, mistakes: [Cause]) -> Outcome {
  votes = if mistakes.has(:suspended) { @votes_before_suspension } else { @votes }

  // The older count keeps two piles of ballots, and a unit may be in both.
  in_person =
    votes.map(entry => UnitVote { ..entry, vote: vote_in_person(entry, mistakes, @older) })
  by_proxy = votes.map(entry => UnitVote { ..entry, vote: vote_by_proxy(entry, mistakes, @older) })
  (owners, proxies) = (Poll(in_person), Poll(by_proxy))

  checks = @exact.checks.map(check => {
    Requirement { purpose, measure, building, .. } = check.requirement
    Check {
      requirement: Requirement { ..check.requirement, purpose: purpose_with(mistakes, purpose) },
      tally: owners.tally(measure, building).plus_votes(proxies.tally(measure, building)),
      casting_vote: if mistakes.has(:casting_vote) { none } else { check.casting_vote },
    }
  })

  count.outcome_after(checks.filter(check => not is_met_with(mistakes, check)))
}

fn vote_in_person(entry: UnitVote, mistakes: [Cause], older: OldCount) -> Vote {
  if entry.vote is :suspended { return :suspended }
  if mistakes.has(:joint_owners) {
    return :by_owners(older.in_person.get(entry.unit) else return :absent)
  }

  if entry.vote is :by_owners(_) { entry.vote } else { :absent }
}

fn vote_by_proxy(entry: UnitVote, mistakes: [Cause], older: OldCount) -> Vote {
  if entry.vote is :suspended { return :suspended }
  if mistakes.has(:proxy) {
    return :by_proxy(older.by_proxy.get(entry.unit) else return :absent)
  }

  if entry.vote is :by_proxy(_) { entry.vote } else { :absent }
}

fn purpose_with(mistakes: [Cause], purpose: Purpose) -> Purpose {
  if not mistakes.has(:abstentions) { return purpose }
  match purpose {
    :quorum(_) => :quorum(counts_abstentions: true)
    :approval(:cast | :present) => :approval(:cast)
    :approval(:roll) => purpose
  }
}

fn is_met_with(mistakes: [Cause], check: Check) -> Bool {
  if not mistakes.has(:rounding) or check.deciding_vote() is not none { return check.is_met() }
  Legacy.reaches_when_rounded(check.part(), check.whole(), check.requirement.threshold)
}
