// Takes the vote from the units that are in arrears, on each motion that isn't exempt.
import ./arrears { Money, find_suspended, owes_too_much }
import ./count { count_motion }
import ./meeting { Motion }
import ./records { Records }
import ./votes { Ballot, UnitVote, Vote, resolve_all }

pub data Suspensions {
  overdue: Map<Text, Money> = Map(),  // What each suspended unit has overdue, in the roll's order.
  exempt_kinds: List<Text> = [],
}

pub fn find_suspensions(records: Records) -> Suspensions {
  claim result.follow_from(records)

  rule = records.bylaws.arrears else return Suspensions {}
  Suspensions {
    overdue: find_suspended(records.ledger, rule, records.roll, records.meeting.date),
    exempt_kinds: rule.exempt_kinds,
  }
}

// Whether a unit has no vote on a motion of this kind.
fn Suspensions.cover(self, unit: Text, kind: Text) -> Bool {
  @overdue.has(unit) and not @exempt_kinds.has(kind)
}

// Takes the vote from each unit that's covered, whatever was cast for it.
pub fn Suspensions.apply_to(self, votes: [UnitVote], kind: Text) -> List<UnitVote> {
  claim result.size == votes.size
  claim every at, entry in votes {
    result[at]
      == if @cover(entry.unit, kind) { UnitVote { ..entry, vote: :suspended } } else { entry }
  }

  votes.map(entry => UnitVote {
    ..entry,
    vote: if @cover(entry.unit, kind) { :suspended } else { entry.vote },
  })
}

// Adding, changing or removing the ballots for suspended units changes no vote, figure or outcome.
pub proof fn suspended_ballots_change_nothing(
  motion: Motion,
  other_ballots: List<Ballot>,
  records: Records,
  holders: Map<Text, Text>,
  suspensions: Suspensions,
) {
  require motion.ballots.filter(ballot => not suspensions.cover(ballot.unit, motion.kind))
    == other_ballots.filter(ballot => not suspensions.cover(ballot.unit, motion.kind))

  spec rule = records.bylaws.joint_owners
  spec votes =
    suspensions.apply_to(resolve_all(records.roll, motion.ballots, holders, rule), motion.kind)
  spec other_votes =
    suspensions.apply_to(resolve_all(records.roll, other_ballots, holders, rule), motion.kind)
  claim other_votes == votes
  claim count_motion(records.bylaws, Motion { ..motion, ballots: other_ballots }, other_votes)
    == count_motion(records.bylaws, motion, votes)

  // Each of the other units has the same ballots as before.
  prove every unit: Text {
    if not suspensions.cover(unit, motion.kind) {
      identical(
        motion.ballots.filter(ballot => ballot.unit == unit),
        other_ballots.filter(ballot => ballot.unit == unit),
      )
    }
  } by {
    keeps_its_ballots(unit, motion.ballots, suspensions, motion.kind)
    keeps_its_ballots(unit, other_ballots, suspensions, motion.kind)
  }
}

proof fn keeps_its_ballots(unit: Text, ballots: [Ballot], suspensions: Suspensions, kind: Text) {
  claim if not suspensions.cover(unit, kind) {
    ballots.filter(ballot => ballot.unit == unit)
      == ballots
        .filter(ballot => not suspensions.cover(ballot.unit, kind))
        .filter(ballot => ballot.unit == unit)
  }
}

// They cover just the units that lose their votes.
pub spec fn Suspensions.follow_from(self, records: Records) -> Bool {
  every unit, _ in records.roll {
    every kind: Text { @cover(unit, kind) == loses_its_vote(unit, kind, records) }
  }
}

// The rest says who loses a vote, for the claims. It uses none of the code above.

pub spec fn loses_its_vote(unit: Text, kind: Text, records: Records) -> Bool {
  rule = records.bylaws.arrears else return false
  not rule.exempt_kinds.has(kind)
    and owes_too_much(unit, records.ledger, rule, records.meeting.date)
}

// The votes are as they were before, except that each unit that loses its vote is suspended.
pub spec fn is_after_suspensions(
  votes: [UnitVote],
  votes_before_suspension: [UnitVote],
  kind: Text,
  records: Records,
) -> Bool {
  votes.size == votes_before_suspension.size and every at, entry in votes_before_suspension {
    vote: Vote = if loses_its_vote(entry.unit, kind, records) { :suspended } else { entry.vote }
    votes[at] == UnitVote { ..entry, vote }
  }
}
