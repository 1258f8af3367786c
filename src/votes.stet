// Turns the ballots on a motion into one vote for each unit.
import ./bylaws { JointRule }
import ./roll { Roll, Share }

pub type Choice = yes | no | abstain
pub data Ballot { unit: Text, voter: Text, choice: Choice, line: Int }
pub type Vote = absent | suspended | by_owners(Choice) | by_proxy(Choice)

pub fn Vote.choice(self) -> Choice? {
  // The claims about tallies read votes through this method, so it needs claims of its own.
  claim (result is none) == (self is :absent | :suspended)
  claim if result is some(choice) { self == :by_owners(choice) or self == :by_proxy(choice) }

  match self {
    :by_owners(choice) | :by_proxy(choice) => choice
    :absent | :suspended => none
  }
}

pub data UnitVote { unit: Text, building: Text, share: Share, vote: Vote }

pub fn resolve_all(
  roll: Roll,
  ballots: [Ballot],
  holders: Map<Text, Text>,
  rule: JointRule,
) -> List<UnitVote> {
  // Each unit appears just once, with its own share, and only its own ballots decide its vote.
  claim result.size == roll.size
  claim every at, entry in result {
    entry.unit == roll.key_at(at)
      and entry.share == roll.value_at(at).share
      and entry.building == roll.value_at(at).building
  }

  claim every at, entry in result {
    entry.vote == resolve(
      roll.value_at(at).owners,
      ballots.filter(ballot => ballot.unit == entry.unit),
      holders.get(entry.unit),
      rule,
    )
  }

  claim every entry in result { was_cast(entry, roll, ballots, holders) }

  by_unit = ballots.group_by(ballot => ballot.unit)
  roll.map((id, unit) => {
    vote = if by_unit.get(id) is some(own) {
      resolve(unit.owners, own, holders.get(id), rule)
    } else {
      :absent
    }

    UnitVote { unit: id, building: unit.building, share: unit.share, vote }
  })
}

pub fn any_suspended(votes: [UnitVote]) -> Bool { votes.any(entry => entry.vote is :suspended) }

// `ballots` are all for one unit, and `holder` is its authorized stand-in.
pub fn resolve(owners: [Text], ballots: [Ballot], holder: Str?, rule: JointRule) -> Vote {
  claim (result is :by_owners(_)) == any ballot in ballots { owners.has(ballot.voter) }

  // An owner's ballot is the unit's vote, unless another of its owners cast a different one.
  claim every choice: Choice {
    own = ballots.filter(ballot => owners.has(ballot.voter))
    if not own.is_empty() and every ballot in own { ballot.choice == choice } {
      result == :by_owners(choice)
    }
  }

  // The bylaws' rule settles a disagreement.
  claim if result is :by_owners(choice) {
    is_joint_choice(choice, owners, ballots.filter(ballot => owners.has(ballot.voter)), rule)
  }

  // No vote for or against is made up, or taken from somebody who had no right to cast it.
  claim if result is :by_owners(choice) and choice is not :abstain {
    any ballot in ballots { owners.has(ballot.voter) and ballot.choice == choice }
  }

  claim if result is :by_proxy(choice) {
    any ballot in ballots { holder == ballot.voter and ballot.choice == choice }
  }

  claim result is not :suspended
  claim if result is :absent {
    every ballot in ballots { holder != ballot.voter }
  }

  from_owners = ballots.filter(ballot => owners.has(ballot.voter))
  if not from_owners.is_empty() { return :by_owners(joint_choice(owners, from_owners, rule)) }

  from_holder = ballots.first_where(ballot => holder == ballot.voter) else return :absent
  :by_proxy(from_holder.choice)
}

// Once an owner has voted, the vote is the same as if there were no proxy and nobody else's ballot.
pub proof fn an_owner_overrides_a_proxy(
  owners: [Text],
  ballots: [Ballot],
  holder: Str,
  rule: JointRule,
) {
  require any ballot in ballots { owners.has(ballot.voter) }

  claim resolve(owners, ballots, holder, rule)
    == resolve(owners, ballots.filter(ballot => owners.has(ballot.voter)), none, rule)

  // Both sides are the joint choice of the same ballots.
  spec own = ballots.filter(ballot => owners.has(ballot.voter))
  prove identical(own.filter(ballot => owners.has(ballot.voter)), own)
  prove resolve(owners, ballots, holder, rule) == :by_owners(joint_choice(owners, own, rule))
  prove resolve(owners, own, none, rule) == :by_owners(joint_choice(owners, own, rule))
}

// If the rule doesn't settle the owners' disagreement, the unit abstains.
fn joint_choice(owners: [Text], ballots: [Ballot], rule: JointRule) -> Choice {
  claim is_joint_choice(result, owners, ballots, rule)

  deciding = match rule {
    :unanimous => ballots.first_where(ballot => support(ballots, ballot.choice) == ballots.size)
    :majority => ballots.first_where(ballot => 2 * support(ballots, ballot.choice) > ballots.size)
    :first_named =>
      ballots.min_by(ballot => owners.find(ballot.voter) else panic("an owner cast it"))
  }

  deciding?.choice else :abstain
}

fn support(ballots: [Ballot], choice: Choice) -> Int {
  ballots.count(ballot => ballot.choice == choice)
}

// A unit's yes or no is on a ballot for that unit, from one of its owners or its stand-in.
pub spec fn was_cast(
  entry: UnitVote,
  roll: Roll,
  ballots: [Ballot],
  holders: Map<Text, Text>,
) -> Bool {
  unit = roll.get(entry.unit) else return false
  choice = entry.vote.choice() else return true
  choice is :abstain or any ballot in ballots {
    ballot.unit == entry.unit
      and ballot.choice == choice
      and (unit.owners.has(ballot.voter) or holders.get(entry.unit) == ballot.voter)
  }
}

// The rest says what the rules for joint owners mean, for the claims. It uses none of the code
// above. `own` has the ballots of one unit's owners.

spec fn is_joint_choice(choice: Choice, owners: [Text], own: [Ballot], rule: JointRule) -> Bool {
  prevails(choice, owners, own, rule)
    or (choice is :abstain
      and every ballot in own { not prevails(ballot.choice, owners, own, rule) })
}

spec fn prevails(choice: Choice, owners: [Text], own: [Ballot], rule: JointRule) -> Bool {
  match rule {
    :unanimous => every ballot in own { ballot.choice == choice }
    :majority =>
      own.count(ballot => ballot.choice == choice) > own.count(ballot => ballot.choice != choice)
    :first_named => any ballot in own {
      ballot.choice == choice and every other in own { not is_named_before(other, ballot, owners) }
    }
  }
}

spec fn is_named_before(a: Ballot, b: Ballot, owners: [Text]) -> Bool {
  owners.find(a.voter) is some(first) and owners.find(b.voter) is some(second) and first < second
}
