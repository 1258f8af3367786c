// Adds up the units' votes, by share or by unit.
import ./bylaws { Measure }
import ./threshold { Weight }
import ./votes { Choice, UnitVote, Vote }

// `total` includes the absent units, and the suspended ones.
pub data Tally {
  yes: Weight = 0,
  no: Weight = 0,
  abstain: Weight = 0,
  suspended: Weight = 0,
  total: Weight = 0,
}

pub fn Tally.absent(self) -> Weight { @total - @yes - @no - @abstain - @suspended }

// A unit's voting power, in the smallest steps of a Weight. It has none in another building's vote.
pub spec fn power(entry: UnitVote, measure: Measure, building: Text?) -> Int {
  if building is some(name) and name != entry.building { return 0 }
  if measure is :shares { entry.share.units } else { 1_000_000_000 }
}

pub spec fn power_for(choice: Choice, votes: [UnitVote], measure: Measure, building: Text?) -> Int {
  votes.sum(entry => if entry.vote.choice() == choice {
    power(entry, measure, building)
  } else {
    0
  })
}

pub spec fn power_of(vote: Vote, votes: [UnitVote], measure: Measure, building: Text?) -> Int {
  votes.sum(entry => if entry.vote == vote { power(entry, measure, building) } else { 0 })
}

pub spec fn total_power(votes: [UnitVote], measure: Measure, building: Text?) -> Int {
  votes.sum(entry => power(entry, measure, building))
}

// The votes on a motion. They're grouped by building too, so that tallying each building in turn
// goes through the roll only once.
pub type Poll { pub readonly votes: [UnitVote], by_building: Map<Text, List<UnitVote>> }
  claim every name, group in @by_building {
    group == @votes.filter(entry => entry.building == name)
  }
  claim every entry in @votes { @by_building.has(entry.building) }

pub fn Poll.new(votes: [UnitVote]) -> Poll {
  Poll { votes, by_building: votes.group_by(entry => entry.building) }
}

// Tallies one building, or with none, the whole association.
pub fn Poll.tally(self, measure: Measure, building: Text?) -> Tally {
  claim result.yes.units == power_for(:yes, @votes, measure, building)
  claim result.no.units == power_for(:no, @votes, measure, building)
  claim result.abstain.units == power_for(:abstain, @votes, measure, building)
  claim result.suspended.units == power_of(:suspended, @votes, measure, building)
  claim result.total.units == total_power(@votes, measure, building)

  // There are never more votes than there is ownership that may vote.
  claim result.yes.units + result.no.units + result.abstain.units
    <= result.total.units - result.suspended.units

  name = building else return Tally.of(@votes, measure)
  group = @by_building.get(name) else return Tally {}
  Tally.of(group, measure)
}

pub fn Tally.of(votes: [UnitVote], measure: Measure) -> Tally {
  claim result.yes.units == power_for(:yes, votes, measure, none)
  claim result.no.units == power_for(:no, votes, measure, none)
  claim result.abstain.units == power_for(:abstain, votes, measure, none)
  claim result.suspended.units == power_of(:suspended, votes, measure, none)
  claim result.total.units == total_power(votes, measure, none)
  claim result.yes.units + result.no.units + result.abstain.units
    <= result.total.units - result.suspended.units

  // What's left of the total is just the absent units, so each unit is in exactly one column.
  claim result.absent().units == power_of(:absent, votes, measure, none)

  var tally = Tally {}
  for entry in votes {
    weight: Weight = match measure {
      :shares => entry.share
      :units => 1
    }

    tally.total += weight
    match entry.vote.choice() {
      some(:yes) => tally.yes += weight
      some(:no) => tally.no += weight
      some(:abstain) => tally.abstain += weight
      none => if entry.vote is :suspended { tally.suspended += weight }
    }
  }

  tally
}

// Adds a second pile of votes from the same units, so the total and its suspended part stay as they
// are.
pub fn Tally.plus_votes(self, other: Tally) -> Tally {
  Tally { ..self, yes: @yes + other.yes, no: @no + other.no, abstain: @abstain + other.abstain }
}
