// Finds the ballots that aren't their unit's vote, and says why each is set aside.
import ./proxies { Defect, StandIns }
import ./records { Records }
import ./votes { Ballot, Choice, UnitVote, Vote }

pub type Objection =
  | suspended
  | owners_disagree(Choice)
  | owner_voted
  | bad_proxy(Defect)
  | stranger  // The voter neither owns the unit nor has any proxy for it, good or refused.

pub data SetAside { ballot: Ballot, objection: Objection }

pub fn find_set_aside(
  ballots: [Ballot],
  votes: [UnitVote],
  records: Records,
  stand_ins: StandIns,
) -> List<SetAside> {
  proved require stand_ins.account_for(records.proxies)
  proved require every entry in votes {
    every other in votes {
      if other.unit == entry.unit { other.vote == entry.vote }
    }
  }

  claim lists_the_strangers(result, ballots, votes, records)

  by_unit = Map.of(votes, entry => (entry.unit, entry.vote))
  ballots.filter_map(ballot => {
    owners = records.roll[ballot.unit].owners
    SetAside {
      ballot,
      objection: try objection_to(ballot, owners, by_unit[ballot.unit], stand_ins),
    }
  })
}

fn objection_to(ballot: Ballot, owners: [Text], vote: Vote, stand_ins: StandIns) -> Objection? {
  if vote is :suspended { return :suspended }
  if owners.has(ballot.voter) {
    :by_owners(choice) = vote else panic("an owner's ballot makes the vote the owners'")
    return if choice == ballot.choice { none } else { :owners_disagree(choice) }
  }

  if stand_ins.holders.get(ballot.unit) == ballot.voter {
    return if vote is :by_owners(_) { :owner_voted } else { none }
  }

  defect = stand_ins.refused.get((ballot.unit, ballot.voter)) else return :stranger
  :bad_proxy(defect)
}

// The rest says who is a stranger, for the claims. It uses none of the code above.

pub spec fn is_from_a_stranger(ballot: Ballot, records: Records) -> Bool {
  not (records.roll.get(ballot.unit) is some(unit) and unit.owners.has(ballot.voter))
    and not any proxy in records.proxies {
      proxy.unit == ballot.unit and proxy.holder == ballot.voter
    }
}

// Only a stranger's ballot is listed as one, and each is, unless its unit is suspended.
pub spec fn lists_the_strangers(
  set_aside: [SetAside],
  ballots: [Ballot],
  votes: [UnitVote],
  records: Records,
) -> Bool {
  (every listed in set_aside {
    if listed.objection is :stranger {
      ballots.has(listed.ballot) and is_from_a_stranger(listed.ballot, records)
    }
  })
    and every ballot in ballots {
      if is_from_a_stranger(ballot, records)
          and any entry in votes { entry.unit == ballot.unit and entry.vote is not :suspended } {
        set_aside.has(SetAside { ballot, objection: :stranger })
      }
    }
}
