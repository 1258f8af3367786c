// Gathers all that the report says about each motion of a meeting.
import ./bylaws { Bylaws }
import ./causes { Cause, find_causes }
import ./count { Count }
import ./legacy { Legacy, OldCount, OldRule }
import ./meeting { Meeting, Motion }
import ./proxies { Defect, StandIns, Terms }
import ./roll { Roll }
import ./votes { Ballot, Choice, UnitVote, Vote }

pub data Records { roll: Roll, bylaws: Bylaws, meeting: Meeting, proxies: List<proxies.Proxy> }

// Why a ballot isn't its unit's vote.
pub type Objection = owners_disagree(Choice) | owner_voted | bad_proxy(Defect) | no_proxy

pub data Finding {
  motion: Motion,
  votes: List<UnitVote>,
  exact: Count,
  older: OldCount,
  turns_on: List<List<Cause>>,
  set_aside: List<(Ballot, Objection)>,
}

pub fn examine(records: Records) -> List<Finding> {
  terms = Terms { roll: records.roll, rules: records.bylaws.proxies, meeting: records.meeting.date }
  stand_ins = proxies.find_stand_ins(records.proxies, terms)
  records.meeting.motions.map((_, motion) => examine_motion(motion, records, stand_ins))
}

fn examine_motion(motion: Motion, records: Records, stand_ins: StandIns) -> Finding {
  resolved =
    votes.resolve_all(records.roll, motion.ballots, stand_ins.holders, records.bylaws.joint_owners)
  exact = count.count_motion(records.bylaws, motion, resolved)

  on_file = records.proxies.map(proxy => (proxy.unit, proxy.holder))
  rules = exact.checks.map(check => OldRule.of(check.requirement))
  older = Legacy.count_motion(records.roll, on_file, motion.ballots, rules)
  turns_on = find_causes(resolved, exact, older)

  by_unit = Map.of(resolved, entry => (entry.unit, entry.vote))
  set_aside = motion.ballots.filter_map(ballot => {
    (
      ballot,
      try objection_to(ballot, records.roll[ballot.unit].owners, by_unit[ballot.unit], stand_ins),
    )
  })

  Finding { motion, votes: resolved, exact, older, turns_on, set_aside }
}

fn objection_to(ballot: Ballot, owners: [Text], vote: Vote, stand_ins: StandIns) -> Objection? {
  if owners.has(ballot.voter) {
    :by_owners(choice) = vote else panic("an owner's ballot makes the vote the owners'")
    return if choice == ballot.choice { none } else { :owners_disagree(choice) }
  }

  if stand_ins.holders.get(ballot.unit) == ballot.voter {
    return if vote is :by_owners(_) { :owner_voted } else { none }
  }

  defect = stand_ins.refused.get((ballot.unit, ballot.voter)) else return :no_proxy
  :bad_proxy(defect)
}
