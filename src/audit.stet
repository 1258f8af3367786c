// Gathers all that the report says about each motion of a meeting.
import ./arrears { Money }
import ./bylaws { Measure }
import ./causes { Cause, Counts }
import ./count { Count }
import ./legacy { OldCount, older_count }
import ./meeting { Motion }
import ./objections { SetAside, find_set_aside, lists_the_strangers }
import ./proxies { Proxy, StandIns, Terms, find_stand_ins, is_authorized }
import ./records { Records }
import ./roll { Roll }
import ./suspension { Suspensions, find_suspensions, is_after_suspensions, loses_its_vote }
import ./tally { power_for, power_of }
import ./threshold { Weight }
import ./votes { Ballot, UnitVote, resolve_all, was_cast }

pub data Audit {
  suspended: Map<Text, Money>,  // What each suspended unit has overdue, in the roll's order.
  findings: List<Finding>,
}

pub data Finding {
  motion: Motion,
  votes: List<UnitVote>,
  exact: Count,
  older: OldCount,
  turns_on: List<List<Cause>>,
  set_aside: List<SetAside>,
}

pub fn examine(records: Records) -> Audit {
  spec at_meeting = Terms {
    roll: records.roll,
    rules: records.bylaws.proxies,
    meeting: records.meeting.date,
  }

  // Each motion on the agenda has one finding, in the agenda's order.
  claim result.findings.size == records.meeting.motions.size
  claim every at, finding in result.findings {
    finding.motion == records.meeting.motions.value_at(at)
  }

  // The records alone decide the votes and the count, whatever the older count answers.
  claim every finding in result.findings {
    is_after_suspensions(
      finding.votes,
      resolve_all(
        records.roll,
        finding.motion.ballots,
        find_stand_ins(records.proxies, at_meeting).holders,
        records.bylaws.joint_owners,
      ),
      finding.motion.kind,
      records,
    )
  }

  claim every finding in result.findings {
    finding.exact == count.count_motion(records.bylaws, finding.motion, finding.votes)
  }

  // No motion passes without a quorum and every approval, and none that has them is defeated.
  claim every finding in result.findings {
    (finding.exact.outcome is :passed)
      == (count.has_quorum(records.bylaws, finding.votes)
        and count.is_approved(records.bylaws, finding.motion, finding.votes))
  }

  // No unit loses its vote unless it owes too much, and none loses it on an exempt motion.
  claim every finding in result.findings {
    every entry in finding.votes {
      (entry.vote is :suspended) == loses_its_vote(entry.unit, finding.motion.kind, records)
    }
  }

  // Every yes and no is on a ballot for that motion and unit, from somebody entitled to cast it.
  claim every finding in result.findings {
    every entry in finding.votes {
      if entry.vote.choice() is some(choice) and choice is not :abstain {
        any ballot in finding.motion.ballots {
          ballot.unit == entry.unit
            and ballot.choice == choice
            and is_entitled(ballot, records.proxies, at_meeting)
        }
      }
    }
  }

  // Yes, no, abstain, absent and suspended add up to the whole roll, by shares and by units.
  claim every finding in result.findings { adds_up(finding.votes, records.roll) }

  // The ballots that are set aside as strangers' are just those, so the stop can rely on that list.
  claim every finding in result.findings {
    lists_the_strangers(finding.set_aside, finding.motion.ballots, finding.votes, records)
  }

  terms = Terms { roll: records.roll, rules: records.bylaws.proxies, meeting: records.meeting.date }
  stand_ins = find_stand_ins(records.proxies, terms)
  suspensions = find_suspensions(records)
  findings = records.meeting.motions.map(
    (_, motion) => examine_motion(motion, records, stand_ins, suspensions)
  )
  Audit { suspended: suspensions.overdue, findings }
}

fn examine_motion(
  motion: Motion,
  records: Records,
  stand_ins: StandIns,
  suspensions: Suspensions,
) -> Finding {
  proved require suspensions.follow_from(records), stand_ins.account_for(records.proxies)

  claim result.motion == motion
  claim is_after_suspensions(
    result.votes,
    resolve_all(records.roll, motion.ballots, stand_ins.holders, records.bylaws.joint_owners),
    motion.kind,
    records,
  )
  claim result.exact == count.count_motion(records.bylaws, motion, result.votes)
  claim (result.exact.outcome is :passed)
    == (count.has_quorum(records.bylaws, result.votes)
      and count.is_approved(records.bylaws, motion, result.votes))
  claim adds_up(result.votes, records.roll)
  claim lists_the_strangers(result.set_aside, motion.ballots, result.votes, records)
  claim every entry in result.votes {
    was_cast(entry, records.roll, motion.ballots, stand_ins.holders)
  }

  votes_before_suspension =
    resolve_all(records.roll, motion.ballots, stand_ins.holders, records.bylaws.joint_owners)
  votes = suspensions.apply_to(votes_before_suspension, motion.kind)
  proof columns_add_up(votes, records.roll)

  exact = count.count_motion(records.bylaws, motion, votes)
  older = older_count(records.roll, records.proxies, motion.ballots, exact)
  turns_on = Counts { votes, votes_before_suspension, exact, older }.find_causes()
  set_aside = find_set_aside(motion.ballots, votes, records, stand_ins)
  Finding { motion, votes, exact, older, turns_on, set_aside }
}

proof fn columns_add_up(votes: [UnitVote], roll: Roll) {
  require votes.size == roll.size
  require every at, entry in votes { entry.share == roll.value_at(at).share }

  claim adds_up(votes, roll)
}

spec fn adds_up(votes: [UnitVote], roll: Roll) -> Bool {
  all_columns(votes, :shares) == roll.values().sum(unit => unit.share.units)
    and all_columns(votes, :units) == roll.size * Weight(1).units
}

spec fn all_columns(votes: [UnitVote], measure: Measure) -> Int {
  power_for(:yes, votes, measure, none)
    + power_for(:no, votes, measure, none)
    + power_for(:abstain, votes, measure, none)
    + power_of(:absent, votes, measure, none)
    + power_of(:suspended, votes, measure, none)
}

spec fn is_entitled(ballot: Ballot, proxies: [Proxy], terms: Terms) -> Bool {
  unit = terms.roll.get(ballot.unit) else return false
  unit.owners.has(ballot.voter) or any proxy in proxies {
    proxy.unit == ballot.unit
      and proxy.holder == ballot.voter
      and is_authorized(proxy, proxies, terms)
  }
}
