// A meeting's motions, and the ballots that were cast on them.
import csv
import json { Json }
import time { Date }
import ./bylaws { ApprovalRules, Bylaws }
import ./csv_rows { BadLine }
import ./ids { Id, texts_of }
import ./names { People }
import ./roll { Roll, buildings, find_unit }
import ./votes { Ballot, Choice }

// With none, a rule for each building would be met without anyone's approval.
pub type Buildings = List<Text> where not it.is_empty()

// The chair's vote to break a tie. It has no share, and belongs to no unit.
pub type CastingVote = yes | no

pub data Motion {
  id: Text,
  title: Text,
  kind: Text,
  approvals: ApprovalRules,
  buildings: Buildings,  // Those that a rule for each building applies to.
  ballots: List<Ballot> = [],
  casting_vote: CastingVote? = none,
}

pub data Meeting { date: Date, motions: Map<Text, Motion> }

data Agenda { date: Date, motions: List<AgendaItem> }

data AgendaItem {
  id: Id,
  title: Text,
  kind: Text,
  buildings: List<Id>? = none,
  casting_vote: CastingVote? = none,
}

Agenda is Json

pub data BadMotion { id: Text, reason: Text }

pub fn read_agenda(text: Str, roll: Roll, bylaws: Bylaws) -> Meeting {
  schedule(json.decode_strict<Agenda>(text), roll, bylaws)
}

fn schedule(agenda: Agenda, roll: Roll, bylaws: Bylaws) -> Meeting {
  claim if succeeds {
    result.date == agenda.date and result.motions.size == agenda.motions.size
  }

  // Each item becomes a motion of its own kind, and no building that it affects is left out.
  claim if succeeds {
    every item in agenda.motions {
      result.motions.get(item.id.text) is some(motion)
        and (motion.id, motion.title, motion.kind) == (item.id.text, item.title, item.kind)
        and motion.casting_vote == item.casting_vote
        and every name: Text { motion.buildings.has(name) == affects(item, name, roll) }
    }
  }

  // A motion needs the approvals that the bylaws give for its kind.
  claim if succeeds {
    every _, motion in result.motions { bylaws.kinds.get(motion.kind) == motion.approvals }
  }

  // The chair has no vote that the bylaws don't give.
  claim if succeeds and not bylaws.casting_vote {
    every _, motion in result.motions { motion.casting_vote is none }
  }

  known = buildings(roll)
  var motions = Map<Text, Motion>()
  for item in agenda.motions {
    id = item.id.text
    if motions.has(id) { fail BadMotion { id, reason: "its id is used twice" } }

    approvals = bylaws.kinds.get(item.kind)
      else fail BadMotion { id, reason: "the bylaws have no kind named {item.kind}" }
    if item.casting_vote is not none and not bylaws.casting_vote {
      fail BadMotion { id, reason: "the bylaws don't allow a casting vote" }
    }

    motions[id] = Motion {
      id,
      title: item.title,
      kind: item.kind,
      approvals,
      buildings: affected_buildings(item, approvals, known),
      casting_vote: item.casting_vote,
    }
  }

  Meeting { date: agenda.date, motions }
}

fn affected_buildings(item: AgendaItem, approvals: ApprovalRules, known: Buildings) -> Buildings {
  // No building that the agenda names is left out, and if it names none, they're all affected.
  claim if succeeds {
    every name: Text {
      result.has(name)
        == if item.buildings is some(named) { is_among(name, named) } else { known.has(name) }
    }
  }

  id = item.id.text
  named = texts_of(item.buildings else return known)
  if not approvals.any(rule => rule.in_each_building) {
    fail BadMotion { id, reason: "it names buildings, but its kind needs no building's approval" }
  }

  if named.is_empty() {
    fail BadMotion { id, reason: "its list of buildings is empty" }
  }

  (on_roll, affected) = (Set.of(known), Set.of(named))
  if named.first_where(name => not on_roll.has(name)) is some(name) {
    fail BadMotion { id, reason: "building {name} isn't on the roll" }
  }

  known.filter(name => affected.has(name))
}

spec fn affects(item: AgendaItem, building: Text, roll: Roll) -> Bool {
  if item.buildings is some(named) { return is_among(building, named) }
  any _, unit in roll { unit.building == building }
}

spec fn is_among(building: Text, named: [Id]) -> Bool {
  any id in named { id.text == building }
}

data BallotRow { motion: Id, unit: Id, voter: Text, choice: Text }
BallotRow is csv.Csv

pub fn Meeting.read_ballots(edit self, text: Str, roll: Roll, edit people: People) {
  var seen = Set<(Text, Text, Text)>()
  csv_rows.each_row<BallotRow>(text, (row, line) => {
    id = row.motion.text
    edit motion = @motions.get(id)
      else fail BadLine { line, reason: "motion {id} isn't on the agenda" }
    unit = find_unit(row.unit, roll, line)
    choice = Choice.from_name(row.choice.lower_ascii())
      else fail BadLine { line, reason: "the choice must be yes, no or abstain" }

    for voter in people.identify_voters(row.voter, line) {
      // Nothing says which of two ballots the voter meant, so that's for the tellers to settle.
      if not seen.add((id, unit, voter)) {
        fail BadLine { line, reason: "{voter} has already voted for unit {unit} on this motion" }
      }

      motion.ballots.push(Ballot { unit, voter, choice, line })
    }
  })
}
