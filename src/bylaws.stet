// The voting rules that an association supplies, as a JSON file.
import json { Json }
import ./arrears { ArrearsRule }
import ./ids { Id, texts_of }
import ./roll { Roll, Share, buildings, read_share, total_shares }
import ./threshold { Threshold, Weight, weight_text }

pub data Bylaws {
  quorum: List<QuorumRule> where not it.is_empty(), "needs at least one rule",
  abstentions_count_for_quorum: Bool,
  joint_owners: JointRule,
  proxies: ProxyRules,
  kinds: Map<Text, ApprovalRules>,  // What each kind of motion needs.
  arrears: ArrearsRule? = none,
  casting_vote: Bool = false,  // Whether the chair may break a tie.

  // The roll has to agree with these, if they're given.
  buildings: BuildingNames? = none,
  total_shares: TotalShares? = none,
}

Bylaws is Json

pub type Measure = shares | units

pub data QuorumRule { count: Measure, needs: Threshold }

// What the votes in favor are measured against.
pub type Base =
  | cast     // The votes for and against, so an abstention is left out.
  | present  // Abstentions too, so an abstention works like a vote against.
  | roll     // Every unit, so staying home does as well.

pub data ApprovalRule { count: Measure, needs: Threshold, of: Base, in_each_building: Bool = false }

pub type ApprovalRules = List<ApprovalRule> where not it.is_empty(), "needs at least one rule"

// How the ballots of a unit's owners become one vote. An owner who casts none has no say.
pub type JointRule =
  | unanimous
  | majority
  | first_named  // The one who is named first on the roll decides.

pub type Signers = any_owner | all_owners
pub type Holders = anyone | owners

pub data ProxyRules {
  signed_by: Signers,
  held_by: Holders,
  valid_days: Size? = none,
  max_per_holder: Size? = none,
}

pub type BuildingNames = List<Id>
  where not it.is_empty(), "needs at least one building",
    Set.of(texts_of(it)).size == it.size, "names a building twice"

// This is in quotes in JSON, where a bare Share would be a number.
pub data TotalShares { amount: Share }

pub TotalShares is Shown {
  fn text(self) -> Text { weight_text(@amount) }
}

pub TotalShares is FromText {
  misfit = `must be above 0, in quotes and in at most 9 decimal places, as in "100"`

  fn read(text: Str) -> TotalShares? { TotalShares { amount: try read_share(text) } }
}

// An unknown field is refused, since skipping a misspelled one would drop a rule unnoticed.
pub fn read_bylaws(text: Str) -> Bylaws {
  bylaws = json.decode_strict<Bylaws>(text)
  if bylaws.arrears is some(rule) { rule.check_exempt_kinds(bylaws.kinds.keys()) }
  bylaws
}

pub type Mismatch =
  | unlisted_building(name: Text, line: Int)
  | empty_building(name: Text)
  | total(on_roll: Weight, in_bylaws: Weight)

// The first way in which the roll disagrees with the bylaws.
pub fn Bylaws.mismatch(self, roll: Roll) -> Mismatch? {
  claim (result is none) == @agree_with(roll)

  if @buildings is some(ids) {
    names = texts_of(ids)
    (listed, on_roll) = (Set.of(names), Set.of(buildings(roll)))
    for _, unit in roll {
      if not listed.has(unit.building) { return :unlisted_building(unit.building, unit.line) }
    }

    if names.first_where(name => not on_roll.has(name)) is some(name) {
      return :empty_building(name)
    }
  }

  given = try @total_shares?.amount
  found = total_shares(roll)
  if found == given { none } else { :total(on_roll: found, in_bylaws: given) }
}

// The roll has exactly the buildings and the total that the bylaws give.
pub spec fn Bylaws.agree_with(self, roll: Roll) -> Bool {
  (if @buildings is some(listed) {
    (every _, unit in roll {
      any id in listed { id.text == unit.building }
    })
      and every id in listed {
        any _, unit in roll { unit.building == id.text }
      }
  }) and (if @total_shares is some(total) { roll.values().sum(unit => unit.share) == total.amount })
}
