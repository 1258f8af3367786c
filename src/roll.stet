// The owner roll. Python still reads the file, and what it returns is checked here.
import ./csv_rows { BadLine }
import ./ids { Id }
import ./legacy { Legacy, RollRow }
import ./names { People, spelling_key }
import ./threshold { Weight }

// This leaves room in a Weight for the older count, which can count a unit twice.
const max_total: Weight = 4_000_000_000

pub type Share = Weight where it > 0

// Joint owners are in the roll's order.
pub data Unit { building: Text, share: Share, owners: List<Text>, line: Int }

// The units by their ids.
pub type Roll = Map<Text, Unit>

pub fn read_roll(text: Str, edit people: People) -> Roll {
  check_rows(Legacy.read_roll(text), edit people)
}

fn check_rows(rows: [RollRow], edit people: People) -> Roll {
  claim if succeeds { not result.is_empty() }
  claim if succeeds { has_one_spelling_of_each(result) }

  // Each row becomes one unit, in its own building and with its own share.
  claim if succeeds {
    result.size == rows.size and every row in rows { is_listed(row, result) }
  }

  var roll = Roll(), total: Weight = 0
  var unit_keys = Set<Text>(), building_spellings = Map<Text, Text>()
  for at, row in rows {
    invariant roll.size == at and every done in rows[..at] { is_listed(done, roll) }
    invariant every id, unit in roll {
      unit_keys.has(spelling_key(id))
        and building_spellings.get(spelling_key(unit.building)) == unit.building
    }

    invariant has_one_spelling_of_each(roll)

    line = row.line
    (unit_key, building_key) = (spelling_key(row.id), spelling_key(row.building))
    if unit_key.is_empty() { fail BadLine { line, reason: "the unit is blank" } }
    if building_key.is_empty() { fail BadLine { line, reason: "the building is blank" } }
    if not unit_keys.add(unit_key) {
      fail BadLine { line, reason: "unit {row.id} is listed twice" }
    }

    earlier = building_spellings.get_or_insert(building_key, row.building)
    if earlier != row.building {
      first = rows.first_where(other => other.building == earlier) else panic("a row spelled it so")
      fail BadLine {
        line,
        reason: "building {row.building} is spelled differently on line {first.line}, as {earlier}",
      }
    }

    unit = read_unit(row, edit people)
    if unit.share > max_total - total {
      fail BadLine { line, reason: "the shares add up to more than four billion" }
    }

    total += unit.share
    roll[row.id] = unit
  }

  if roll.is_empty() {
    fail BadLine { line: 1, reason: "no units follow the header" }
  }

  roll
}

fn read_unit(row: RollRow, edit people: People) -> Unit {
  claim if succeeds {
    result.building == row.building and Weight.read(row.share) == result.share
  }

  line = row.line
  share = read_share(row.share) else fail BadLine {
    line,
    reason: "expected a share above 0, up to four billion, in at most 9 decimal places",
  }

  owners = people.identify_each(row.owners, line)
  if owners.is_empty() { fail BadLine { line, reason: "unit {row.id} has no owner" } }

  Unit { building: row.building, share, owners, line }
}

pub fn read_share(text: Str) -> Share? { Share.of(try Weight.read(text)) }

// The unit that a row of another file names.
pub fn find_unit(id: Id, roll: Roll, line: Int) -> Text {
  if not roll.has(id.text) {
    fail BadLine { line, reason: "unit {id.text} isn't on the roll" }
  }

  id.text
}

// Each building once, in the roll's order.
pub fn buildings(roll: Roll) -> List<Text> {
  claim every name: Text {
    result.has(name) == any _, unit in roll { unit.building == name }
  }

  Set.of(roll.map((_, unit) => unit.building)).keys()
}

pub fn total_shares(roll: Roll) -> Weight { roll.values().sum(unit => unit.share) }

spec fn is_listed(row: RollRow, roll: Roll) -> Bool {
  unit = roll.get(row.id) else return false
  unit.building == row.building and Weight.read(row.share) == unit.share
}

// No unit is counted again, and no building is split in two, under another spelling.
spec fn has_one_spelling_of_each(roll: Roll) -> Bool {
  every id, unit in roll {
    every other_id, other in roll {
      (id == other_id or spelling_key(id) != spelling_key(other_id))
        and (unit.building == other.building
          or spelling_key(unit.building) != spelling_key(other.building))
    }
  }
}
