// The bylaws' rule on arrears, the ledger of charges, and the units that owe too much under it.
import csv
import json
import time { Date }
import ./csv_rows { BadLine }
import ./ids { Id }
import ./roll { Roll, find_unit }

pub type Money = Decimal(2)

// What a file may give. A unit's charges can add up to more.
pub type Amount = Money where 0 <= it < 1_000_000_000

pub fn read_amount(text: Str) -> Amount? {
  // A third place is refused even if it's 0, since "1.500" may mean fifteen hundred.
  if text.cut('.') is (_, some(places)) and places.size > 2 { return none }
  Amount.of(try Money.read(text))
}

// When a unit that's behind on its charges loses its vote.
pub data ArrearsRule {
  days_late: Size,
  more_than: Allowance,
  reduce_quorum: Bool,    // Whether suspended units leave a quorum's total.
  reduce_approval: Bool,  // And that of an approval that's measured against the roll.
  exempt_kinds: List<Text> = [],
}

// A misspelled kind would otherwise lose its exemption unnoticed.
pub fn ArrearsRule.check_exempt_kinds(self, kinds: [Text]) {
  unknown = @exempt_kinds.first_where(kind => not kinds.has(kind)) else return
  error = json.Error {
    path: "arrears.exempt_kinds",
    reason: "the bylaws have no kind named {unknown}",
  }

  // The message shows * for a path that json didn't write itself, unless it's told what to show.
  fail error.with_logged_path("arrears.exempt_kinds")
}

// The units that a threshold is measured against, if it's measured against the roll.
pub type Electorate =
  | all_units
  | eligible_units  // Those that aren't suspended.

pub fn quorum_electorate(arrears: ArrearsRule?) -> Electorate {
  claim (result is :eligible_units) == (arrears is some(rule) and rule.reduce_quorum)

  if arrears?.reduce_quorum == true { :eligible_units } else { :all_units }
}

pub fn approval_electorate(arrears: ArrearsRule?) -> Electorate {
  claim (result is :eligible_units) == (arrears is some(rule) and rule.reduce_approval)

  if arrears?.reduce_approval == true { :eligible_units } else { :all_units }
}

// The most that a unit may have overdue and still vote. It's in quotes in JSON.
pub data Allowance { amount: Amount }

pub Allowance is Shown {
  fn text(self) -> Text { @amount.text() }
}

pub Allowance is FromText {
  misfit = `must be from 0 to below a billion, in quotes and in at most 2 decimal places`

  fn read(text: Str) -> Allowance? { Allowance { amount: try read_amount(text) } }
}

pub data Charge { unit: Text, amount: Amount, due: Date, paid: Date? }

// The suspended units, with what each has overdue.
pub fn find_suspended(
  ledger: [Charge],
  rule: ArrearsRule,
  roll: Roll,
  meeting: Date,
) -> Map<Text, Money> {
  claim every unit: Text {
    result.has(unit) == (roll.has(unit) and owes_too_much(unit, ledger, rule, meeting))
  }

  claim every unit, sum in result { sum.units == cents_overdue(unit, ledger, rule, meeting) }

  // Whatever the rule, a unit that has paid all that's due by the meeting keeps its vote.
  claim every unit, _ in result {
    any charge in ledger {
      charge.unit == unit
        and charge.due <= meeting
        and not (charge.paid is some(day) and day <= meeting)
    }
  }

  var overdue = Map<Text, Money>()
  for at, charge in ledger {
    invariant every unit: Text {
      (overdue.get(unit) else 0).units == cents_overdue(unit, ledger[..at], rule, meeting)
    }

    if is_overdue(charge, rule, meeting) { overdue.get_or_insert(charge.unit, 0) += charge.amount }
  }

  // The report lists them in the roll's order.
  var suspended = Map<Text, Money>()
  for unit, _ in roll {
    if overdue.get(unit) is some(sum) and sum > rule.more_than.amount { suspended[unit] = sum }
  }

  suspended
}

fn is_overdue(charge: Charge, rule: ArrearsRule, meeting: Date) -> Bool {
  if charge.paid is some(day) and day <= meeting { return false }
  time.days_between(charge.due, meeting) >= rule.days_late
}

data ChargeRow { unit: Id, amount: Text, due: Date, paid: Date? }
ChargeRow is csv.Csv

pub fn read_ledger(text: Str, roll: Roll) -> List<Charge> {
  var ledger = List<Charge>()
  csv_rows.each_row<ChargeRow>(text, (row, line) => {
    unit = find_unit(row.unit, roll, line)
    if read_amount(row.amount) is some(amount) and amount > 0 {
      ledger.push(Charge { unit, amount, due: row.due, paid: row.paid })
    } else {
      fail BadLine {
        line,
        reason: "expected an amount above 0 and below a billion, in at most 2 decimal places",
      }
    }
  })

  ledger
}

// The rest says what the rule on arrears means, for the claims. It uses none of the code above.

pub spec fn owes_too_much(unit: Text, ledger: [Charge], rule: ArrearsRule, meeting: Date) -> Bool {
  cents_overdue(unit, ledger, rule, meeting) > rule.more_than.amount.units
}

spec fn cents_overdue(unit: Text, ledger: [Charge], rule: ArrearsRule, meeting: Date) -> Int {
  ledger.sum(charge => {
    is_late = time.days_between(charge.due, meeting) >= rule.days_late
    is_unpaid = if charge.paid is some(day) { meeting < day } else { true }
    if charge.unit == unit and is_late and is_unpaid { charge.amount.units } else { 0 }
  })
}
