// The ledger of charges, and the units that lose their votes for being behind on them.
import csv
import time { Date }
import ./input { BadLine }
import ./roll { Roll }

pub type Money = Decimal(2)

// What a file may give. A unit's charges can add up to more.
pub type Amount = Money where 0 <= it < 1_000_000_000

pub fn read_amount(text: Str) -> Amount? {
  // A third place is refused even if it's 0, since "1.500" may mean fifteen hundred.
  if text.cut('.') is (_, some(places)) and places.size > 2 { return none }
  Amount.of(try Money.read(text))
}

pub data Charge { unit: Text, amount: Amount, due: Date, paid: Date? }

data ChargeRow { unit: Text, amount: Text, due: Date, paid: Date? }
ChargeRow is csv.Csv

pub fn read_ledger(text: Str, roll: Roll) -> List<Charge> {
  var ledger = List<Charge>()
  input.each_row<ChargeRow>(text, (row, line) => {
    if not roll.has(row.unit) {
      fail BadLine { line, reason: "unit {row.unit} isn't on the roll" }
    }

    if read_amount(row.amount) is some(amount) and amount > 0 {
      ledger.push(Charge { unit: row.unit, amount, due: row.due, paid: row.paid })
    } else {
      fail BadLine {
        line,
        reason: "expected an amount above 0 and below a billion, in at most 2 decimal places",
      }
    }
  })

  ledger
}
