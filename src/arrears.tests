import ./fixtures { arrears_rule }
import ./names { People }

fn two_units() -> Roll {
  var people = People()
  roll.read_roll("unit,building,share,owners\nA,E,1,Ann\nB,E,1,Ann", edit people)
}

fn ledger_of(rows: [Str]) -> List<Charge> {
  read_ledger("unit,amount,due,paid\n{rows.join("\n")}", two_units())
}

test "each row is one charge, even if two are identical" {
  row = "A,300,2027-01-01,"
  ledger = ledger_of([row, row, ",,,", " B , 999999999.99 , 2027-01-02 , 2027-01-03 "])
  expect ledger.map(charge => "{charge.unit} {charge.amount} {charge.due}")
    == ["A 300.00 2027-01-01", "A 300.00 2027-01-01", "B 999999999.99 2027-01-02"]
  expect ledger.map(charge => charge.paid) == [none, none, Date.of(2027, 1, 3)]
}

test "a bad amount is refused, even on a charge that was paid" {
  amount = each("", "0", "-5", "10.005", "1.500", "1000000000", "$5", `"1,500"`)
  expect ledger_of(["A,0.01,2027-01-01,", "B,{amount},2027-01-01,2027-01-02"]) fails BadLine {
    line: 3,
    reason: "expected an amount above 0 and below a billion, in at most 2 decimal places",
  }
}

test "an unknown unit or a bad date is refused, with its line" {
  (row, reason) = each(
    ("a,5,2027-01-01,", "unit a isn't on the roll"),
    ("A,5,2027-02-30,", "due must be a date, such as 2026-01-02"),
    ("A,5,,", "due must be a date, such as 2026-01-02"),
    ("A,5,2027-01-01,yes", "paid must be a date, such as 2026-01-02"),
    (
      "A,5,2027-01-01,\"\nB,5,2027-01-01,\"",
      "a cell holds a line break, so look for a stray quote",
    ),
  )
  expect ledger_of([row]) fails BadLine { line: 2, reason }
}

// Lists the units that are suspended at a meeting on 31 March, with their overdue sums.
fn suspended(rows: [Str], days_late: Size = 30, more_than: Amount = 500) -> Text {
  rule = arrears_rule(reduce_quorum: true, reduce_approval: true, days_late, more_than)
  meeting = Date.of(2027, 3, 31) else panic("that's a date")
  found = find_suspended(ledger_of(rows), rule, two_units(), meeting)
  found.map((unit, sum) => "{unit} {sum}").join(", ")
}

test "a charge is overdue once it's late by the bylaws' days" {
  expect suspended(["A,900,{each("2027-03-01", "0001-01-01")},"]) == "A 900.00"
  expect suspended(["A,900,{each("2027-03-02", "9999-12-31")},"]) == ""
  expect suspended(["A,900,2027-03-31,", "B,900,2027-04-01,"], days_late: 0) == "A 900.00"
}

test "a charge can be paid up to the day of the meeting" {
  expect suspended(["A,900,2027-01-01,{each("2026-12-01", "2027-03-31")}"]) == ""
  expect suspended(["A,900,2027-01-01,2027-04-01"]) == "A 900.00"
}

test "a unit's own overdue charges have to add up to more than the bylaws' amount" {
  on_the_line: List<Str> = ["A,499.9,2027-01-01,", "B,500,2027-01-01,", "A,0.10,2027-02-01,"]
  expect suspended(on_the_line) == ""
  expect suspended(on_the_line + ["A,0.01,2027-03-01,", "A,75,2027-03-02,"]) == "A 500.01"
  expect suspended(["B,0.01,2027-01-01,"], more_than: 0) == "B 0.01"
  expect suspended([], more_than: 0) == ""
}

test "the units come in the roll's order, and a sum may pass a billion" {
  largest = "B,999999999.99,2027-01-01,"
  expect suspended([largest, largest, "A,501,2027-01-01,"]) == "A 501.00, B 1999999999.98"
}
