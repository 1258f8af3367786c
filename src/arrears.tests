import ./input { People }

fn ledger_of(rows: [Str]) -> List<Charge> {
  var people = People()
  units = roll.read_roll("unit,building,share,owners\nA,E,1,Ann\nB,E,1,Ann", edit people)
  read_ledger("unit,amount,due,paid\n{rows.join("\n")}", units)
}

test "each row is one charge, even if two are identical" {
  row = "A,300,2027-01-01,"
  ledger = ledger_of([row, row, ",,,", " B , 999999999.99 , 2027-01-02 , 2027-01-03 "])
  expect ledger.map(charge => "{charge.unit} {charge.amount} {charge.due}")
    == ["A 300.00 2027-01-01", "A 300.00 2027-01-01", "B 999999999.99 2027-01-02"]
  expect ledger.map(charge => charge.paid) == [none, none, Date.of(2027, 1, 3)]
}

test "a bad amount is refused, even on a charge that was paid" {
  amount = each("", "0", "-5", "10.005", "1.500", "1000000000", "$5", `"1,500"`)
  expect ledger_of(["A,0.01,2027-01-01,", "B,{amount},2027-01-01,2027-01-02"]) fails BadLine {
    line: 3,
    reason: "expected an amount above 0 and below a billion, in at most 2 decimal places",
  }
}

test "an unknown unit or a bad date is refused, with its line" {
  (row, reason) = each(
    ("a,5,2027-01-01,", "unit a isn't on the roll"),
    ("A,5,2027-02-30,", "due must be a date, such as 2026-01-02"),
    ("A,5,,", "due must be a date, such as 2026-01-02"),
    ("A,5,2027-01-01,yes", "paid must be a date, such as 2026-01-02"),
    (
      "A,5,2027-01-01,\"\nB,5,2027-01-01,\"",
      "a cell holds a line break, so look for a stray quote",
    ),
  )
  expect ledger_of([row]) fails BadLine { line: 2, reason }
}
