import csv
import unicode

fn roll_of(rows: Str) -> Roll {
  var people = People()
  read_roll("unit,building,share,owners\n{rows}", edit people)
}

test "a share keeps every digit" {
  roll = roll_of("1,East,123456789.123456789,Ann; Al\n2,West,1,Bo\n3,East,1,Cy")
  expect roll["1"] == Unit { building: "East", share: 123456789.123456789, owners: ["Ann", "Al"] }
  expect buildings(roll) == ["East", "West"]
}

test "an owner is the same person however the name is typed" {
  roll = roll_of("1,East,1,Zoë Lee\n2,East,1,ZOE\u{308}\u{a0} lee; zoë lee")
  expect roll["2"].owners == ["Zoë Lee"]
}

test "a bad row is refused, with its line" {
  (row, reason) = each(
    ("1,West,1,Bo", "unit 1 is listed twice"),
    (",East,1,Bo", "the unit is blank"),
    ("\u{200b},East,1,Bo", "the unit is blank"),
    ("2,,1,Bo", "the building is blank"),
    ("2,\u{200b},1,Bo", "the building is blank"),
    ("2,East,1, ; ", "unit 2 has no owner"),
    ("2,East,4000000000,Bo", "the shares add up to more than four billion"),
    ("2,East,1,Bo,Cy", "expected 4 cells, but found 5"),
  )
  expect roll_of("1,East,1,Ann\n{row}") fails BadLine { line: 3, reason }
}

test "a share that can't be held exactly is refused" {
  share = each("0", "-1", "", "NaN", "1/3", "5%", "0.3333333333", "99999999999999999999")
  expect roll_of("1,East,{share},Ann") fails BadLine { line: 2, .. }
}

expect roll_of("") fails BadLine { line: 1, reason: "no units follow the header" }

test "quotes that follow a space don't become part of a name" {
  expect roll_of(each(`1, East, 1, "Ann; Al"`, `1, "East", 1, Ann`)) fails BadLine {
    line: 2,
    reason: "a cell has a space before its opening quote",
  }
}

data PlainRow { unit: Text, building: Text, share: Text, owners: Text }
PlainRow is csv.Csv

test "Python reads a cell as the meeting's files are read, or refuses it as they do" {
  var cells: List<Text> = ["1", "East", "2", "Ann"]
  (column, quote) = (each(0..4), each("", `"`))
  (before, after) = (each("", " ", "\t", "\u{a0}"), each("", " "))
  cells[column] = "{before}{quote}{cells[column]}{quote}{after}"
  text = "unit,building,share,owners\n{cells.join(",")}"

  var expected = List<Text>()
  input.each_row<PlainRow>(text, (row, _) => {
    for cell in [row.unit, row.building, row.share, row.owners] {
      expected.push(unicode.trim(cell))
    }
  }) catch refused {
    expect Legacy.read_roll(text) fails BadLine { line: refused.line, .. }
    return
  }

  row = Legacy.read_roll(text)[0]
  expect [row.id, row.building, row.share] + row.owners == expected
}
