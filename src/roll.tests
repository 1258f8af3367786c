import csv
import unicode

fn roll_of(rows: Str) -> Roll {
  var people = People()
  read_roll("unit,building,share,owners\n{rows}", edit people)
}

test "a share keeps every digit" {
  roll = roll_of("1,East,123456789.123456789,Ann; Al\n2,West,1,Bo\n3,East,1,Cy")
  expect roll["1"]
    == Unit { building: "East", share: 123456789.123456789, owners: ["Ann", "Al"], line: 2 }
  expect buildings(roll) == ["East", "West"]
}

test "an owner is the same person however the name is typed" {
  roll = roll_of("1,East,1,Zoë Lee\n2,East,1,ZOE\u{308}\u{a0} lee; zoë lee")
  expect roll["2"].owners == ["Zoë Lee"]
}

test "a bad row is refused, with its line" {
  (row, reason) = each(
    ("1,West,1,Bo", "unit 1 is listed twice"),
    (",East,1,Bo", "the unit is blank"),
    ("\u{200b},East,1,Bo", "the unit is blank"),
    ("2,,1,Bo", "the building is blank"),
    ("2,\u{200b},1,Bo", "the building is blank"),
    ("2,East,1, ; ", "unit 2 has no owner"),
    ("2,East,1,Bo;\u{200b}", "a name is blank"),
    ("2,East,4000000000,Bo", "the shares add up to more than four billion"),
    ("2,East,1,Bo,Cy", "expected 4 cells, but found 5"),
  )
  expect roll_of("1,East,1,Ann\n{row}") fails BadLine { line: 3, reason }
}

test "a space anywhere in an id makes no other unit or building" {
  (at, space) = (each(1..4), each(" ", "\t", "\u{a0}", "\u{3000}"))
  spaced = "{"East"[..at]}{space}{"East"[at..]}"
  (row, reason) = each(
    ("{spaced},West,1,Bo", "unit {spaced} is listed twice"),
    ("2,{spaced},1,Bo", "building {spaced} is spelled differently on line 2, as East"),
  )
  expect roll_of("East,East,1,Ann\n{row}") fails BadLine { line: 3, reason }
}

test "a share that can't be held exactly is refused" {
  share = each("0", "-1", "", "NaN", "1/3", "5%", "0.3333333333", "99999999999999999999")
  expect roll_of("1,East,{share},Ann") fails BadLine { line: 2, .. }
}

expect roll_of("") fails BadLine { line: 1, reason: "no units follow the header" }

test "quotes that follow a space don't become part of a name" {
  expect roll_of(each(`1, East, 1, "Ann; Al"`, `1, "East", 1, Ann`)) fails BadLine {
    line: 2,
    reason: "a cell has a space before its opening quote",
  }
}

data PlainRow { unit: Text, building: Text, share: Text, owners: Text }
PlainRow is csv.Csv

test "Python reads a cell as the meeting's files are read, or refuses it as they do" {
  var cells: List<Text> = ["1", "East", "2", "Ann"]
  (column, quote) = (each(0..4), each("", `"`))
  (before, after) = (each("", " ", "\t", "\u{a0}"), each("", " "))
  cells[column] = "{before}{quote}{cells[column]}{quote}{after}"
  text = "unit,building,share,owners\n{cells.join(",")}"

  var expected = List<Text>()
  csv_rows.each_row<PlainRow>(text, (row, _) => {
    for cell in [row.unit, row.building, row.share, row.owners] {
      expected.push(unicode.trim(cell))
    }
  }) catch refused {
    expect Legacy.read_roll(text) fails BadLine { line: refused.line, .. }
    return
  }

  row = Legacy.read_roll(text)[0]
  expect [row.id, row.building, row.share] + row.owners == expected
}

// Python reads the roll, and Stet reads the meeting's files.
type CsvReader = python | stet

fn units_read(reader: CsvReader, text: Str) -> List<Text> {
  if reader is :python { return Legacy.read_roll(text).map(row => row.id) }

  var units = List<Text>()
  csv_rows.each_row<PlainRow>(text, (row, _) => units.push(row.unit))
  units
}

const line_break: Text = "a cell holds a line break, so look for a stray quote"

table Note      | cell: Str {
  blank         | ""
  word          | "late"
  address       | `"12 Elm St, Apt 3"`
  escaped_quote | `""""`
  ditto         | `"`
}

test "each line is one row, or the first stray quote is reported" (
  reader: CsvReader,
  notes: List<[Note; 2]>,
  is_windows: Bool,
) {
  ending = if is_windows { "\r\n" } else { "\n" }
  var text = "unit,building,share,owners,notes,more{ending}"
  for at, pair in notes {
    text.add("{at},East,1,Ann,{pair[0].cell},{pair[1].cell}{ending}")
  }

  if notes.find_where(pair => pair.has(:ditto)) is some(at) {
    expect units_read(reader, text) fails BadLine { line: at + 2, .. }
  } else {
    expect units_read(reader, text) == List.filled_by(notes.size, at => "{at}")
  }
}

test "a line break anywhere in any cell is refused, with the line where its row begins" {
  var rows: List<List<Text>> = [
    ["unit", "building", "share", "owners", "notes"],
    ["1", "East", "2", "Ann", "late"],
    ["", "", "", "", ""],
  ]
  (row, column, mark) = (each(0..3), each(0..5), each("\n", "\r", "\r\n"))
  cell = rows[row][column]
  at = each(0, cell.size / 2, cell.size)
  rows[row][column] = "\"{cell[..at]}{mark}{cell[at..]}\""

  // A blank line comes before each row, even the header.
  ending = each("\n", "\r\n")
  text = rows.map(cells => "{ending}{cells.join(",")}").join(ending)
  expect units_read(each(CsvReader.all), text) fails BadLine {
    line: 2 * row + 2,
    reason: line_break,
  }
}

test "a stray quote is suggested even where it leaves its row malformed" {
  later_notes = each(`,"`, `"12 Elm St",`, `" ,`)
  text = "unit,building,share,owners,notes,more\n1,East,1,Ann,\",\n2,East,1,Bo,{later_notes}\n"
  expect units_read(each(CsvReader.all), text) fails BadLine { line: 2, reason: line_break }
}

test "stray quotes are found however far apart they are" {
  between = "2,East,1,Bo,\n".repeat(20_000)  // That's more than Python allows in a cell.
  text = "unit,building,share,owners,notes\n1,East,1,Ann,\"\n{between}3,East,1,Cy,\"\n"
  expect units_read(each(CsvReader.all), text) fails BadLine { line: 2, reason: line_break }
}
