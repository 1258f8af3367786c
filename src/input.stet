// What the readers of the input files have in common.
import csv
import unicode

pub data BadLine { line: Int, reason: Text }

// Gives each person one spelling across all the files, so that the count can compare names by `==`.
pub type People { spellings: Map<Text, Text> }

pub fn People.new() -> People { People { spellings: Map() } }

// Returns the name as it was first written, whatever its case and spacing are here.
pub fn People.identify(edit self, name: Str, line: Int) -> Text {
  spelling = unicode.words(name).join(" ")
  if spelling.is_empty() { fail BadLine { line, reason: "a name is blank" } }

  @spellings.get_or_insert(unicode.name_key(spelling), spelling)
}

// Passes each row of a CSV file to `handle`, with its line number.
pub fn each_row<T: csv.Csv + Owned>(text: Str, handle: fn(T, Int) fails BadLine) {
  {
    var reader = csv.named_reader(text, ',')
    reader.rename_columns(name => name.trim())
    for column in csv.column_names<T>() {
      if not reader.names.has(column) {
        fail BadLine { line: 1, reason: "expected a column named {column}" }
      }
    }

    while reader.next() {
      if reader.row.all(cell => cell.is_blank()) { continue }
      handle(reader.decode<T>(csv.RecordOptions { trim_cells: true }), reader.line)
    }
  } catch e {
    fail match e {
      csv.ParseError(error) => BadLine { line: error.line, reason: "{error.kind.message()}" }
      csv.RecordError(error) => BadLine {
        line: error.line,
        reason: "{error.column} {error.message}",
      }
      BadLine(error) => error
    }
  }
}
