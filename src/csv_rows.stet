// Reads the rows of a meeting's CSV files, and says on which line one is wrong.
import csv

pub data BadLine { line: Int, reason: Text }

// Passes each row of a CSV file to `handle`, with its line number.
pub fn each_row<T: csv.Csv + Owned>(text: Str, handle: fn(T, Int) fails BadLine) {
  {
    // This sees each row first, before it's trimmed, skipped or refused for its number of cells.
    var ahead = csv.reader(text, ',')
    _ = next_on_one_line(edit ahead)

    var reader = csv.named_reader(text, ',')
    reader.rename_columns(name => name.trim())
    for column in csv.column_names<T>() {
      if not reader.names.has(column) {
        fail BadLine { line: 1, reason: "expected a column named {column}" }
      }
    }

    while next_on_one_line(edit ahead) and reader.next() {
      if reader.row.all(cell => cell.is_blank()) { continue }
      handle(reader.decode<T>(csv.RecordOptions { trim_cells: true }), reader.line)
    }
  } catch e {
    fail match e {
      csv.ParseError(error) => BadLine { line: error.line, reason: "{error.kind.message()}" }
      csv.RecordError(error) => BadLine {
        line: error.line,
        reason: "{error.column} {error.message}",
      }
      BadLine(error) => error
    }
  }
}

// Reads a row, if there's one left. CSV allows line breaks between quotes, but then two stray
// quotes would hide the rows between them in one cell.
fn next_on_one_line(edit reader: csv.Reader) -> Bool {
  has_line_break = {
    if not reader.next() { return false }
    reader.row.any(cell => cell.has('\n') or cell.has('\r'))
  } catch error {
    if error.line == reader.line { fail error }
    true  // The row ran past its first line before it went wrong.
  }

  if has_line_break {
    fail BadLine {
      line: reader.line,
      reason: "a cell holds a line break, so look for a stray quote",
    }
  }

  true
}
