// What the readers of the input files have in common.
import csv
import unicode

pub data BadLine { line: Int, reason: Text }

// Gives each person one spelling across all the files, so that the count can compare names by `==`.
pub type People { spellings: Map<Text, Text> }

pub fn People.new() -> People { People { spellings: Map() } }

// Returns the name as it was first written, however it's typed here.
pub fn People.identify(edit self, name: Str, line: Int) -> Text {
  key = spelling_key(name)
  if key.is_empty() { fail BadLine { line, reason: "a name is blank" } }

  @spellings.get_or_insert(key, unicode.words(name).join(" "))
}

// The people whom a cell names between its semicolons, in order and each once.
pub fn People.identify_all(edit self, cell: Str, line: Int) -> List<Text> {
  var named = Set<Text>()
  for name in cell.split(';') {
    if not name.is_blank() { named.add(@identify(name, line)) }
  }

  named.keys()
}

// Two texts have the same key if a reader would take them for the same spelling. Case, spaces,
// invisible characters and the style of a hyphen or an apostrophe don't count, but accents do.
pub fn spelling_key(text: Str) -> Text {
  var plain = ""
  for c in text.chars {
    if plain_char(c) is some(kept) { plain.push_char(kept) }
  }

  // Turkish pairs ı with I and i with İ, which `name_key` doesn't know.
  unicode.name_key(plain).replace("ı", "i").replace("i\u{307}", "i")
}

fn plain_char(c: Char) -> Char? {
  if c.is_space() or unicode.is_default_ignorable(c) { return none }
  if c is '‘' | '’' | '‛' | 'ʼ' | 'ʻ' | '′' | '＇' { return '\'' }

  // An accent by itself is typed for an apostrophe too, even in its Greek or full-width form.
  if c is '´' | '`' | '\u{384}' | '\u{1fef}' | '\u{1ffd}' | '\u{ff40}' { return '\'' }

  // The minus signs and the swung dash are the dashes outside the category below.
  if c is '−' | '⁻' | '₋' | '⁓' { return '-' }

  match unicode.category(c) {
    :control => none
    :dash_punctuation => '-'
    else => c
  }
}

// The id of a unit, a building or a motion, without the spaces around it. Python has already
// stripped the roll's, and it takes the four separators of ASCII for spaces too.
pub fn trim_id(text: Str) -> Text {
  unicode.trim_where(text, c => c.is_space() or c is '\u{1c}'..='\u{1f}')
}

// Passes each row of a CSV file to `handle`, with its line number.
pub fn each_row<T: csv.Csv + Owned>(text: Str, handle: fn(T, Int) fails BadLine) {
  {
    // This sees each row first, before it's trimmed, skipped or refused for its number of cells.
    var ahead = csv.reader(text, ',')
    _ = next_on_one_line(edit ahead)

    var reader = csv.named_reader(text, ',')
    reader.rename_columns(name => name.trim())
    for column in csv.column_names<T>() {
      if not reader.names.has(column) {
        fail BadLine { line: 1, reason: "expected a column named {column}" }
      }
    }

    while next_on_one_line(edit ahead) and reader.next() {
      if reader.row.all(cell => cell.is_blank()) { continue }
      handle(reader.decode<T>(csv.RecordOptions { trim_cells: true }), reader.line)
    }
  } catch e {
    fail match e {
      csv.ParseError(error) => BadLine { line: error.line, reason: "{error.kind.message()}" }
      csv.RecordError(error) => BadLine {
        line: error.line,
        reason: "{error.column} {error.message}",
      }
      BadLine(error) => error
    }
  }
}

// Reads a row, if there's one left. CSV allows line breaks between quotes, but then two stray
// quotes would hide the rows between them in one cell.
fn next_on_one_line(edit reader: csv.Reader) -> Bool {
  has_line_break = {
    if not reader.next() { return false }
    reader.row.any(cell => cell.has('\n') or cell.has('\r'))
  } catch error {
    if error.line == reader.line { fail error }
    true  // The row ran past its first line before it went wrong.
  }

  if has_line_break {
    fail BadLine {
      line: reader.line,
      reason: "a cell holds a line break, so look for a stray quote",
    }
  }

  true
}
