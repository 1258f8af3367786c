// Decides when two spellings are one person's name.
import unicode
import ./csv_rows { BadLine }

// Gives each person one spelling across all the files, so that the count can compare names by `==`.
pub type People { spellings: Map<Text, Text> }

pub fn People.new() -> People { People { spellings: Map() } }

// Returns the name as it was first written, however it's typed here.
pub fn People.identify(edit self, name: Str, line: Int) -> Text {
  key = spelling_key(name)
  if key.is_empty() { fail blank_name(line) }

  @spellings.get_or_insert(key, unicode.words(name).join(" "))
}

// The people whom these names stand for, in order and each once. A blank name is refused.
pub fn People.identify_each(edit self, names: [Str], line: Int) -> List<Text> {
  var named = Set<Text>()
  for name in names { named.add(@identify(name, line)) }
  named.keys()
}

// The same for a cell of a meeting's file, whose blanks between semicolons are skipped. A
// zero-width space is a blank here. On the roll it's refused, since Python splits that cell and
// skips only white space.
pub fn People.identify_in_cell(edit self, cell: Str, line: Int) -> List<Text> {
  @identify_each(cell.split(';').filter(name => not name.is_blank()), line)
}

// A ballot needs a voter, though a proxy's row may have no signer.
pub fn People.identify_voters(edit self, cell: Str, line: Int) -> List<Text> {
  voters = @identify_in_cell(cell, line)
  if voters.is_empty() { fail blank_name(line) }
  voters
}

fn blank_name(line: Int) -> BadLine { BadLine { line, reason: "a name is blank" } }

// Two texts have the same key if a reader would take them for the same spelling. Case, spaces,
// invisible characters and the style of a hyphen or an apostrophe don't count, but accents do.
pub fn spelling_key(text: Str) -> Text {
  var plain = ""
  for c in text.chars {
    if plain_char(c) is some(kept) { plain.push_char(kept) }
  }

  // Turkish pairs ı with I and i with İ, which `name_key` doesn't know.
  unicode.name_key(plain).replace("ı", "i").replace("i\u{307}", "i")
}

fn plain_char(c: Char) -> Char? {
  if c.is_space() or unicode.is_default_ignorable(c) { return none }
  if c is '‘' | '’' | '‛' | 'ʼ' | 'ʻ' | '′' | '＇' { return '\'' }

  // An accent by itself is typed for an apostrophe too, even in its Greek or full-width form.
  if c is '´' | '`' | '\u{384}' | '\u{1fef}' | '\u{1ffd}' | '\u{ff40}' { return '\'' }

  // The minus signs and the swung dash are the dashes outside the category below.
  if c is '−' | '⁻' | '₋' | '⁓' { return '-' }

  match unicode.category(c) {
    :control => none
    :dash_punctuation => '-'
    else => c
  }
}
