// What the readers of the input files have in common.
import unicode

pub data BadLine { line: Int, reason: Text }

// Gives each person one spelling across all the files, so that the count can compare names by `==`.
pub type People { spellings: Map<Text, Text> }

pub fn People.new() -> People { People { spellings: Map() } }

// Returns the name as it was first written, whatever its case and spacing are here.
pub fn People.identify(edit self, name: Str, line: Int) -> Text {
  words = name.char_list().split_where(c => c.is_space()).filter(word => not word.is_empty())
  if words.is_empty() { fail BadLine { line, reason: "a name is blank" } }

  var spelling = ""
  for at, word in words {
    if at > 0 { spelling.push(' ') }
    for c in word { spelling.push_char(c) }
  }

  @spellings.get_or_insert(unicode.name_key(spelling), spelling)
}
