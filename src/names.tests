// These are different people, though some of their names are close.
const names: List<Text> = [
  "Mary-Ann O'Neil",
  "Mary-Ann O'Neill",
  "René Lee",
  "Rene Lee",
  "Lee Rene",
  "İpek Yılmaz",
  "Jon Weiß",
  "Νίκος Παππάς",
  "דנה לוי",
  "李 明",
]

fn is_one_person(a: Str, b: Str) -> Bool {
  var people = People()
  first = people.identify(a, 1)
  people.identify(b, 2) == first
}

// Every character that has a Unicode property.
fn chars_that_are(property: Str) -> List<Char> {
  ranges = unicode.property_ranges(property) else panic("that's a property")
  var chars = List<Char>()
  for range in ranges.chunks(2) {
    for code in range[0]..=range[1] {
      chars.push(Char.of(u32(code)) else panic("it's no surrogate"))
    }
  }

  chars
}

test "people with different names stay apart" {
  (a, b) = (each(names), each(names))
  expect is_one_person(a, b) == (a == b)
}

test "a name is the same in any case" {
  name = each(names)
  for retyped in [unicode.upper(name), unicode.lower(name), unicode.nfd(name)] {
    expect is_one_person(name, retyped)
  }
}

expect is_one_person("İPEK", "ipek")

test "nothing invisible changes a name, wherever it is" (which: u8, place: u8, mark: u16) {
  name = unicode.nfd(names[Int(which) % names.size])
  marks = chars_that_are("Default_Ignorable_Code_Point")
  var chars = name.char_list()
  chars.insert(Int(place) % (chars.size + 1), marks[Int(mark) % marks.size])
  expect is_one_person(name, chars.map(c => "{c}").join(""))
}

test "spaces never count in a name, which keeps its first spelling" (
  which: u8,
  gaps: List<(u8, u8)>,
) {
  name = names[Int(which) % names.size]
  spaces = chars_that_are("White_Space")
  var chars = unicode.nfd(name).replace(" ", "").char_list()
  for (place, style) in gaps {
    chars.insert(Int(place) % (chars.size + 1), spaces[Int(style) % spaces.size])
  }

  var people = People()
  expect people.identify(name, 1) == name
  expect people.identify(chars.map(c => "{c}").join(""), 2) == name
}

test "what can't be seen is no name, and no word of one" {
  for mark in chars_that_are(each("Default_Ignorable_Code_Point", "Cc", "White_Space")) {
    expect is_one_person("Ann Lee", "{mark} Ann {mark} Lee{mark}")
    expect is_one_person("Ann Lee", "{mark}") fails BadLine { line: 2, reason: "a name is blank" }
  }
}

// The marks that people type for an apostrophe, and every other form that Unicode has of them.
fn apostrophes() -> List<Char> {
  typed = "'`\u{b4}\u{2bb}\u{2bc}\u{2018}\u{2019}\u{201b}\u{2032}".char_list()
  forms = Set.of(typed.map(c => unicode.nfkd("{c}")))
  marks().filter(c => forms.has(unicode.nfkd("{c}")))
}

fn marks() -> List<Char> {
  chars_that_are("P") + chars_that_are("S") + chars_that_are("Lm")
}

test "a name is the same with any style of space, hyphen or apostrophe" {
  (plain, styles) =
    each((" ", chars_that_are("White_Space")), ("-", chars_that_are("Dash")), ("'", apostrophes()))
  for style in styles {
    expect is_one_person(names[0], names[0].replace(plain, "{style}"))
  }
}

test "no other mark passes for a hyphen or an apostrophe" {
  (plain, styles) = each(("-", chars_that_are("Dash")), ("'", apostrophes()))
  for mark in marks() {
    expect is_one_person("A{plain}B", "A{mark}B") == styles.has(mark)
  }
}
