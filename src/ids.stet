// The ids by which the files refer to units, buildings and motions.
import unicode

// The id of a unit, a building or a motion, without the spaces around it. Python has already
// stripped the roll's, and it takes the four separators of ASCII for spaces too.
pub fn trim_id(text: Str) -> Text {
  unicode.trim_where(text, c => c.is_space() or c is '\u{1c}'..='\u{1f}')
}
