// The ids by which the files refer to units, buildings and motions.
import unicode

// An id as a file gives it. Decoding one drops the spaces around it, so no reader has to.
pub type Id { pub readonly text: Text }

// Python has already stripped the roll's ids, and it takes the four separators of ASCII for spaces
// too.
pub fn Id.new(typed: Str) -> Id {
  Id { text: unicode.trim_where(typed, c => c.is_space() or c is '\u{1c}'..='\u{1f}') }
}

pub Id is StandIn {
  fn stand_in(self) -> Text { @text }
  fn from_stand_in(take typed: Text) -> Id? { Id(typed) }
}

pub fn texts_of(ids: [Id]) -> List<Text> { ids.map(id => id.text) }
