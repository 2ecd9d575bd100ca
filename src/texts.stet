// Tells apart the texts at one name that are compared alike, though a server sends each of them.
import ./names { Name }
import ./records { Kind, Value }

// The strings of a text, byte for byte as a server sends them.
pub type Strings = List<List<u8>>

// For each text of a name and a type, the ways in which it has been written, numbered from 0.
pub type Numbering { numbers: Map<(Name, Kind, Text), Map<Strings, Size>> }

pub fn Numbering.new() -> Numbering { Numbering { numbers: Map() } }

// Returns the value of a record with this text. Only an exact repeat gets the same one again.
pub fn Numbering.value(
  edit self,
  take owner: Name,
  kind: Kind,
  text: Str,
  strings: Strings,
) -> Value {
  edit alike = @numbers.get_or_insert((owner, kind, text), Map())
  next = alike.size
  Value { fields: [:txt(text, alike.get_or_insert(strings, next))] }
}
