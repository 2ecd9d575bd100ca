// Tells apart the texts at one name that are compared alike, though a server sends each of them.
import ./names { Name }
import ./records { Kind, Value }

// The strings of a text, byte for byte as a server sends them.
pub type Strings = List<List<u8>>

// For each text of a name and a type, the ways in which it has been written, numbered from 0.
pub type Numbering { numbers: Map<(Name, Kind, Text), Map<Strings, Size>> }
  claim every _, alike in @numbers {
    every one, number in alike {
      number < alike.size and every other, same in alike { same != number or other == one }
    }
  }

pub fn Numbering.new() -> Numbering { Numbering { numbers: Map() } }

spec fn Numbering.number(self, key: (Name, Kind, Text), strings: Strings) -> Size? {
  (try @numbers.get(key)).get(strings)
}

// Returns the value of a record with this text. Only an exact repeat gets the same one again.
pub fn Numbering.value(
  edit self,
  take owner: Name,
  kind: Kind,
  text: Str,
  strings: Strings,
) -> Value {
  spec key = (old owner, kind, copy text)
  claim @number(key, strings) == result.twins()
  claim every earlier: Strings {
    if (old self).number(key, earlier) is some(number) {
      (number == result.twins()) == (earlier == strings)
    }
  }

  claim every any_key: (Name, Kind, Text), earlier: Strings {
    if (old self).number(any_key, earlier) is some(number) { @number(any_key, earlier) == number }
  }

  edit alike = @numbers.get_or_insert((owner, kind, text), Map())
  next = alike.size
  Value { fields: [:txt(text, alike.get_or_insert(strings, next))] }
}
