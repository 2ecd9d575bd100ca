// Tells apart the texts at one name that are compared alike, though a server sends each of them.
import ./names { Name }
import ./records { Kind, Record, Strings }

// Gives each text its count of twins, so that only an exact repeat has the same value as another.
pub fn number_twins(edit listed: [Record]) {
  var numbering = Numbering { numbers: Map() }
  for edit record in listed {
    [:txt(text, _)] = record.value.fields else continue
    twins = numbering.add((record.owner, record.kind, text), record.strings)
    if twins > 0 { record.value.fields[0] = :txt(text, twins) }
  }
}

type Key = (Name, Kind, Text)

// For each text of a name and a type, the ways in which it has been written, numbered from 0.
type Numbering { numbers: Map<Key, Map<Strings, Size>> }
  claim every _, alike in @numbers {
    every one, number in alike {
      number < alike.size and every other, same in alike { same != number or other == one }
    }
  }

spec fn Numbering.number(self, key: Key, strings: Strings) -> Size? {
  (try @numbers.get(key)).get(strings)
}

fn Numbering.add(edit self, key: Key, strings: Strings) -> Size {
  claim @number(key, strings) == result
  claim every earlier: Strings {
    if (old self).number(key, earlier) is some(number) {
      (number == result) == (earlier == strings)
    }
  }

  claim every any_key: Key, earlier: Strings {
    if (old self).number(any_key, earlier) is some(number) { @number(any_key, earlier) == number }
  }

  edit alike = @numbers.get_or_insert(key, Map())
  next = alike.size
  alike.get_or_insert(strings, next)
}
