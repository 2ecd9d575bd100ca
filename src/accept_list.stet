// Reads the list of records whose findings have already been looked at.
import ./entries
import ./names { Name }
import ./records
import ./syntax { Invalid }
import ./zones { RecordKey }

// Reads lines such as `cpanel A`. A comment starts with # or ;.
pub fn parse(file: [u8], domain: Name) -> Set<RecordKey> {
  var to_accept = Set<RecordKey>(), number = 0
  for line in syntax.lines(file) {
    number += 1
    parsed = parse_line(line, domain) catch e { fail e.at(number) }
    if parsed is some(key) { to_accept.add(key) }
  }

  to_accept
}

fn parse_line(line: [u8], domain: Name) -> RecordKey? {
  words = entries.split_line(before_hash(line))
  if words.is_empty() { return none }

  [name_word, type_word] = words
    else fail Invalid { message: "expected a name and a type, such as cpanel A" }
  owner = parse_name(name_word, domain)
  kind = records.parse_kind(type_word) else fail records.not_compared(type_word)
  RecordKey { owner, kind: zones.served_kind(kind, owner, domain) }
}

// Cuts a line at its first # that isn't escaped.
fn before_hash(line: [u8]) -> [u8] {
  var is_escaped = false
  for at, byte in line {
    if byte == '#' and not is_escaped { return line[..at] }
    is_escaped = byte == '\\' and not is_escaped
  }

  line
}

// A report writes its names in full with no final dot, and those can be copied to the list.
fn parse_name(word: [u8], domain: Name) -> Name {
  full = names.parse_full(word)
  if full.is_within(domain) { full } else { names.parse(word, domain) }
}
