// What each entry of a zone file says, before its names and its value are read.
import ./entries { Entry }
import ./names { Name }
import ./syntax { Invalid, quote }

const time_characters = ascii_set("0123456789smhdwSMHDW")

// A record with no owner has that of the one before it.
pub type Statement =
  | origin(List<u8>)
  | default_time_to_live
  | record(owner: List<u8>?, type_name: Text, value: List<List<u8>>)

// Some providers leave the final dot off the domain's name in $ORIGIN and in the SOA record, where
// it can't have been meant as a relative name. `known` is the domain, or may be a name below it.
pub fn parse_top_name(word: [u8], origin: Name, known: Name) -> Name {
  full = names.parse_full(word)
  is_full = full == origin or (full.depth() >= 2 and known.is_within(full))
  if is_full { full } else { names.parse(word, origin) }
}

pub fn parse(entry: Entry) -> Statement {
  first = entry.words[0]
  if first.starts_with("$") { return parse_directive(first, entry.words[1..]) }

  var at = if entry.is_indented { 0 } else { 1 }
  while at < entry.words.size and is_class_or_time(entry.words[at]) { at += 1 }
  type_word = entry.words.get(at) else fail Invalid { message: "the record has no type" }
  owner: List<u8>? = if entry.is_indented { none } else { first }
  :record(owner, type_word.utf8_lossy().upper_ascii(), entry.words[at + 1..])
}

fn parse_directive(directive: [u8], words: [List<u8>]) -> Statement {
  if directive.equals_no_case_ascii("$ORIGIN") {
    [name] = words else fail Invalid { message: "$ORIGIN needs one name" }
    return :origin(name)
  }

  if directive.equals_no_case_ascii("$TTL") {
    if words.size != 1 or not is_time(words[0]) { fail Invalid { message: "$TTL needs one time" } }
    return :default_time_to_live
  }

  fail Invalid { message: "{quote(directive)} isn't supported, so write its records out in full" }
}

fn is_class_or_time(word: [u8]) -> Bool { word.equals_no_case_ascii("IN") or is_time(word) }

// A time to live, such as 300 or 1h30m.
fn is_time(word: [u8]) -> Bool {
  word.first() is some('0'..='9') and word.all(byte => time_characters.has(byte))
}
