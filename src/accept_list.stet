// The list of records whose findings have already been looked at.
import ./entries
import ./findings { Change, Finding }
import ./names { Name }
import ./records
import ./syntax { Invalid }
import ./zones { RecordKey }

// Reads lines such as `cpanel A`. A comment starts with # or ;.
pub fn parse(file: [u8], domain: Name) -> Set<RecordKey> {
  var listed = Set<RecordKey>(), number = 0
  for line in syntax.lines(file) {
    number += 1
    parsed = parse_line(line, domain) catch e { fail e.at(number) }
    if parsed is some(key) { listed.add(key) }
  }

  listed
}

fn parse_line(line: [u8], domain: Name) -> RecordKey? {
  words = entries.split_line(before_hash(line))
  if words.is_empty() { return none }

  [name_word, type_word] = words
    else fail Invalid { message: "expected a name and a type, such as cpanel A" }
  owner = parse_name(name_word, domain)
  kind = records.parse_kind(type_word) else fail records.not_compared(type_word)
  RecordKey { owner, kind: zones.served_kind(kind, owner, domain) }
}

// Cuts a line at its first # that isn't escaped.
fn before_hash(line: [u8]) -> [u8] {
  var is_escaped = false
  for at, byte in line {
    if byte == '#' and not is_escaped { return line[..at] }
    is_escaped = byte == '\\' and not is_escaped
  }

  line
}

// A report writes its names in full with no final dot, and those can be copied to the list.
fn parse_name(word: [u8], domain: Name) -> Name {
  full = names.parse_full(word)
  if full.is_within(domain) { full } else { names.parse(word, domain) }
}

// One list serves many domains, so a record that's safe to drop from most may carry one's mail.
fn covers(listed: Set<RecordKey>, finding: Finding) -> Bool {
  listed.has(finding.cause()) and finding.severity() is not :lost_mail
}

fn meets_dead_end(change: Change, dead_ends: Set<Name>) -> Bool {
  change.kind.is_address() and dead_ends.has(change.name)
}

fn accepts(listed: Set<RecordKey>, dead_ends: Set<Name>, finding: Finding) -> Bool {
  covers(listed, finding) and not finding.changes.any(change => meets_dead_end(change, dead_ends))
}

// Returns the findings that still count, and then those that are accepted. Each keeps its order.
pub fn set_aside(
  listed: Set<RecordKey>,
  dead_ends: Set<Name>,
  take found: List<Finding>,
) -> (List<Finding>, List<Finding>) {
  claim if listed.is_empty() { identical(result.0, old found) and result.1.is_empty() }
  claim identical(result.0, (old found).filter(finding => not accepts(listed, dead_ends, finding)))
  claim identical(result.1, (old found).filter(finding => accepts(listed, dead_ends, finding)))
  claim if findings.is_worst_first(old found) {
    findings.is_worst_first(result.0) and findings.is_worst_first(result.1)
  }

  accepted = found.filter(finding => accepts(listed, dead_ends, finding))
  found.retain(finding => not accepts(listed, dead_ends, finding))
  (found, accepted)
}

// The dead ends that keep a finding from being accepted, where nothing else would.
pub fn obstacles(listed: Set<RecordKey>, dead_ends: Set<Name>, found: [Finding]) -> Set<Name> {
  var hosts = Set<Name>()
  for finding in found {
    if not covers(listed, finding) { continue }

    for change in finding.changes {
      if meets_dead_end(change, dead_ends) { hosts.add(change.name) }
    }
  }

  hosts
}
