// What the owner should know that isn't a changed answer, and so can't be a finding.
import ./dead_ends
import ./moves { Moves }
import ./names { Name }
import ./records { Field, Value }
import ./terms
import ./texts { is_policy }
import ./zones { RecordKey, Zone }

// `blocking_dead_ends` are those that kept a listed finding from being accepted.
pub fn find(
  before: Zone,
  after: Zone,
  planned: Moves,
  blocking_dead_ends: Set<Name>,
) -> List<Text> {
  moves_not_made(before, after, planned)
    + records_at_dead_ends(after, blocking_dead_ends)
    + lost_key(before, after)
    + strays("new", after)
    + strays("old", before)
}

fn still_points(key: RecordKey, line: Int, server: Str) -> Text {
  "new file, line {line}: {key.owner.text()} {key.kind.text()} still points at {server}"
}

fn records_at_dead_ends(after: Zone, blocking_dead_ends: Set<Name>) -> List<Text> {
  if blocking_dead_ends.is_empty() { return [] }

  after.record_keys().filter(key => dead_ends.pointer_kinds.has(key.kind)).flat_map(key => {
    set = after.records(key.owner, key.kind) else panic("a zone has the records that it lists")
    Set.of(records.hosts(set.values))
      .filter(host => blocking_dead_ends.has(host))
      .map(host => "{still_points(key, set.line, host.text())}, which has lost its address")
      .sorted()
  })
}

// The files can't show which key the registrar's DS record is for, so any of them may matter.
fn lost_key(before: Zone, after: Zone) -> List<Text> {
  kept = Set.of(after.signing_keys.map(key => key.text))
  lost = before.signing_keys.first_where(key => not kept.has(key.text)) else return []
  [
    "old file, line {lost.line}: {before.domain.text()} is signed with a key that the new file lacks, "
      + "so check its DS record at the registrar",
  ]
}

fn strays(side: Str, zone: Zone) -> List<Text> {
  zone.strays.sorted_by(record => (record.owner, Int(record.kind))).map(record => {
    "{side} file, line {record.line}: {record.owner.text()} {record.kind.text()} is outside "
      + "{zone.domain.text()}, so it was ignored"
  })
}

fn moves_not_made(before: Zone, after: Zone, planned: Moves) -> List<Text> {
  arrivals = Set.of(planned.destinations.values().flat_map(servers => servers.keys()))
  var lines = List<Text>()
  for key in after.record_keys() {
    set = after.records(key.owner, key.kind) else panic("a zone has the records that it lists")
    (fields, is_left_behind) = if key.kind is :txt {
      policy_servers(before.values(key.owner, key.kind), set.values, planned)
    } else {
      record_servers(before.values(key.owner, key.kind), set.values, planned)
    }

    // A server that others move to may rightly be named, unless its own records were left as they
    // were, as when a swap is forgotten.
    stale = fields.filter(field => {
      planned.destinations.has(field) and (is_left_behind or not arrivals.has(field))
    })

    for server in stale.map(field => field.text()).sorted() {
      lines.push("{still_points(key, set.line, server)}, which was meant to move")
    }
  }

  lines
}

// Returns what the new records name, and whether they're as they were, though a move changes them.
fn record_servers(was: Set<Value>, now: Set<Value>, planned: Moves) -> (Set<Field>, Bool) {
  (Set.of(now.keys().flat_map(value => value.fields)), was == now and now != planned.apply(now))
}

// The same for the policies among some texts.
fn policy_servers(was: Set<Value>, now: Set<Value>, planned: Moves) -> (Set<Field>, Bool) {
  named = terms.mentions(now)
  moved = named.flat_map(mention => planned.apply_to_mention(mention))
  is_left_behind = was.filter(is_policy) == now.filter(is_policy) and Set.of(named) != Set.of(moved)
  (Set.of(named.map(mention => mention.server)), is_left_behind)
}
