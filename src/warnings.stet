// What the owner should know that isn't a changed answer, and so can't be a finding.
import ./moves { Moves }
import ./records { Field, Value }
import ./terms { is_policy }
import ./zones { Zone }

pub fn find(before: Zone, after: Zone, planned: Moves) -> List<Text> {
  moves_not_made(before, after, planned) + strays("new", after) + strays("old", before)
}

fn strays(side: Str, zone: Zone) -> List<Text> {
  zone.strays.sorted_by(record => (record.owner, Int(record.kind))).map(record => {
    "{side} file, line {record.line}: {record.owner.text()} {record.kind.text()} is outside "
      + "{zone.domain.text()}, so it was ignored"
  })
}

fn moves_not_made(before: Zone, after: Zone, planned: Moves) -> List<Text> {
  arrivals = Set.of(planned.destinations.values().flat_map(servers => servers.keys()))
  var lines = List<Text>()
  for key in after.record_keys() {
    set = after.records(key.owner, key.kind) else panic("a zone has the records that it lists")
    (fields, is_left_behind) = if key.kind is :txt {
      policy_servers(before.values(key.owner, key.kind), set.values, planned)
    } else {
      record_servers(before.values(key.owner, key.kind), set.values, planned)
    }

    // A server that others move to may rightly be named, unless its own records were left as they
    // were, as when a swap is forgotten.
    stale = fields.filter(field => {
      planned.destinations.has(field) and (is_left_behind or not arrivals.has(field))
    })

    for server in stale.map(field => field.text()).sorted() {
      lines.push(
        "new file, line {set.line}: {key.owner.text()} {key.kind.text()} still points at {server}, "
          + "which was meant to move"
      )
    }
  }

  lines
}

// Returns what the new records name, and whether they're as they were, though a move changes them.
fn record_servers(was: Set<Value>, now: Set<Value>, planned: Moves) -> (Set<Field>, Bool) {
  (Set.of(now.keys().flat_map(value => value.fields)), was == now and now != planned.apply(now))
}

// The same for the policies among some texts.
fn policy_servers(was: Set<Value>, now: Set<Value>, planned: Moves) -> (Set<Field>, Bool) {
  named = terms.mentions(now)
  moved = named.flat_map(mention => planned.apply_to_mention(mention))
  is_left_behind = was.filter(is_policy) == now.filter(is_policy) and Set.of(named) != Set.of(moved)
  (Set.of(named.map(mention => mention.server)), is_left_behind)
}
