// Finds the record that made a lookup's answer change.
import ./lookups { Lookup }
import ./names { Name }
import ./records { Kind, address_kinds }
import ./zones { RecordKey, Zone }

// One file's zone, with its record keys sorted for searching.
pub data Side { zone: read Zone, keys: List<RecordKey> }

pub fn Side.new(zone: Zone) -> Side { Side { zone, keys: zone.record_keys() } }

// Returns the last name that two lookups with different answers both pass through. Whatever differs
// before it did no harm, since the two met again.
pub fn parting_name(before: Lookup, after: Lookup) -> Name {
  // A loop has no last name, so the search follows the lookup that ends.
  if before.answer is :alias_loop { last_shared(after, before) } else { last_shared(before, after) }
}

fn last_shared(ending: Lookup, other: Lookup) -> Name {
  ending.path.keys().last_where(name => other.path.has(name))
    else panic("both lookups start at the same name")
}

// Returns the record that makes the two sides treat a parting name differently.
pub fn blame(before: Side, after: Side, name: Name, kind: Kind) -> RecordKey {
  sources = [before.zone.source(name, kind), after.zone.source(name, kind)].filter_map(key => key)
  if sources.filter(key => key.kind is :ns).min_by(key => key.owner.depth()) is some(delegation) {
    return blame_delegation(before.zone, after.zone, delegation)
  }

  depth_before = before.zone.existing_depth(name)
  depth_after = after.zone.existing_depth(name)
  if depth_before > depth_after { return blame_nearer(before, after.zone, name, kind) }
  if depth_after > depth_before { return blame_nearer(after, before.zone, name, kind) }

  // An alias is preferred, so that all the types that it affects are grouped together.
  changed = sources.filter(key => differs(before.zone, after.zone, key))
  changed.min_by(key => (key.kind is not :cname, key.kind is not :alias))
    else panic("lookups part only where a record differs")
}

fn differs(before: Zone, after: Zone, key: RecordKey) -> Bool {
  before.values(key.owner, key.kind) != after.values(key.owner, key.kind)
}

fn blame_delegation(before: Zone, after: Zone, delegation: RecordKey) -> RecordKey {
  if differs(before, after, delegation) { return delegation }

  was = lookups.find_glue(before, delegation.owner)
  now = lookups.find_glue(after, delegation.owner)
  changed = was.difference(now).union(now.difference(was))
  server = changed.map(glue => glue.server).min_by(name => name)
    else panic("referrals to the same servers differ only in their glue")

  // Either its address changed, or only one side delegates the subdomain that it's in.
  cuts = [before.find_cut(server), after.find_cut(server)].filter_map(cut => cut)
  suspects = address_kinds.map(kind => RecordKey { owner: server, kind })
    + cuts.map(owner => RecordKey { owner, kind: :ns })
  suspects.first_where(key => differs(before, after, key))
    else panic("glue comes from an address and a delegation")
}

// On the `nearer` side, the name or one above it exists, and on the other it doesn't.
fn blame_nearer(nearer: Side, other: Zone, name: Name, kind: Kind) -> RecordKey {
  if nearer.zone.source(name, kind) is some(source) { return source }

  wildcard = other.source(name, kind) else panic("one of the sides has an answer")
  existing = name.ancestor(nearer.zone.existing_depth(name))
  above = List.filled_by(existing.depth(), depth => name.ancestor(depth).wildcard())
  if above.all(each => nearer.zone.source(each, kind) is none) { return wildcard }

  // Both sides have a wildcard, so blame the first record that keeps it from covering the name.
  nearer.keys[nearer.keys.partition_point(key => key.owner < existing)]
}
