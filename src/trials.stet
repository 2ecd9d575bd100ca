// Chooses the lookups to try: few enough to run, and enough that any other would go the same way as
// one of them.
import ./names { Name }
import ./records { Kind, Value }
import ./zones { RecordKey, Zone }

// Each name is tried with each type. Both lists are sorted.
pub data Trials { names: List<Name>, kinds: List<Kind> }

pub fn Trials.count(self) -> Int { @names.size * @kinds.size }

pub fn choose(before: Zone, after: Zone) -> Trials {
  claim every name: Name {
    if name == before.domain or before.lists(name) or after.lists(name) { result.names.has(name) }
  }

  claim every kind: Kind {
    if kind is :a | :aaaa | :mx or before.answers_with(kind) or after.answers_with(kind) {
      result.kinds.has(kind)
    }
  }

  // These are always asked, so that a changed alias or delegation shows in a file with no others.
  var kinds = Set.of<Kind>([:a, :aaaa, :mx])
  var listed = Set.of([before.domain])
  add_listed(before, edit listed, edit kinds)
  add_listed(after, edit listed, edit kinds)

  // All the unlisted names below a listed one are answered alike, and just as the name `*` is
  // there. So that one lookup stands for the whole gap, and it can't clash with a real host's name.
  spec without_gaps = listed
  for gap in listed.map(name => name.wildcard()) {
    invariant every name in without_gaps { listed.has(name) }

    is_covered = before.locate(gap) is not :missing or after.locate(gap) is not :missing
    if is_covered and gap.fits() { listed.add(gap) }
  }

  Trials {
    names: listed.into_list().sorted(),
    kinds: kinds.into_list().sorted_by(kind => Int(kind)),
  }
}

// Adds each name in the domain that a record belongs to or points at, with the names above it.
fn add_listed(zone: Zone, edit listed: Set<Name>, edit kinds: Set<Kind>) {
  claim every name: Name {
    if (old listed).has(name) or zone.lists(name) { listed.has(name) }
  }

  claim every kind: Kind {
    if (old kinds).has(kind) or zone.answers_with(kind) { kinds.has(kind) }
  }

  keys = zone.record_keys()
  for at, key in keys {
    invariant every name in old listed { listed.has(name) }
    invariant every kind in old kinds { kinds.has(kind) }
    invariant every done in keys[..at] {
      has_names_of(listed, zone, done)
        and (done.kind is :cname | :alias | :ns or kinds.has(done.kind))
    }

    // Aliases and delegations are judged by where they lead other lookups.
    if key.kind is not :cname | :alias | :ns { kinds.add(key.kind) }

    add_names_of(zone, key, edit listed)
  }
}

spec fn has_names_of(listed: Set<Name>, zone: Zone, key: RecordKey) -> Bool {
  every value: Value, name: Name {
    if zone.holds(key.owner, key.kind, value)
        and name.is_within(zone.domain)
        and (name == key.owner or value.fields.has(:host(name))) {
      listed.has(name)
    }
  }
}

fn add_names_of(zone: Zone, key: RecordKey, edit listed: Set<Name>) {
  claim has_names_of(listed, zone, key)
  claim every name in old listed { listed.has(name) }

  add_with_ancestors(key.owner, zone.domain, edit listed)
  hosts = records.hosts(zone.values(key.owner, key.kind))
  for at, host in hosts {
    invariant if key.owner.is_within(zone.domain) { listed.has(key.owner) }
    invariant every done in hosts[..at] {
      if done.is_within(zone.domain) { listed.has(done) }
    }

    add_with_ancestors(host, zone.domain, edit listed)
  }
}

fn add_with_ancestors(name: Name, domain: Name, edit listed: Set<Name>) {
  claim if name.is_within(domain) { listed.has(name) }
  claim every other in old listed { listed.has(other) }

  if not name.is_within(domain) { return }
  for depth in domain.depth()..=name.depth() { listed.add(name.ancestor(depth)) }
}
