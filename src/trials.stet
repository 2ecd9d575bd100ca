// Chooses the lookups to try: few enough to run, and enough that any other would go the same way as
// one of them.
import ./names { Name }
import ./records { Kind }
import ./zones { Zone }

// Each name is tried with each type. Both lists are sorted.
pub data Trials { names: List<Name>, kinds: List<Kind> }

pub fn Trials.count(self) -> Int { @names.size * @kinds.size }

pub fn choose(before: Zone, after: Zone) -> Trials {
  // These are always asked, so that a changed alias or delegation shows in a file with no others.
  var kinds = Set.of<Kind>([:a, :aaaa, :mx])
  var listed = Set.of([before.domain])
  add_listed(before, edit listed, edit kinds)
  add_listed(after, edit listed, edit kinds)

  // All the unlisted names below a listed one are answered alike, and just as the name `*` is
  // there. So that one lookup stands for the whole gap, and it can't clash with a real host's name.
  for gap in listed.map(name => name.wildcard()) {
    is_covered = before.locate(gap) is not :missing or after.locate(gap) is not :missing
    if is_covered and gap.fits() { listed.add(gap) }
  }

  Trials {
    names: listed.into_list().sorted(),
    kinds: kinds.into_list().sorted_by(kind => Int(kind)),
  }
}

// Adds each name in the domain that a record belongs to or points at, with the names above it.
fn add_listed(zone: Zone, edit listed: Set<Name>, edit kinds: Set<Kind>) {
  for key in zone.record_keys() {
    // Aliases and delegations are judged by where they lead other lookups.
    if key.kind is not :cname | :alias | :ns { kinds.add(key.kind) }

    add_with_ancestors(key.owner, zone.domain, edit listed)
    for value in zone.values(key.owner, key.kind) {
      for host in value.hosts() { add_with_ancestors(host, zone.domain, edit listed) }
    }
  }
}

fn add_with_ancestors(name: Name, domain: Name, edit listed: Set<Name>) {
  if not name.is_within(domain) { return }
  for depth in domain.depth()..=name.depth() { listed.add(name.ancestor(depth)) }
}
