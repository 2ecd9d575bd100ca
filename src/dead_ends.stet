// Finds the hosts that a file's records rely on, though it gives them no address.
import ./lookups { look_up }
import ./names { Name }
import ./records { Kind, Value, address_kinds }
import ./zones { Zone }

// These records are of no use unless their host has an address.
pub const pointer_kinds: List<Kind> = [:alias, :cname, :mx, :ns, :srv]

// The name is the host of an alias, or of an MX, SRV or NS record.
pub spec fn is_relied_on(zone: Zone, host: Name) -> Bool {
  any owner: Name, kind: Kind, value: Value {
    kind is :alias | :cname | :mx | :ns | :srv
      and zone.holds(owner, kind, value)
      and value.fields.has(:host(host))
  }
}

pub spec fn is_dead_end(zone: Zone, host: Name) -> Bool {
  is_relied_on(zone, host)
    and look_up(zone, host, :a).answer is :nothing
    and look_up(zone, host, :aaaa).answer is :nothing
}

// A host that's caught in an alias loop is left out, since the loop fails the check by itself.
pub fn find(zone: Zone) -> Set<Name> {
  claim every host: Name { result.has(host) == is_dead_end(zone, host) }

  hosts = pointer_kinds.flat_map(kind => {
    zone.owners(kind).flat_map(owner => records.hosts(zone.values(owner, kind)))
  })

  Set.of(hosts)
    .filter(host => address_kinds.all(kind => look_up(zone, host, kind).answer is :nothing))
}
