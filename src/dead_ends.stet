// Finds a file's *dead ends*: the hosts that its records rely on, though it gives them no address.
import ./lookups { look_up }
import ./names { Name }
import ./records { Kind }
import ./zones { Zone }

// These records are of no use unless their host has an address.
pub const pointer_kinds: List<Kind> = [:alias, :cname, :mx, :ns, :srv]

// The name is the host of an alias, or of an MX, SRV or NS record.
pub spec fn is_relied_on(zone: Zone, host: Name) -> Bool {
  any kind: Kind {
    kind is :alias | :cname | :mx | :ns | :srv and zone.points_at(kind, host)
  }
}

pub spec fn is_dead_end(zone: Zone, host: Name) -> Bool {
  is_relied_on(zone, host)
    and look_up(zone, host, :a).answer is :nothing
    and look_up(zone, host, :aaaa).answer is :nothing
}

// A host that's caught in an alias loop is left out, since the loop fails the check by itself.
pub fn find(zone: Zone) -> Set<Name> {
  claim every host: Name { result.has(host) == is_dead_end(zone, host) }

  hosts = Set.of(pointer_kinds.flat_map(kind => zone.hosts(kind)))
  prove every host: Name { hosts.has(host) == is_relied_on(zone, host) }

  var dead = Set<Name>()
  for host in hosts {
    invariant every name in dead { is_dead_end(zone, name) }
    invariant every done in hosts {
      _rest.has(done) or dead.has(done) or not is_dead_end(zone, done)
    }

    if look_up(zone, host, :a).answer is :nothing
        and look_up(zone, host, :aaaa).answer is :nothing {
      dead.add(host)
    }
  }

  dead
}
