// Lemmas about chains of aliases, for the claims in loops.stet.
part of loops

proof fn rotation_is_loop(zone: Zone, kind: Kind, members: [Name], first: Int) {
  require is_loop(zone, kind, members), 0 <= first < members.size

  claim is_loop(zone, kind, members[first..] + members[..first])
  claim every name in members { (members[first..] + members[..first]).has(name) }
}

// A chain that meets a loop can't end, and can't come back to a name after the one where they met.
proof fn ends_in_its_loop(zone: Zone, kind: Kind, chain: [Name]) {
  require is_chain(zone, kind, chain)

  claim every at, name in chain {
    if is_in_loop(zone, kind, name) {
      next(zone, chain[chain.size - 1], kind) is some(target) and not chain[at + 1..].has(target)
    }
  }

  prove every at, name in chain {
    if is_in_loop(zone, kind, name) {
      next(zone, chain[chain.size - 1], kind) is some(target) and not chain[at + 1..].has(target)
    }
  } by {
    prove every members: Loop {
      if is_loop(zone, kind, members) and members.has(name) {
        next(zone, chain[chain.size - 1], kind) is some(target) and not chain[at + 1..].has(target)
      }
    } by {
      stays_in_loop(zone, kind, members, chain, at)
    }
  }
}

proof fn stays_in_loop(zone: Zone, kind: Kind, members: [Name], chain: [Name], at: Int) {
  require is_loop(zone, kind, members), is_chain(zone, kind, chain)
  require 0 <= at < chain.size and members.has(chain[at])

  claim members.has(chain[chain.size - 1])
  claim next(zone, chain[chain.size - 1], kind) is some(target) and not chain[at + 1..].has(target)
  decreases chain.size - at

  if at + 1 < chain.size {
    stays_in_loop(zone, kind, members, chain, at + 1)
    has_one_way_in(zone, kind, members, chain[at], chain[chain.size - 1])
  }
}

proof fn has_one_way_in(zone: Zone, kind: Kind, members: [Name], one: Name, other: Name) {
  require is_loop(zone, kind, members), members.has(one), members.has(other)

  claim one == other or next(zone, one, kind) != next(zone, other, kind)
}

// So looking up the addresses of the listed names meets every loop.
pub proof fn members_are_listed(zone: Zone) {
  claim every name: Name, kind: Kind {
    if is_in_loop(zone, kind, name) { zone.lists(name) }
  }

  prove every name: Name, kind: Kind, members: Loop {
    if is_loop(zone, kind, members) and members.has(name) { zone.lists(name) }
  }
}

// A lookup that's called a loop has gone round one that's listed.
pub proof fn is_not_empty(found: [Loop], zone: Zone, name: Name, kind: Kind) {
  require are_all(found, zone), kind is :a | :aaaa
  require lookups.look_up(zone, name, kind).answer is :alias_loop

  claim not found.is_empty()

  chain = lookups.look_up(zone, name, kind).path.keys()
  if next(zone, chain[chain.size - 1], kind) is some(target) and chain.find(target) is some(entry) {
    prove is_loop(zone, kind, chain[entry..])
    prove is_in_loop(zone, kind, target)
  }
}
