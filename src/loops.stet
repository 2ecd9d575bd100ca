// Finds the aliases that lead back to themselves.
part proofs/loops

import ./lookups { Lookup, is_chain, next }
import ./names { Name }
import ./records { Kind, address_kinds }
import ./zones { Zone }

// Each name leads to the next, and the last to the first. It starts at the name that sorts first.
pub type Loop = List<Name>

// A lookup of this type goes round these names for ever.
pub spec fn is_loop(zone: Zone, kind: Kind, members: [Name]) -> Bool {
  is_chain(zone, kind, members) and next(zone, members[members.size - 1], kind) == members[0]
}

pub spec fn is_in_loop(zone: Zone, kind: Kind, name: Name) -> Bool {
  any members: Loop { is_loop(zone, kind, members) and members.has(name) }
}

pub spec fn are_real(found: [Loop], zone: Zone) -> Bool {
  every members in found { is_loop(zone, :a, members) or is_loop(zone, :aaaa, members) }
}

pub spec fn show(found: [Loop], name: Name) -> Bool {
  any members in found { members.has(name) }
}

// These are real loops, and each name whose address lookup goes round a loop is in one of them.
pub spec fn are_all(found: [Loop], zone: Zone) -> Bool {
  are_real(found, zone) and every name: Name, kind: Kind {
    if kind is :a | :aaaa and is_in_loop(zone, kind, name) { show(found, name) }
  }
}

// Returns each loop that can be reached from `starts`, once, in sorted order.
pub fn find(zone: Zone, starts: [Name]) -> List<Loop> {
  claim are_real(result, zone)
  claim every name in starts {
    if is_in_loop(zone, :a, name) or is_in_loop(zone, :aaaa, name) { show(result, name) }
  }

  // A lookup of an address follows every alias that another type would, and ALIAS records too.
  merge(find_for(zone, starts, :a), find_for(zone, starts, :aaaa))
}

fn merge(one: [Loop], other: [Loop]) -> List<Loop> {
  claim every members: Loop {
    result.has(members) == (one.has(members) or other.has(members))
  }

  claim every name: Name {
    if show(one, name) or show(other, name) { show(result, name) }
  }

  Set.of(one + other).into_list().sorted()
}

fn find_for(zone: Zone, starts: [Name], kind: Kind) -> List<Loop> {
  claim every members in result { is_loop(zone, kind, members) }
  claim every name in starts {
    if is_in_loop(zone, kind, name) { show(result, name) }
  }

  var found = Set<Loop>(), visited = Set<Name>()
  for done, name in starts {
    invariant every members in found { is_loop(zone, kind, members) }
    invariant every earlier in starts[..done] { visited.has(earlier) }
    invariant every seen in visited {
      if is_in_loop(zone, kind, seen) {
        any members in found { members.has(seen) }
      }
    }

    if visited.has(name) { continue }
    lookup = lookups.look_up(zone, name, kind)
    visited.add_all(lookup.path)
    proof ends_in_its_loop(zone, kind, lookup.path.keys())
    if lookup.answer is :alias_loop { found.add(loop_in(zone, lookup, kind)) }
  }

  found.into_list()
}

// Leaves out the names that only lead into the loop.
fn loop_in(zone: Zone, lookup: Lookup, kind: Kind) -> Loop {
  proved require is_chain(zone, kind, lookup.path.keys())

  claim is_loop(zone, kind, result)
  claim every name in lookup.path {
    if is_in_loop(zone, kind, name) { result.has(name) }
  }

  :follow(repeated) =
    lookups.step(zone, lookup.last_name(), kind) else panic("a loop is all aliases")
  entry = lookup.path.position(repeated) else panic("a loop returns to a name on its path")
  members = lookup.path.keys()[entry..]
  first = members.find_min_by(name => name) else panic("a loop has a name")
  proof ends_in_its_loop(zone, kind, lookup.path.keys())
  proof rotation_is_loop(zone, kind, members, first)
  members[first..] + members[..first]
}
