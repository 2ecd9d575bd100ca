// Finds the aliases that lead back to themselves.
import ./lookups { Lookup }
import ./names { Name }
import ./records { Kind, address_kinds }
import ./zones { Zone }

// Each name leads to the next, and the last to the first. It starts at the name that sorts first.
pub type Loop = List<Name>

// Returns each loop that can be reached from `starts`, once, in sorted order.
pub fn find(zone: Zone, starts: [Name]) -> List<Loop> {
  var found = Set<Loop>()

  // A lookup of an address follows every alias that another type would, and ALIAS records too.
  for kind in address_kinds {
    var visited = Set<Name>()
    for name in starts {
      if visited.has(name) { continue }
      lookup = lookups.look_up(zone, name, kind)
      visited.add_all(lookup.path)
      if lookup.answer is :alias_loop { found.add(loop_in(zone, lookup, kind)) }
    }
  }

  found.into_list().sorted()
}

// Leaves out the names that only lead into the loop.
fn loop_in(zone: Zone, lookup: Lookup, kind: Kind) -> Loop {
  :follow(repeated) =
    lookups.step(zone, lookup.last_name(), kind) else panic("a loop is all aliases")
  entry = lookup.path.position(repeated) else panic("a loop returns to a name on its path")
  members = lookup.path.keys()[entry..]
  first = members.find_min_by(name => name) else panic("a loop has a name")
  members[first..] + members[..first]
}
