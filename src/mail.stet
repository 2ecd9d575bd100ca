// Works out whose mail could be delivered before and can't be now, and which lookups show it.
import ./lookups { Answer, look_up }
import ./moves { Moves }
import ./names { Name }
import ./records { Kind, Value, address_kinds, hosts }
import ./zones { Zone }

// Where a sender would take mail for a name (RFC 5321, section 5.1).
type Route =
  | servers(List<Name>)  // those of its MX records' hosts that have an address
  | own_address          // It has no MX records, so a sender tries the name itself.
  | elsewhere            // Servers that neither file describes decide.
  | nowhere

pub data Survey {
  // For each lookup whose change loses mail, the names whose mail that is.
  losses: Map<(Name, Kind), List<Name>>,
  old_servers: Set<Name>,
}

pub fn survey(before: Zone, after: Zone, planned: Moves, recipients: [Name]) -> Survey {
  var found = Survey { losses: Map(), old_servers: Set() }
  for name in recipients {
    old_route = route(before, name)
    if old_route is :servers(servers) { found.old_servers.extend(servers) }
    if not is_lost(before, after, planned, name, old_route) { continue }

    for lookup in evidence(after, name, old_route) {
      found.losses.get_or_insert(lookup, []).push(name)
    }
  }

  found
}

fn route(zone: Zone, name: Name) -> Route {
  match look_up(zone, name, :mx).answer {
    :records(values) => {
      // The host "." says that the name takes no mail (RFC 7505).
      servers = hosts(values).filter(host => host.depth() > 0 and has_address(zone, host))
      if servers.is_empty() { :nowhere } else { :servers(servers) }
    }
    :nothing => if has_address(zone, name) { :own_address } else { :nowhere }
    :outside(_) | :referral(_) => :elsewhere
    :alias_loop => :nowhere
  }
}

// A host that the file doesn't speak for is taken to have one.
fn has_address(zone: Zone, host: Name) -> Bool {
  address_kinds.any(kind => not look_up(zone, host, kind).answer.is_failure())
}

fn is_lost(before: Zone, after: Zone, planned: Moves, name: Name, old_route: Route) -> Bool {
  match old_route {
    :servers(servers) => match route(after, name) {
      :nowhere => true
      // Mail then goes to what's usually a web server.
      :own_address =>
        not servers.any(server => is_same_server(before, after, planned, server, name))
      :servers(_) | :elsewhere => false
    }
    // Any host could take mail this way, but only the domain itself is likely to be sent any.
    :own_address => name == before.domain and route(after, name) is :nowhere
    :elsewhere | :nowhere => false
  }
}

fn is_same_server(before: Zone, after: Zone, planned: Moves, server: Name, name: Name) -> Bool {
  address_kinds.any(kind => {
    was = look_up(before, server, kind)
    now = look_up(after, name, kind)
    not was.answer.is_failure() and (was.answer == now.answer or planned.explain(was, now))
  })
}

// If the hosts that used to take the mail are still meant to, they must have lost their addresses.
// Otherwise it's the MX lookup that changed.
fn evidence(after: Zone, name: Name, old_route: Route) -> List<(Name, Kind)> {
  kept: List<Name> = match (old_route, look_up(after, name, :mx).answer) {
    (:servers(servers), :records(values)) => hosts(values).filter(host => servers.has(host))
    (:own_address, :nothing) => [name]
    else => []
  }

  if kept.is_empty() { return [(name, :mx)] }
  Set.of(kept).keys().flat_map(host => address_kinds.map(kind => (host, kind)))
}

// Whether a changed lookup is one that mail servers make, to deliver mail or to check its sender.
pub fn Survey.concerns_mail(self, name: Name, kind: Kind, before: Answer, after: Answer) -> Bool {
  if name.labels.any(label => label == "_domainkey".bytes or label == "_dmarc".bytes) {
    return true
  }

  match kind {
    :mx => before is :records(_) or after is :records(_)
    :a | :aaaa => @old_servers.has(name)
    :txt | :spf => sender_policies(before) != sender_policies(after)
    else => false
  }
}

fn sender_policies(answer: Answer) -> Set<Value> {
  :records(values) = answer else return Set()
  values.filter(value => value.text().lower_ascii().starts_with(`"v=spf1`))
}
