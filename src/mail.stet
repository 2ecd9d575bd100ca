// Works out whose mail could be delivered before and can't be now, and which lookups show it.
part mail_rules, proofs/mail

import ./lookups { Answer, has_address, is_reachable, is_stand_in, look_up }
import ./moves { Moves, Plan }
import ./names { Name }
import ./records { Kind, Value, address_kinds, hosts }
import ./texts
import ./zones { Zone }

// Where a sender would take mail for a name (RFC 5321, section 5.1).
type Route =
  | servers(List<Name>)  // those of its MX records' hosts that have an address
  | own_address          // It has no MX records, so a sender tries the name itself.
  | elsewhere            // Servers that neither file describes decide.
  | nowhere

pub data Survey {
  // For each lookup whose change loses mail, the names whose mail that is.
  losses: Map<(Name, Kind), List<Name>>,
  old_servers: Set<Name>,
}

// This lookup's answers differ, and it's sure to be tried if the recipient is.
pub spec fn can_show(before: Zone, after: Zone, recipient: Name, lookup: (Name, Kind)) -> Bool {
  (name, kind) = lookup
  kind is :a | :aaaa | :mx
    and (name == recipient or after.lists(name))
    and look_up(before, name, kind).answer != look_up(after, name, kind).answer
}

pub spec fn Survey.blames(self, lookup: (Name, Kind), recipient: Name) -> Bool {
  @losses.get(lookup) is some(lost) and lost.has(recipient)
}

// The survey has a lookup that shows this recipient's loss, if there is one.
pub spec fn Survey.covers(
  self,
  before: Zone,
  after: Zone,
  planned: Moves,
  recipient: Name,
) -> Bool {
  opaque
  not loses_mail(before, after, planned, recipient) or any lookup: (Name, Kind) {
    @blames(lookup, recipient) and can_show(before, after, recipient, lookup)
  }
}

pub fn survey(plan: Plan, recipients: [Name]) -> Survey {
  claim every name in recipients { result.covers(plan.before, plan.after, plan.moves, name) }

  var found = Survey { losses: Map(), old_servers: Set() }
  for name in recipients { found.visit(plan, name) }

  found
}

fn Survey.visit(edit self, plan: Plan, name: Name) {
  claim @covers(plan.before, plan.after, plan.moves, name)
  claim every lookup: (Name, Kind), other: Name {
    if (old self).blames(lookup, other) { @blames(lookup, other) }
  }

  old_route = route(plan.before, name)
  if old_route is :servers(servers) { @old_servers.extend(servers) }
  if is_lost(plan, name, old_route) {
    @add_loss(name, evidence(plan.before, plan.after, name, old_route))
  }
}

fn Survey.add_loss(edit self, recipient: Name, shown_by: [(Name, Kind)]) {
  claim every lookup in shown_by { @blames(lookup, recipient) }
  claim every lookup: (Name, Kind), name: Name {
    if (old self).blames(lookup, name) { @blames(lookup, name) }
  }

  for at, lookup in shown_by {
    invariant every done in shown_by[..at] { @blames(done, recipient) }
    invariant every other: (Name, Kind), name: Name {
      if (old self).blames(other, name) { @blames(other, name) }
    }

    @losses.get_or_insert(lookup, []).push(recipient)
  }
}

fn route(zone: Zone, name: Name) -> Route {
  claim is_route(result, zone, name)
  claim lists_mail_hosts(zone, name)

  match look_up(zone, name, :mx).answer {
    :records(values) => {
      // The host "." says that the name takes no mail (RFC 7505).
      servers = hosts(values).filter(host => host.depth() > 0 and has_address(zone, host))
      if servers.is_empty() { :nowhere } else { :servers(servers) }
    }
    :nothing => if has_address(zone, name) { :own_address } else { :nowhere }
    :outside(_) | :referral(_) => :elsewhere
    :alias_loop => :nowhere
  }
}

fn is_lost(plan: Plan, name: Name, old_route: Route) -> Bool {
  proved require is_route(old_route, plan.before, name)

  claim if loses_mail(plan.before, plan.after, plan.moves, name) { result }
  claim if result { is_cut_off(plan.before, plan.after, name, old_route) }

  old_servers: List<Name> = match old_route {
    :servers(servers) => servers
    // Any host could take mail this way, but only the domain itself is likely to be sent any.
    :own_address if name == plan.before.domain => [name]
    else => return false
  }

  prove are_receivers(old_servers, plan.before, name)
  match route(plan.after, name) {
    :servers(hosts) => {
      is_served = hosts.any(host => takes_mail(plan, old_servers, host))
      prove is_served or every host in hosts {
        not old_servers.has(host) or is_disturbed(plan.before, plan.after, host)
      }

      not is_served
    }
    // Mail then goes to what's usually a web server.
    :own_address if old_route is :servers(_) =>
      not old_servers.any(server => plan.is_same_server(server, name))
    :own_address => not takes_mail(plan, old_servers, name)
    :elsewhere => false
    :nowhere => true
  }
}

// Whether a host that has an address counts as the mail server of a name that had `old_servers`.
fn takes_mail(plan: Plan, old_servers: [Name], host: Name) -> Bool {
  claim every name: Name {
    if result and are_receivers(old_servers, plan.before, name) {
      counts(plan.before, plan.after, plan.moves, name, host)
    }
  }

  claim result or not old_servers.has(host) or is_disturbed(plan.before, plan.after, host)

  if host.is_ipv4_address() { return old_servers.has(host) }
  if not is_stand_in(plan.after, host) { return true }
  if old_servers.has(host)
      and (keeps_addresses(plan.before, plan.after, host) or is_stand_in(plan.before, host)) {
    return true
  }

  old_servers.any(server => plan.is_same_server(server, host))
}

fn keeps_addresses(before: Zone, after: Zone, host: Name) -> Bool {
  claim result == is_unchanged(before, after, host)

  address_kinds.all(kind => look_up(before, host, kind).answer == look_up(after, host, kind).answer)
}

// If the hosts that used to take the mail are still meant to, their addresses must have changed.
// Otherwise it's the MX lookup that changed.
fn evidence(before: Zone, after: Zone, name: Name, old_route: Route) -> List<(Name, Kind)> {
  proved require is_route(old_route, before, name)
  proved require look_up(before, name, :mx) returns _
  proved require is_cut_off(before, after, name, old_route)

  claim any lookup in result { can_show(before, after, name, lookup) }

  now = look_up(after, name, :mx).answer
  kept: List<Name> = match (old_route, now) {
    (:servers(servers), :records(values)) => hosts(values).filter(host => servers.has(host))
    (:own_address, :nothing) => [name]
    else => []
  }

  if kept.is_empty() {
    proof mx_shows_loss(before, after, name, old_route)
    return [(name, :mx)]
  }

  proof address_shows_loss(before, after, name, old_route, kept[0])
  address_lookups(kept)
}

fn address_lookups(servers: [Name]) -> List<(Name, Kind)> {
  claim every server in servers { result.has((server, :a)) and result.has((server, :aaaa)) }

  Set.of(servers).keys().flat_map(host => [(host, Kind.a), (host, Kind.aaaa)])
}

// Whether a changed lookup is one that mail servers make, to deliver mail or to check its sender.
pub fn Survey.concerns_mail(self, name: Name, kind: Kind, before: Answer, after: Answer) -> Bool {
  if name.labels.any(label => label == "_domainkey".bytes or label == "_dmarc".bytes) {
    return true
  }

  match kind {
    :mx => before is :records(_) or after is :records(_)
    :a | :aaaa => @old_servers.has(name)
    :txt | :spf => policy_like_texts(before) != policy_like_texts(after)
    else => false
  }
}

fn policy_like_texts(answer: Answer) -> Set<Value> {
  :records(values) = answer else return Set()
  values.filter(texts.looks_like_policy)
}
