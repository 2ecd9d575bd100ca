// When mail counts as lost, as NOTES.md has it. The claims that lost mail is reported rest on this,
// so it calls none of the code that looks for it.
part of mail

spec fn is_mail_server(zone: Zone, name: Name, host: Name) -> Bool {
  look_up(zone, name, :mx).answer.names(host) and host.depth() > 0 and is_reachable(zone, host)
}

pub spec fn has_mail_server(zone: Zone, name: Name) -> Bool {
  any host: Name { is_mail_server(zone, name, host) }
}

spec fn falls_back(zone: Zone, name: Name) -> Bool {
  look_up(zone, name, :mx).answer is :nothing and is_reachable(zone, name)
}

// A sender has nowhere to take the name's mail.
pub spec fn bounces(zone: Zone, name: Name) -> Bool {
  look_up(zone, name, :mx).answer is not :outside(_) | :referral(_)
    and not has_mail_server(zone, name)
    and not falls_back(zone, name)
}

// With no MX record, the domain itself is its own mail server.
spec fn receives_for(zone: Zone, name: Name, host: Name) -> Bool {
  is_mail_server(zone, name, host)
    or (host == name and name == zone.domain and falls_back(zone, name))
}

// The host is where one of the name's old mail servers is after the moves.
spec fn takes_over(before: Zone, after: Zone, planned: Moves, name: Name, host: Name) -> Bool {
  any server: Name {
    receives_for(before, name, server)
      and planned.rule_for_is_same_server(before, after, server, host)
  }
}

spec fn is_unchanged(before: Zone, after: Zone, host: Name) -> Bool {
  look_up(before, host, :a).answer == look_up(after, host, :a).answer
    and look_up(before, host, :aaaa).answer == look_up(after, host, :aaaa).answer
}

// A host that has an address in the new file counts as the name's mail server.
spec fn counts(before: Zone, after: Zone, planned: Moves, name: Name, host: Name) -> Bool {
  opaque
  if host.is_ipv4_address() { return receives_for(before, name, host) }

  not is_stand_in(after, host)
    or takes_over(before, after, planned, name, host)
    or (receives_for(before, name, host)
      and (is_unchanged(before, after, host) or is_stand_in(before, host)))
}

pub spec fn loses_mail(before: Zone, after: Zone, planned: Moves, name: Name) -> Bool {
  opaque
  if not has_mail_server(before, name) and not receives_for(before, name, name) { return false }
  if look_up(after, name, :mx).answer is :outside(_) | :referral(_) { return false }
  if has_mail_server(before, name) and falls_back(after, name) {
    return not takes_over(before, after, planned, name, name)
  }

  not any host: Name {
    (is_mail_server(after, name, host) or (host == name and falls_back(after, name)))
      and counts(before, after, planned, name, host)
  }
}
