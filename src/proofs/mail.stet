// Terms and lemmas for the proof that the survey has a changed lookup for each loss of mail.
part of mail

spec fn is_route(found: Route, zone: Zone, name: Name) -> Bool {
  match found {
    :servers(servers) => servers.size > 0
      and every host: Name { servers.has(host) == is_mail_server(zone, name, host) }
    :own_address => falls_back(zone, name)
    :elsewhere => look_up(zone, name, :mx).answer is :outside(_) | :referral(_)
    :nowhere => bounces(zone, name)
  }
}

spec fn are_receivers(servers: [Name], zone: Zone, name: Name) -> Bool {
  every host: Name { servers.has(host) == receives_for(zone, name, host) }
}

// Each MX host that's in the domain is among the trials.
spec fn lists_mail_hosts(zone: Zone, name: Name) -> Bool {
  every host: Name {
    if look_up(zone, name, :mx).answer.names(host) and host.is_within(zone.domain) {
      zone.lists(host)
    }
  }
}

// The host is in the domain, and its addresses have changed.
spec fn is_disturbed(before: Zone, after: Zone, host: Name) -> Bool {
  opaque
  host.is_within(after.domain) and not is_unchanged(before, after, host)
}

// Mail took a known route, and any host that's still meant to take it has other addresses now.
spec fn is_cut_off(before: Zone, after: Zone, name: Name, old_route: Route) -> Bool {
  old_route is :servers(_) | :own_address and every host: Name {
    if is_kept(after, name, old_route, host) {
      not is_unchanged(before, after, host) and (host == name or after.lists(host))
    }
  }
}

// The new file still means this host to take the name's mail, as it did before.
spec fn is_kept(after: Zone, name: Name, old_route: Route, host: Name) -> Bool {
  now = look_up(after, name, :mx).answer
  match old_route {
    :servers(servers) => servers.has(host) and now.names(host)
    :own_address => host == name and now is :nothing
    :elsewhere | :nowhere => false
  }
}

proof fn mx_shows_loss(before: Zone, after: Zone, name: Name, old_route: Route) {
  require is_route(old_route, before, name), is_cut_off(before, after, name, old_route)
  require look_up(before, name, :mx) returns _, look_up(after, name, :mx) returns _
  require every host: Name { not is_kept(after, name, old_route, host) }

  claim can_show(before, after, name, (name, :mx))

  if old_route is :servers(servers) { prove is_mail_server(before, name, servers[0]) }
}

proof fn address_shows_loss(before: Zone, after: Zone, name: Name, old_route: Route, host: Name) {
  require is_route(old_route, before, name), is_cut_off(before, after, name, old_route)
  require is_kept(after, name, old_route, host)

  claim can_show(before, after, name, (host, :a)) or can_show(before, after, name, (host, :aaaa))
}
