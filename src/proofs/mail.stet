// Terms and lemmas for the proof that the survey has a changed lookup for each loss of mail.
part of mail

spec fn is_route(found: Route, zone: Zone, name: Name) -> Bool {
  match found {
    :servers(servers) => servers.size > 0
      and every host: Name { servers.has(host) == is_mail_server(zone, name, host) }
    :own_address => falls_back(zone, name)
    :elsewhere => look_up(zone, name, :mx).answer is :outside(_) | :referral(_)
    :nowhere => bounces(zone, name)
  }
}

// A host that has no address is in the domain, and so is among the trials.
spec fn lists_mail_hosts(zone: Zone, name: Name) -> Bool {
  every host: Name {
    if look_up(zone, name, :mx).answer.names(host) and host.depth() > 0 { zone.lists(host) }
  }
}

// Mail can no longer take the kind of route that it took.
spec fn is_cut_off(after: Zone, name: Name, old_route: Route) -> Bool {
  match old_route {
    :servers(_) => not has_mail_server(after, name) and lists_mail_hosts(after, name)
    :own_address => bounces(after, name)
    :elsewhere | :nowhere => false
  }
}

// The new file still means this host to take the name's mail, as it did before.
spec fn is_kept(after: Zone, name: Name, old_route: Route, host: Name) -> Bool {
  now = look_up(after, name, :mx).answer
  match old_route {
    :servers(servers) => servers.has(host) and now.names(host)
    :own_address => host == name and now is :nothing
    :elsewhere | :nowhere => false
  }
}

proof fn still_covers(
  was: Survey,
  now: Survey,
  before: Zone,
  after: Zone,
  planned: Moves,
  name: Name,
) {
  require was.covers(before, after, planned, name)
  require every lookup: (Name, Kind) {
    if was.blames(lookup, name) { now.blames(lookup, name) }
  }

  claim now.covers(before, after, planned, name)
}

proof fn nothing_to_cover(found: Survey, before: Zone, after: Zone, planned: Moves, name: Name) {
  require not loses_mail(before, after, planned, name)

  claim found.covers(before, after, planned, name)
}

proof fn mx_shows_loss(before: Zone, after: Zone, name: Name, old_route: Route) {
  require is_route(old_route, before, name), is_cut_off(after, name, old_route)
  require look_up(before, name, :mx) returns _, look_up(after, name, :mx) returns _
  require every host: Name { not is_kept(after, name, old_route, host) }

  claim can_show(before, after, name, (name, :mx))

  was = look_up(before, name, :mx).answer
  now = look_up(after, name, :mx).answer
  if old_route is :servers(servers) {
    prove is_mail_server(before, name, servers[0])
    prove not is_kept(after, name, old_route, servers[0])
    equal_answers_name_alike(was, now, servers[0])
  } else {
    prove not is_kept(after, name, old_route, name)
  }

  prove was != now
}

proof fn address_shows_loss(before: Zone, after: Zone, name: Name, old_route: Route, host: Name) {
  require is_route(old_route, before, name), is_cut_off(after, name, old_route)
  require is_kept(after, name, old_route, host)

  claim can_show(before, after, name, (host, :a)) or can_show(before, after, name, (host, :aaaa))

  if old_route is :servers(_) {
    prove is_mail_server(before, name, host) and not is_mail_server(after, name, host)
    prove after.lists(host)
  }

  prove is_reachable(before, host) and not is_reachable(after, host)
}

proof fn equal_answers_name_alike(one: Answer, other: Answer, host: Name) {
  claim if one == other and one.names(host) { other.names(host) }
}
