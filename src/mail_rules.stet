// When mail counts as lost, as NOTES.md has it. The claims that lost mail is reported rest on this,
// so it calls none of the code that looks for it.
part of mail

spec fn is_answered(zone: Zone, host: Name, kind: Kind) -> Bool {
  look_up(zone, host, kind).answer is not :nothing | :alias_loop
}

spec fn is_reachable(zone: Zone, host: Name) -> Bool {
  is_answered(zone, host, :a) or is_answered(zone, host, :aaaa)
}

spec fn is_mail_server(zone: Zone, name: Name, host: Name) -> Bool {
  look_up(zone, name, :mx).answer.names(host) and host.depth() > 0 and is_reachable(zone, host)
}

pub spec fn has_mail_server(zone: Zone, name: Name) -> Bool {
  any host: Name { is_mail_server(zone, name, host) }
}

spec fn falls_back(zone: Zone, name: Name) -> Bool {
  look_up(zone, name, :mx).answer is :nothing and is_reachable(zone, name)
}

// A sender has nowhere to take the name's mail.
pub spec fn bounces(zone: Zone, name: Name) -> Bool {
  look_up(zone, name, :mx).answer is not :outside(_) | :referral(_)
    and not has_mail_server(zone, name)
    and not falls_back(zone, name)
}

// The name's own address is the server's and stays so, or is where that moved to.
spec fn takes_over(before: Zone, after: Zone, planned: Moves, server: Name, name: Name) -> Bool {
  any kind: Kind {
    was = look_up(before, server, kind)
    now = look_up(after, name, kind)
    kind is :a | :aaaa
      and is_answered(before, server, kind)
      and ((was.answer == now.answer and not planned.vacate(was.answer))
        or planned.account_for(was, now))
  }
}

pub spec fn loses_mail(before: Zone, after: Zone, planned: Moves, name: Name) -> Bool {
  if not has_mail_server(before, name) {
    return name == before.domain and falls_back(before, name) and bounces(after, name)
  }

  keeps_a_server = any server: Name {
    is_mail_server(before, name, server) and takes_over(before, after, planned, server, name)
  }

  bounces(after, name) or (falls_back(after, name) and not keeps_a_server)
}
