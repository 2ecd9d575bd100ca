// The table of moves set against the two files, and which changed answers it then explains.
part of moves

// Each move of a host is judged just once, since a lookup on a long chain may meet all of them.
pub type Plan {
  pub readonly moves: read Moves,
  pub readonly before: read Zone,
  pub readonly after: read Zone,
  own_hosts: Set<Name>,            // the replacements that aren't stand-ins
  sound_moves: Set<(Name, Name)>,  // all but those to a stand-in that leads to some other server
}
  claim every host in @own_hosts { not is_stand_in(@after, host) }
  claim every (from, to) in @sound_moves { @moves.rule_for_sound_moves(@before, @after, from, to) }

pub fn Plan.new(moves: Moves, before: Zone, after: Zone) -> Plan {
  claim identical(result.moves, moves)
  claim identical(result.before, before) and identical(result.after, after)

  host_moves = moves.destinations.keys().flat_map(from => {
    if from is :host(host) { moves.replacements(host).map(to => (host, to)) } else { [] }
  })

  own_hosts = Set.of(host_moves.map(((_, to)) => to)).filter(to => not is_stand_in(after, to))
  var plan = Plan { moves, before, after, own_hosts, sound_moves: Set() }
  for (from, to) in host_moves {
    if plan.own_hosts.has(to) or plan.is_same_server(from, to) { plan.sound_moves.add((from, to)) }
  }

  plan
}

// Whether the table accounts for the whole of a change, from `was` in the old file to `now` in the
// new.
pub fn Plan.explain(self, kind: Kind, was: Lookup, now: Lookup) -> Bool {
  claim if result { @moves.rule_for_explain(@before, @after, kind, was, now) }

  // A host may take new addresses as it moves. Anything else that an answer had, such as a mail
  // server or a text, is still there unless the table moves that very thing. A policy's words are
  // held to the same by `rule_for_explain`.
  claim every field: Field {
    if result and was.answer.has(field) and field is not :address(_) {
      now.answer.has(field)
        or @moves.destinations.has(field)
        or (kind is :txt and is_policy(Value { fields: [field] }))
    }
  }

  if now.answer.is_failure() { return false }
  if kind is :txt and was.answer is :records(old_texts) and now.answer is :records(new_texts) {
    return @moves.explain_texts(old_texts, new_texts) and @supports_policies(old_texts)
  }

  if not was.answer.has_more_than_addresses()
      and @moves.redirects(was, now).any(move => @sound_moves.has(move)) {
    return true
  }

  @moves.explain_answer(was, now)
    and was.answer.servers(kind).all(server => @has_replacements(server))
}

// Whether the new file really has each host that a server moves to.
fn Plan.has_replacements(self, server: Name) -> Bool {
  claim every to: Name {
    if result and @moves.rule_for_replacements(server, to) {
      is_reachable(@after, to) and @moves.rule_for_sound_moves(@before, @after, server, to)
    }
  }

  @moves.replacements(server).all(to => has_address(@after, to) and @sound_moves.has((server, to)))
}

// Whether the new file's lookup of `host` ends where the old file's `server` is after the moves.
pub fn Plan.is_same_server(self, server: Name, host: Name) -> Bool {
  claim if result {
    @moves.rule_for_is_same_server(@before, @after, server, host)
  }

  address_kinds.any(kind => {
    @is_same_place(look_up(@before, server, kind), look_up(@after, host, kind))
  })
}

fn Plan.is_same_place(self, was: Lookup, now: Lookup) -> Bool {
  claim if result { @moves.rule_for_is_same_place(@after, was, now) }

  if was.answer.is_failure() or now.answer.is_failure() { return false }

  (was.answer == now.answer and not @moves.move_away_from(was.answer))
    or @moves.explain_answer(was, now)
    or @moves.redirects(was, now).any(((_, to)) => @own_hosts.has(to))
}
