// What it takes for the table to explain a change, as README.md and NOTES.md have it. The claims
// about what's left out of the findings rest on this, so it calls none of the code that decides
// that.
//
// Every spec function here begins with `rule_`, and no code does. `rule_for_x` is what the claim on
// `x` holds it to, in moves.stet, plans.stet or policy_moves.stet. The others are terms that those
// rules and claims share.
part of moves

spec fn Moves.rule_has_move(self, from: Field, to: Field) -> Bool {
  @destinations.get(from) is some(servers) and servers.has(to)
}

// The server is at `to` after the moves, which is where it was if the table leaves it alone.
pub spec fn Moves.rule_becomes(self, from: Field, to: Field) -> Bool {
  if @destinations.get(from) is some(servers) { servers.has(to) } else { to == from }
}

// Each server that the table lists has moved once, and all else is as it was.
spec fn Moves.rule_for_apply_to_value(self, from: [Field], to: [Field]) -> Bool {
  from.size == to.size and every at in 0..from.size { @rule_becomes(from[at], to[at]) }
}

spec fn Moves.rule_is_moved_value(self, was: Set<Value>, value: Value) -> Bool {
  any start in was { @rule_for_apply_to_value(start.fields, value.fields) }
}

// The new values are all that the old ones turn into, and no others.
spec fn Moves.rule_for_apply(self, was: Set<Value>, now: Set<Value>) -> Bool {
  every value: Value { now.has(value) == @rule_is_moved_value(was, value) }
}

pub spec fn Moves.rule_for_explain(
  self,
  before: Zone,
  after: Zone,
  kind: Kind,
  was: Lookup,
  now: Lookup,
) -> Bool {
  opaque
  if now.answer is :nothing | :alias_loop { return false }
  if kind is :txt and was.answer is :records(old_texts) and now.answer is :records(new_texts) {
    return @rule_for_explain_texts(old_texts, new_texts)
      and @rule_for_supports_policies(after, old_texts)
  }

  is_redirected = any from: Name, to: Name {
    @rule_for_redirects(was, now, from, to) and @rule_for_sound_moves(before, after, from, to)
  }

  had_only_addresses = every field: Field {
    if was.answer.has(field) { field is :address(_) }
  }

  has_new_servers = every from: Name, to: Name {
    if was.answer.relies_on(kind, from) and @rule_for_replacements(from, to) {
      is_reachable(after, to) and @rule_for_sound_moves(before, after, from, to)
    }
  }

  (is_redirected and had_only_addresses) or (@rule_for_explain_answer(was, now) and has_new_servers)
}

// No table passes a new MX, SRV or NS host that has no address. This leaves out a lookup that an
// alias now sends to another name, since the record is judged by the lookup of its own name.
pub proof fn passes_no_missing_host(
  planned: Moves,
  before: Zone,
  after: Zone,
  kind: Kind,
  was: Lookup,
  now: Lookup,
  host: Name,
) {
  require every reached in now.path { was.path.has(reached) }
  require now.answer.relies_on(kind, host) and not was.answer.relies_on(kind, host)

  claim if planned.rule_for_explain(before, after, kind, was, now) { is_reachable(after, host) }

  if planned.rule_for_explain(before, after, kind, was, now) {
    match (was.answer, now.answer) {
      (:records(old_values), :records(new_values)) =>
        new_host_is_replacement(planned, old_values, new_values, host)
      (:referral(old_side), :referral(new_side)) =>
        new_host_is_replacement(planned, old_side.servers, new_side.servers, host)
      else => {}
    }
  }
}

spec fn rule_names_host(values: Set<Value>, host: Name) -> Bool {
  any value in values { value.fields.has(:host(host)) }
}

proof fn new_host_is_replacement(planned: Moves, was: Set<Value>, now: Set<Value>, host: Name) {
  require planned.rule_for_apply(was, now),
    rule_names_host(now, host),
    not rule_names_host(was, host)

  claim any from: Name {
    rule_names_host(was, from) and planned.rule_for_replacements(from, host)
  }
}

// A stand-in replaces a host only if it ends where that host is after the moves.
spec fn Moves.rule_for_sound_moves(self, before: Zone, after: Zone, from: Name, to: Name) -> Bool {
  opaque
  not is_stand_in(after, to) or @rule_for_is_same_server(before, after, from, to)
}

// The lookup used to reach a host that has moved, and now reaches its replacement.
spec fn Moves.rule_for_redirects(
  self,
  before: Lookup,
  after: Lookup,
  from: Name,
  to: Name,
) -> Bool {
  before.path.has(from)
    and after.path.has(to)
    and @rule_for_replacements(from, to)
    and not before.path.has(to)
}

spec fn Moves.rule_for_explain_answer(self, before: Lookup, after: Lookup) -> Bool {
  match (before.answer, after.answer) {
    (:records(was), :records(now)) => @rule_for_apply(was, now)
    (:referral(was), :referral(now)) => was.name == now.name
      and @rule_for_apply(was.servers, now.servers)
      and after.delegation is some(delegation)
      and every server: Name {
        if was.names(server) { @rule_for_explain_glue(was, now, delegation, server) }
      }
    else => false
  }
}

// The host's A or AAAA lookup ends where the old server is after the moves.
pub spec fn Moves.rule_for_is_same_server(
  self,
  before: Zone,
  after: Zone,
  server: Name,
  host: Name,
) -> Bool {
  opaque
  @rule_for_is_same_place(after, look_up(before, server, :a), look_up(after, host, :a))
    or @rule_for_is_same_place(after, look_up(before, server, :aaaa), look_up(after, host, :aaaa))
}

// The server stays where the new lookup ends, or moves there. A move to a stand-in's name doesn't
// say where that is.
spec fn Moves.rule_for_is_same_place(self, after: Zone, was: Lookup, now: Lookup) -> Bool {
  opaque
  was.answer is not :nothing | :alias_loop
    and now.answer is not :nothing | :alias_loop
    and ((was.answer == now.answer and not @rule_for_move_away_from(was.answer))
      or @rule_for_explain_answer(was, now)
      or any from: Name, to: Name {
        @rule_for_redirects(was, now, from, to) and not is_stand_in(after, to)
      })
}

// The table moves a server away from where this answer leads.
spec fn Moves.rule_for_move_away_from(self, answer: Answer) -> Bool {
  match answer {
    :outside(host) => not @rule_becomes(:host(host), :host(host))
    :referral(referral) => not @rule_becomes(:host(referral.name), :host(referral.name))
    else => any field: Field { answer.has(field) and not @rule_becomes(field, field) }
  }
}

// The table moves one host to the other.
spec fn Moves.rule_for_replacements(self, from: Name, to: Name) -> Bool {
  @destinations.has(:host(from)) and @rule_becomes(:host(from), :host(to))
}

spec fn Moves.rule_is_heir(
  self,
  was: Referral,
  now: Referral,
  delegation: Delegation,
  server: Name,
  heir: Name,
) -> Bool {
  @rule_for_replacements(server, heir)
    and delegation.hidden.has(heir)
    and now.names(heir)
    and not was.names(heir)
}

spec fn Moves.rule_is_moved_glue(self, was: Referral, server: Name, value: Value) -> Bool {
  any start: Value {
    was.has_glue(server, start) and @rule_for_apply_to_value(start.fields, value.fields)
  }
}

// An old server's addresses are still its own if it stays, and are shared among any heirs.
spec fn Moves.rule_for_explain_glue(
  self,
  was: Referral,
  now: Referral,
  delegation: Delegation,
  server: Name,
) -> Bool {
  is_kept = every value: Value {
    now.has_glue(server, value) == @rule_is_moved_glue(was, server, value)
  }

  is_shared = every value: Value {
    @rule_is_moved_glue(was, server, value) == any heir: Name {
      @rule_is_heir(was, now, delegation, server, heir) and now.has_glue(heir, value)
    }
  }

  (is_kept or not now.names(server)) and every heir: Name {
    if @rule_is_heir(was, now, delegation, server, heir) {
      is_shared
        and (not heir.is_within(delegation.cut) or any glue in now.glue { glue.server == heir })
    }
  }
}

// Each old text has become a new one, and each new text comes from an old one.
spec fn Moves.rule_for_explain_texts(self, was: Set<Value>, now: Set<Value>) -> Bool {
  now.size <= was.size
    and every from in was { @rule_has_heirs(was, now, from) }
    and every to in now { @rule_has_sources(was, now, to) }
}

// Policies that are alike need as many on the other side, and any other text has to be there
// itself.
spec fn Moves.rule_has_heirs(self, was: Set<Value>, now: Set<Value>, from: Value) -> Bool {
  opaque
  if is_policy(from) {
    now.keys().count(to => @rule_text_becomes(from, to)) >= rule_for_count_alike(was, from)
  } else {
    now.has(from)
  }
}

spec fn Moves.rule_has_sources(self, was: Set<Value>, now: Set<Value>, to: Value) -> Bool {
  opaque
  if is_policy(to) {
    was.keys().count(from => @rule_text_becomes(from, to)) >= rule_for_count_alike(now, to)
  } else {
    was.has(to)
  }
}

// How many of the texts are shown just as this one is.
spec fn rule_for_count_alike(values: Set<Value>, text: Value) -> Int {
  values.keys().count(other => {
    other.fields is [:txt(shown, _)] and text.fields is [:txt(wanted, _)] and shown == wanted
  })
}

spec fn Moves.rule_text_becomes(self, from: Value, to: Value) -> Bool {
  opaque
  if is_policy(from) {
    is_policy(to) and @rule_for_explain_policy(terms.words(from), terms.words(to))
  } else {
    from == to
  }
}

// The new words can be cut into runs, one in the place of each old word.
spec fn Moves.rule_for_explain_policy(self, was: [Word], now: [Word]) -> Bool {
  last = was.last() else return now.is_empty()
  any cut in 0..=now.size {
    @rule_for_explain_policy(was[..was.size - 1], now[..cut])
      and @rule_for_find_ends(last, now[cut..])
  }
}

// A term that names a moved server becomes one like it for each replacement, and may stay among
// them. Any other word stays as it is.
spec fn Moves.rule_for_find_ends(self, word: Word, run: [Word]) -> Bool {
  if word.mention is some(was) and @destinations.get(was.server) is some(servers) {
    rule_for_replaces(run, was, servers)
  } else {
    run.size == 1 and run[0] == word
  }
}

spec fn rule_for_replaces(run: [Word], was: Mention, servers: Set<Field>) -> Bool {
  are_alike = every heir in run {
    heir.mention is some(now)
      and now.frame == was.frame
      and (now.server == was.server or servers.has(now.server))
  }

  are_alike and rule_names_each_once(run) and every server in servers {
    any heir in run { heir.names(server) }
  }
}

spec fn rule_names_each_once(run: [Word]) -> Bool {
  every at, word in run {
    every earlier in run[..at] {
      not (word.mention is some(named) and earlier.names(named.server))
    }
  }
}

// The new file doesn't show that any replacement host lacks what its term needs.
spec fn Moves.rule_for_supports_policies(self, after: Zone, values: Set<Value>) -> Bool {
  every mention in terms.mentions(values) {
    every to: Name {
      if mention.server is :host(from) and @rule_for_replacements(from, to) {
        rule_for_supplies(after, to, mention.need)
      }
    }
  }
}

spec fn rule_for_supplies(zone: Zone, host: Name, need: Need) -> Bool {
  match need {
    :address => is_reachable(zone, host)
    :mx_record => look_up(zone, host, :mx).answer is not :nothing | :alias_loop
    :one_policy => match look_up(zone, host, :txt).answer {
      :records(values) => values.keys().count(is_policy) == 1
      :outside(_) | :referral(_) => true
      :nothing | :alias_loop => false
    }
  }
}

// The words that name no server, such as `-all` or a range, are the same and in the same order. A
// word goes only if its server moves, and a word comes only for such a server or its replacement.
spec fn rule_keeps_the_rest(planned: Moves, was: [Word], now: [Word]) -> Bool {
  was.filter(word => word.mention is none) == now.filter(word => word.mention is none)
    and every word in was {
      now.has(word) or (word.mention is some(named) and planned.destinations.has(named.server))
    }
    and every word in now {
      was.has(word) or any source in was { rule_is_moved_from(planned, word, source) }
    }
}

spec fn rule_is_moved_from(planned: Moves, word: Word, source: Word) -> Bool {
  source.mention is some(was)
    and word.mention is some(now)
    and now.frame == was.frame
    and planned.destinations.has(was.server)
    and (now.server == was.server or planned.rule_becomes(was.server, now.server))
}

// A move changes nothing in a policy but the servers that it moves.
pub proof fn rewords_only_moved_servers(planned: Moves, was: [Word], now: [Word]) {
  require planned.rule_for_explain_policy(was, now)

  claim rule_keeps_the_rest(planned, was, now)

  if was.size > 0 {
    prove every cut in 0..=now.size {
      if planned.rule_for_explain_policy(was[..was.size - 1], now[..cut])
          and planned.rule_for_find_ends(was[was.size - 1], now[cut..]) {
        rule_keeps_the_rest(planned, was, now)
      }
    } by {
      rewords_only_moved_servers(planned, was[..was.size - 1], now[..cut])
      prove now[cut..].filter(word => word.mention is none)
        == [was[was.size - 1]].filter(word => word.mention is none)
    }
  }
}
