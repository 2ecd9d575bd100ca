// The table of intended server moves, and what it turns an answer into.
part move_rules, plans, policy_moves

import addr { Addr }
import ./lookups {
  Answer, Delegation, Lookup, Referral, has_address, is_reachable, is_stand_in, look_up,
}
import ./names { Name }
import ./records { Field, Kind, Value, address_kinds }
import ./syntax { Invalid, quote }
import ./terms { Mention, Need, Word }
import ./texts { is_policy }
import ./zones { Zone }

// For each address or host name that moves, the ones that take its place.
pub type Moves { pub readonly destinations: Map<Field, Set<Field>> }
  claim every _, servers in @destinations { servers.size > 0 }
  // Only a host moves to a host.
  claim every from, servers in @destinations {
    every to in servers { from is :host(_) or to is not :host(_) }
  }

pub fn Moves.new() -> Moves { Moves { destinations: Map() } }

// Reads lines such as `192.0.2.1 -> 198.51.100.1`. A comment starts with # or ;.
pub fn parse(file: [u8]) -> Moves {
  var moves = Moves(), number = 0
  for line in syntax.lines(file) {
    number += 1
    moves.add_line(line.cut('#').0.cut(';').0) catch e { fail e.at(number) }
  }

  moves
}

pub fn Moves.add_all(edit self, other: Moves) {
  claim every from: Field, to: Field {
    @rule_has_move(from, to)
      == ((old self).rule_has_move(from, to) or other.rule_has_move(from, to))
  }

  for from, servers in other.destinations {
    invariant every start: Field, to: Field {
      @rule_has_move(start, to)
        == ((old self).rule_has_move(start, to)
          or (other.rule_has_move(start, to) and not _rest.has(start)))
    }

    @destinations.get_or_insert(from, Set()).add_all(servers)
  }
}

fn Moves.add_line(edit self, line: [u8]) {
  if line.trim().is_empty() { return }

  (left, right) = line.cut_bytes("->")
  from_words = left.words().list()
  to_words = (right else []).words().list()
  if from_words.size != 1 or to_words.is_empty() {
    fail Invalid { message: "expected a move, such as 192.0.2.1 -> 198.51.100.1" }
  }

  from = parse_server(from_words[0])
  for word in to_words {
    to = parse_server(word)
    if family(to) != family(from) {
      fail Invalid { message: "{from.text()} can only move to {family(from)}" }
    }

    @destinations.get_or_insert(from, Set()).add(to)
  }
}

fn parse_server(word: [u8]) -> Field {
  if addr.parse(word) is some(address) { return :address(address) }

  // A mistyped address mustn't pass for a host's name.
  name = names.parse_full(word)
  is_host = word.all(byte => byte.is_letter() or byte is '0'..='9' | '.' | '-' | '_')
    and name.depth() >= 2
    and name.labels[0].any(byte => byte.is_letter())
  if not is_host {
    fail Invalid { message: "{quote(word)} isn't an address or a full host name" }
  }

  :host(name)
}

table family(server: Field) -> Str {
  :address(:v4(_))    => "an IPv4 address"
  :address(:v6(_, _)) => "an IPv6 address"
  else                => "a host name"
}

// Returns what these values would be after the moves. Each is made once, so two servers can swap.
pub fn Moves.apply(self, values: Set<Value>) -> Set<Value> {
  claim @rule_for_apply(values, result)
  claim every value in values {
    every field in value.fields {
      @destinations.has(field) or any moved in result { moved.fields.has(field) }
    }
  }

  Set.of(values.keys().flat_map(value => @apply_to_value(value)))
}

fn Moves.apply_to_value(self, value: Value) -> List<Value> {
  claim every other: Value {
    result.has(other) == @rule_for_apply_to_value(value.fields, other.fields)
  }

  claim result.size > 0
    and every field in value.fields { @destinations.has(field) or result[0].fields.has(field) }

  var moved: List<Value> = [Value { fields: [] }]
  for at, field in value.fields {
    // `moved` has all that the fields so far can turn into.
    invariant every other: Value {
      moved.has(other) == @rule_for_apply_to_value(value.fields[..at], other.fields)
    }

    choices: List<Field> = if @destinations.get(field) is some(to) { to.keys() } else { [field] }
    moved = extend_each(moved, choices)
  }

  moved
}

// Returns each of the values with each of the choices as one more field.
fn extend_each(starts: [Value], choices: [Field]) -> List<Value> {
  claim if starts.size > 0 and choices.size > 0 { result.size > 0 }
  claim every value: Value {
    result.has(value)
      == (value.fields.last() is some(last)
        and choices.has(last)
        and starts.has(Value { fields: value.fields[..value.fields.size - 1] }))
  }

  starts.flat_map(start => choices.map(next => Value { fields: start.fields + [next] }))
}

// Returns each move of a host that the lookup used to reach, to one that it now reaches instead.
fn Moves.redirects(self, before: Lookup, after: Lookup) -> List<(Name, Name)> {
  claim every (from, to) in result { @rule_for_redirects(before, after, from, to) }

  before.path.keys()
    .flat_map(from => @replacements(from).map(to => (from, to)))
    .filter(((_, to)) => after.path.has(to) and not before.path.has(to))
}

fn Moves.replacements(self, host: Name) -> List<Name> {
  claim every to: Name { result.has(to) == @rule_for_replacements(host, to) }

  destinations = @destinations.get(:host(host)) else return []
  destinations.keys().filter_map(to => if to is :host(name) { name } else { none })
}

// Pairs each address with each of its replacements, or with itself if it doesn't move.
pub fn Moves.apply_to_addresses(self, addresses: [Addr]) -> List<(Addr, Addr)> {
  claim every from: Addr, to: Addr {
    result.has((from, to)) == (addresses.has(from) and @rule_becomes(:address(from), :address(to)))
  }

  var pairs = List<(Addr, Addr)>()
  for address in addresses { pairs += @apply_to_address(address) }

  pairs
}

fn Moves.apply_to_address(self, address: Addr) -> List<(Addr, Addr)> {
  claim every from: Addr, to: Addr {
    result.has((from, to)) == (from == address and @rule_becomes(:address(from), :address(to)))
  }

  servers = @destinations.get(:address(address)) else return [(address, address)]
  servers.keys().filter_map(server => if server is :address(to) { (address, to) } else { none })
}

// Whether the new answer is the old one, with each server in it moved.
fn Moves.explain_answer(self, before: Lookup, after: Lookup) -> Bool {
  claim if result { @rule_for_explain_answer(before, after) }
  claim every field: Field {
    if result and before.answer.has(field) { after.answer.has(field) or @destinations.has(field) }
  }

  match (before.answer, after.answer) {
    (:records(was), :records(now)) => @apply(was) == now
    (:referral(was), :referral(now)) =>
      after.delegation is some(delegation) and @explain_referral(was, now, delegation)
    else => false
  }
}

// `delegation` is the new file's.
fn Moves.explain_referral(self, before: Referral, after: Referral, delegation: Delegation) -> Bool {
  claim if result {
    before.name == after.name
      and @rule_for_apply(before.servers, after.servers)
      and every server: Name {
        if before.names(server) { @rule_for_explain_glue(before, after, delegation, server) }
      }
  }

  before.name == after.name
    and @apply(before.servers) == after.servers
    and before.hosts().all(server => @explain_glue(before, after, delegation, server))
}

fn Moves.explain_glue(
  self,
  before: Referral,
  after: Referral,
  delegation: Delegation,
  server: Name,
) -> Bool {
  claim if result { @rule_for_explain_glue(before, after, delegation, server) }

  old_servers = before.hosts()
  new_servers = after.hosts()
  expected = @apply(before.addresses_of([server]))
  prove every value: Value {
    expected.has(value) == @rule_is_moved_glue(before, server, value)
  }

  if new_servers.has(server) and after.addresses_of([server]) != expected { return false }

  // No lookup reaches a server in a delegated subdomain, so only here can its glue be checked.
  heirs = new_servers.filter(heir => {
    @moves_host(server, heir) and delegation.hidden.has(heir) and not old_servers.has(heir)
  })

  prove every heir: Name {
    heirs.has(heir) == @rule_is_heir(before, after, delegation, server, heir)
  }

  if heirs.is_empty() { return true }

  after.addresses_of(heirs) == expected
    and heirs.all(
      heir => not heir.is_within(delegation.cut) or after.glue.any(glue => glue.server == heir)
    )
}

// Whether a server is meant to leave the addresses, or the host, that an answer leads to.
fn Moves.move_away_from(self, answer: Answer) -> Bool {
  claim result == @rule_for_move_away_from(answer)

  match answer {
    :records(values) => values.any(value => value.fields.any(field => @removes(field)))
    :outside(host) => @removes(:host(host))
    :referral(referral) => @removes(:host(referral.name))
    :nothing | :alias_loop => false
  }
}

fn Moves.removes(self, server: Field) -> Bool {
  @destinations.get(server) is some(servers) and not servers.has(server)
}

fn Moves.moves_host(self, from: Name, to: Name) -> Bool {
  @destinations.get(:host(from)) is some(hosts) and hosts.has(:host(to))
}
