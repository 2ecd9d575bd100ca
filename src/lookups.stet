// What one side would answer to a lookup, once its aliases have been followed.
import ./names { Name }
import ./records { Field, Kind, Value, address_kinds }
import ./zones { Zone }

// What the person who asked ends up with. How it was reached isn't part of it, and nor is whether
// an empty answer says that the name exists.
pub type Answer =
  | records(Set<Value>)
  | nothing
  | outside(Name)  // An alias leads out of the domain, to a name that neither file speaks for.
  | referral(Referral)
  | alias_loop

pub fn Answer.is_failure(self) -> Bool { self is :nothing | :alias_loop }

// The lookup left the domain or met a delegation, so the file doesn't say how it ends.
pub fn Answer.is_elsewhere(self) -> Bool { self is :outside(_) | :referral(_) }

pub fn Answer.values(self) -> List<Value> {
  if self is :records(values) { values.keys() } else { [] }
}

pub fn Answer.has_more_than_addresses(self) -> Bool {
  claim result == any field: Field { @has(field) and field is not :address(_) }

  self is :records(values)
    and values.any(value => value.fields.any(field => field is not :address(_)))
}

pub spec fn Answer.has(self, field: Field) -> Bool {
  self is :records(values) and any value in values { value.fields.has(field) }
}

pub spec fn Answer.names(self, host: Name) -> Bool { @has(:host(host)) }

// It's an MX, SRV or NS record that names the host.
pub spec fn Answer.relies_on(self, kind: Kind, host: Name) -> Bool {
  if self is :referral(referral) {
    referral.names(host)
  } else {
    kind is :mx | :srv and @names(host)
  }
}

// The hosts that mail, a service or a delegated subdomain needs to reach.
pub fn Answer.servers(self, kind: Kind) -> List<Name> {
  claim every host: Name { result.has(host) == @relies_on(kind, host) }

  match self {
    :records(values) if kind is :mx | :srv => records.hosts(values)
    :referral(referral) => referral.hosts()
    else => []
  }
}

// The lookup is sent on to a delegated subdomain's servers, which will be asked about `name`.
pub data Referral { name: Name, servers: Set<Value>, glue: Set<Glue> }

// The address of a name server that's in a delegated subdomain, and so can't be looked up.
pub data Glue { server: Name, value: Value }

pub spec fn Referral.names(self, server: Name) -> Bool {
  any value in @servers { value.fields.has(:host(server)) }
}

pub fn Referral.hosts(self) -> List<Name> { records.hosts(@servers) }

pub spec fn Referral.has_glue(self, server: Name, value: Value) -> Bool {
  @glue.has(Glue { server, value })
}

// Returns the glue that these servers have between them.
pub fn Referral.addresses_of(self, servers: [Name]) -> Set<Value> {
  claim every value: Value {
    result.has(value) == any server in servers { @has_glue(server, value) }
  }

  Set.of(@glue.filter_map(each => if servers.has(each.server) { each.value } else { none }))
}

// `cut` is the subdomain that's delegated. `hidden` has those of its servers that are in it, or in
// another delegated subdomain.
pub data Delegation { cut: Name, hidden: List<Name> }

// `path` has the name that was asked for, and then each alias's target, in order. There's a
// `delegation` if the answer is a referral.
pub data Lookup { path: Set<Name>, answer: Answer, delegation: Delegation? = none }

pub fn Lookup.last_name(self) -> read Name { @path.key_at(@path.size - 1) }

// A lookup without its path. Keeping the path of every name on a long chain would take gigabytes.
pub data Ending { last_name: Name, answer: Answer }

pub fn Lookup.ending(self) -> Ending { Ending { last_name: @last_name(), answer: @answer } }

pub type Step = follow(Name) | stop(Answer)

// The name's own records decide what becomes of a lookup that reaches it.
spec fn heeds_own_records(lookup: Lookup, zone: Zone, name: Name, kind: Kind) -> Bool {
  match zone.own_kind(name, kind) {
    none => lookup.answer is :nothing
    some(:cname | :alias) => any target in lookup.path { is_alias(zone, name, kind, target) }
    some(:ns) => lookup.answer is :referral(_)
    some(_) => lookup.answer is :records(values) and values == zone.values(name, kind)
  }
}

spec fn is_alias(zone: Zone, name: Name, kind: Kind, target: Name) -> Bool {
  zone.own_kind(name, kind) is some(own)
    and own is :cname | :alias
    and any value in zone.values(name, own) { value.fields.has(:host(target)) }
}

// The name that an alias sends a lookup on to.
pub spec fn next(zone: Zone, name: Name, kind: Kind) -> Name? {
  if step(zone, name, kind) returns _ and step(zone, name, kind) is :follow(target) {
    target
  } else {
    none
  }
}

// An alias leads from each of these names to the one after it, and none comes twice.
pub spec fn is_chain(zone: Zone, kind: Kind, chain: [Name]) -> Bool {
  chain.size > 0
    and chain.all_distinct(name => name)
    and every at in 1..chain.size { next(zone, chain[at - 1], kind) == chain[at] }
}

// Any records in the answer are written somewhere in the file.
pub spec fn is_from_file(answer: Answer, zone: Zone, kind: Kind) -> Bool {
  if answer is :records(values) {
    any owner: Name {
      every value in values { zone.holds(owner, kind, value) }
    }
  } else {
    true
  }
}

// Every name that an alias points at.
spec fn targets(zone: Zone) -> [Name] {
  (zone.all_values(:cname) + zone.all_values(:alias))
    .flat_map(value => value.fields)
    .filter_map(field => if field is :host(name) { name } else { none })
}

proof fn is_target(zone: Zone, value: Value, target: Name) {
  require zone.all_values(:cname).has(value) or zone.all_values(:alias).has(value)
  require value.fields.has(:host(target))

  claim targets(zone).has(target)

  values = zone.all_values(:cname) + zone.all_values(:alias)
  prove values.has(value)
  prove values.flat_map(each => each.fields).has(:host(target))
}

pub fn look_up(zone: Zone, name: Name, kind: Kind) -> Lookup {
  claim terminates

  // The lookup follows every alias, and is called a loop just if one leads back into its path.
  spec chain = result.path.keys()
  claim is_chain(zone, kind, chain) and chain[0] == name
  claim match next(zone, chain[chain.size - 1], kind) {
    some(target) => result.answer is :alias_loop and chain.has(target)
    none => result.answer is not :alias_loop
  }

  claim if not name.is_within(zone.domain) { result.answer is :outside(_) }
  claim is_from_file(result.answer, zone, kind)

  // No wildcard answers for a listed name, whether it was asked for or an alias led to it.
  claim every reached in result.path {
    if zone.speaks_for(reached) { heeds_own_records(result, zone, reached, kind) }
  }

  spec reachable = [name] + targets(zone)
  var path = Set<Name>(), current = name
  while path.add(current) {
    invariant if path.is_empty() {
      current == name
    } else {
      is_chain(zone, kind, path.keys())
        and path.keys()[0] == name
        and next(zone, path.keys()[path.size - 1], kind) == current
    }

    invariant reachable.has(current) and every passed in path { reachable.has(passed) }
    invariant every passed in path {
      if zone.speaks_for(passed) {
        is_alias(zone, passed, kind, current)
          or any target in path { is_alias(zone, passed, kind, target) }
      }
    }

    decreases reachable.size - path.size

    // No name comes twice, so the path can't outgrow the names that there are.
    proof pigeonhole(path.keys(), each => each, reachable)
    match take step(zone, current, kind) {
      :follow(target) => current = target
      :stop(answer) => {
        delegation = if answer is :referral(_) { find_delegation(zone, current) } else { none }
        return Lookup { path, answer, delegation }
      }
    }
  }

  Lookup { path, answer: :alias_loop }
}

pub fn step(zone: Zone, name: Name, kind: Kind) -> Step {
  claim result is not :stop(:alias_loop)
  claim if not name.is_within(zone.domain) { result is :stop(:outside(_)) }
  claim if result is :stop(answer) { is_from_file(answer, zone, kind) }
  claim if result is :follow(target) { zone.lists(target) or not target.is_within(zone.domain) }
  claim if result is :follow(target) { targets(zone).has(target) }
  claim if zone.speaks_for(name) {
    match zone.own_kind(name, kind) {
      none => result is :stop(:nothing)
      some(:cname | :alias) => result is :follow(target) and is_alias(zone, name, kind, target)
      some(:ns) => result is :stop(:referral(_))
      some(_) => result is :stop(:records(values)) and values == zone.values(name, kind)
    }
  }

  source = zone.source(name, kind)
    else return :stop(if name.is_within(zone.domain) { :nothing } else { :outside(name) })
  values = zone.values(source.owner, source.kind)
  match source.kind {
    :cname | :alias => {
      value = values.key_at(0)
      target = value.hosts()[0]
      prove zone.holds(source.owner, source.kind, value)
      prove value.fields.has(:host(target))
      prove zone.all_values(source.kind).has(value)
      proof is_target(zone, value, target)
      :follow(target)
    }
    :ns => :stop(:referral(Referral { name, servers: values, glue: find_glue(zone, source.owner) }))
    else => :stop(:records(values))
  }
}

spec fn is_answered(zone: Zone, host: Name, kind: Kind) -> Bool {
  look_up(zone, host, kind).answer is not :nothing | :alias_loop
}

pub spec fn is_reachable(zone: Zone, host: Name) -> Bool {
  is_answered(zone, host, :a) or is_answered(zone, host, :aaaa)
}

// A host that the file doesn't speak for is taken to have one.
pub fn has_address(zone: Zone, host: Name) -> Bool {
  claim result == is_reachable(zone, host)
  claim result or host.is_within(zone.domain)

  address_kinds.any(kind => not look_up(zone, host, kind).answer.is_failure())
}

// Whether a wildcard answers any step of the host's address lookup. If so, the host may have an
// address only because it was never added.
pub fn is_stand_in(zone: Zone, host: Name) -> Bool {
  claim if result { host.is_within(zone.domain) }

  meets_wildcard(zone, host, :a) or meets_wildcard(zone, host, :aaaa)
}

fn meets_wildcard(zone: Zone, host: Name, kind: Kind) -> Bool {
  look_up(zone, host, kind).path.any(name => zone.locate(name) is :wildcard(_))
}

fn find_delegation(zone: Zone, name: Name) -> Delegation? {
  cut = try zone.find_cut(name)
  Delegation { cut, hidden: hidden_servers(zone, cut) }
}

fn hidden_servers(zone: Zone, cut: Name) -> List<Name> {
  records.hosts(zone.values(cut, :ns)).filter(server => zone.locate(server) is :delegated(_))
}

pub fn find_glue(zone: Zone, cut: Name) -> Set<Glue> {
  var glue = Set<Glue>()
  for server in hidden_servers(zone, cut) {
    for kind in address_kinds {
      for value in zone.values(server, kind) { glue.add(Glue { server, value }) }
    }
  }

  glue
}

pub fn Answer.text(self) -> Text {
  match self {
    :records(values) => records.sorted_texts(values).join(", ")
    :nothing => "no answer"
    :outside(name) => "whatever {name.text()} answers"
    :referral(referral) => referral.text()
    :alias_loop => "an alias loop"
  }
}

fn Referral.text(self) -> Text {
  text = "{@name.text()} is delegated to {records.sorted_texts(@servers).join(", ")}"
  glue = @glue.map(each => "{each.server.text()} at {each.value.text()}").sorted()
  if glue.is_empty() { text } else { "{text}, with {glue.join(", ")}" }
}
