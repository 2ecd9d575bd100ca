// A plain reading of the rules for moves in README.md and NOTES.md, and random moves to try it on.
// Like the plain name server, it works on text and calls nothing of the program's.
import random { Rng }
import ./model { Delegation, Line, Reply, is_under, server_of }

pub data Move { from: Text, to: Text }

pub fn write(plan: [Move]) -> Text { plan.map(move => "{move.from} -> {move.to}\n").join("") }

pub fn destinations(plan: [Move], server: Str) -> List<Text> {
  plan.filter(move => move.from == server).map(move => move.to)
}

pub fn moved(plan: [Move], value: Str) -> List<Text> {
  server = server_of(value)
  to = destinations(plan, server)
  if to.is_empty() { [value] } else { to.map(each => value.trim_suffix(server) + each) }
}

fn becomes(plan: [Move], was: [Text], now: [Text]) -> Bool {
  Set.of(was.flat_map(value => moved(plan, value))) == Set.of(now)
}

fn glue_of(delegation: Delegation, servers: [Text]) -> List<Text> {
  delegation.glue.filter(line => servers.has(line.owner)).map(line => line.value)
}

fn explains_delegation(plan: [Move], was: Delegation, now: Delegation) -> Bool {
  if was.name != now.name or not becomes(plan, was.servers, now.servers) { return false }

  for server in was.servers {
    old_glue = glue_of(was, [server])
    if now.servers.has(server) and not becomes(plan, old_glue, glue_of(now, [server])) {
      return false
    }

    heirs = destinations(plan, server).filter(to => now.hidden.has(to) and not was.servers.has(to))
    if heirs.any(heir => is_under(heir, now.cut) and glue_of(now, [heir]).is_empty()) {
      return false
    }

    if not heirs.is_empty() and not becomes(plan, old_glue, glue_of(now, heirs)) { return false }
  }

  true
}

fn redirects(move: Move, was: Reply, now: Reply) -> Bool {
  was.path.has(move.from) and now.path.has(move.to) and not was.path.has(move.to)
}

fn ends_as_planned(plan: [Move], was: Reply, now: Reply) -> Bool {
  match (was.end, now.end) {
    (:found(old_values), :found(new_values)) => becomes(plan, old_values, new_values)
    (:referred(old_side), :referred(new_side)) => explains_delegation(plan, old_side, new_side)
    else => false
  }
}

// The hosts in a reply that mail, a service or a subdomain needs to reach.
pub fn servers(reply: Reply, kind: Str) -> List<Text> {
  match reply.end {
    :found(values) if kind == "MX" or kind == "SRV" => values.map(value => server_of(value))
    :referred(referral) => referral.servers
    else => []
  }
}

fn is_misplaced(made: Migration, move: Move) -> Bool {
  model.is_stand_in(made.after, move.to) and not is_same_server(made, move.from, move.to)
}

pub fn explains(made: Migration, kind: Str, was: Reply, now: Reply) -> Bool {
  if now.is_failure() { return false }

  had_other_records = was.end is :found(_) and kind != "A" and kind != "AAAA"
  for move in made.plan {
    if not had_other_records and redirects(move, was, now) and not is_misplaced(made, move) {
      return true
    }
  }

  for move in made.plan.filter(move => servers(was, kind).has(move.from)) {
    if not model.has_address(made.after, move.to) or is_misplaced(made, move) { return false }
  }

  ends_as_planned(made.plan, was, now)
}

// Whether the host's lookup in the new zone ends where the old server stays, or moves to.
pub fn is_same_server(made: Migration, server: Str, host: Str) -> Bool {
  ["A", "AAAA"].any(kind => {
    was = model.resolve(made.before, server, kind)
    now = model.resolve(made.after, host, kind)
    if was.is_failure() or now.is_failure() { return false }

    (was.text() == now.text() and not leaves(made.plan, was))
      or ends_as_planned(made.plan, was, now)
      or made.plan.any(move => {
        redirects(move, was, now) and not model.is_stand_in(made.after, move.to)
      })
  })
}

// Whether the plan takes a server away from the addresses or the host that a reply ends at.
fn leaves(plan: [Move], reply: Reply) -> Bool {
  places: List<Text> = if reply.end is :found(values) { values } else { reply.path.last_items(1) }
  places.any(place => not moved(plan, place).has(place))
}

// Two zones, and the moves that were meant to turn the first into the second.
pub data Migration { before: List<Line>, after: List<Line>, plan: List<Move> }

pub fn add(edit lines: List<Line>, line: Line) {
  if model.may_add(lines, line) { lines.push(line) }
}

fn random_address(kind: Str, edit rng: Rng) -> Text {
  if kind == "A" { "192.0.2.{1 + rng.below(3)}" } else { "::{1 + rng.below(3)}" }
}

// The table takes no wildcards. Half of these hosts are directly below `near`, if there's room.
fn random_host(near: Str, edit rng: Rng) -> Text {
  host: Text = match rng.below(6) {
    0 => ["x.net", "y.net"][rng.below(2)]
    1..=3 if near.count(".") < 3 => "{["a", "b"][rng.below(2)]}.{near}"
    else => model.random_name(edit rng)
  }

  host.replace("*", "a")
}

// Adds a record that names one or two servers, and their addresses. Random lines seldom line up so.
fn add_service(edit lines: List<Line>, edit rng: Rng) {
  owner = model.random_name(edit rng)
  (kind, start) = [
    ("MX", "10 "),
    ("MX", "10 "),
    ("MX", "10 "),
    ("NS", ""),
    ("NS", ""),
    ("NS", ""),
    ("CNAME", ""),
    ("CNAME", ""),
    ("ALIAS", ""),
    ("SRV", "0 0 1 "),
    ("PTR", ""),
  ][rng.below(11)]
  for _ in 0..=rng.below(2) {
    host = random_host(owner, edit rng)
    add(edit lines, Line { owner, kind, value: "{start}{host}" })
    if not is_under(host, model.apex) { continue }

    for _ in 0..=rng.below(2) {
      family: Text = ["A", "A", "AAAA"][rng.below(3)]
      value = random_address(family, edit rng)
      add(edit lines, Line { owner: host, kind: family, value })

      // Mail can fall back to this, which may or may not be its server's.
      if kind == "MX" and rng.below(2) == 0 {
        add(edit lines, Line { owner, kind: family, value: random_address(family, edit rng) })
      }
    }
  }
}

// Adds a wildcard that answers for hosts, with what may or may not be their own address.
fn add_wildcard(edit lines: List<Line>, edit rng: Rng) {
  owner = "*.{["", "", "a.", "b."][rng.below(4)]}{model.apex}"
  kind: Text = ["A", "A", "AAAA", "CNAME"][rng.below(4)]
  value = if kind == "CNAME" {
    random_host(model.apex, edit rng)
  } else {
    random_address(kind, edit rng)
  }

  add(edit lines, Line { owner, kind, value })
}

// Most of the moves are of servers that the zone names. They may split, merge, chain or swap.
fn random_plan(lines: [Line], edit rng: Rng) -> List<Move> {
  var plan = List<Move>()
  for _ in 0..rng.below(5) {
    line = rng.choice(lines) else break
    from = server_of(line.value)
    if line.kind == "DS" or from.contains("*") { continue }

    for _ in 0..=rng.below(4) / 3 {
      to = if line.is_address() {
        random_address(line.kind, edit rng)
      } else {
        random_host(line.owner, edit rng)
      }

      plan.push(Move { from, to })
    }
  }

  plan
}

// Makes the moves, but now and then forgets one or drops a record, most often an MX.
fn carry_out(lines: [Line], plan: [Move], edit rng: Rng) -> List<Line> {
  var after = List<Line>()
  for line in lines {
    new_values: List<Text> = if rng.below(10) == 0 { [line.value] } else { moved(plan, line.value) }
    heirs =
      destinations(plan, line.owner).filter(to => line.is_address() and is_under(to, model.apex))
    for owner in [line.owner] + heirs {
      for value in new_values {
        is_dropped = rng.below(if line.kind == "MX" { 3 } else { 10 }) == 0
        if not is_dropped { add(edit after, Line { owner, kind: line.kind, value }) }
      }
    }
  }

  after
}

// Leaves out all the records of a host that another record names.
fn forget_host(edit lines: List<Line>, edit rng: Rng) {
  hosts = lines.map(line => server_of(line.value)).filter(host => host.ends_with(".{model.apex}"))
  forgotten = rng.choice(hosts) else return
  lines.retain(line => line.owner != forgotten)
}

pub fn random_migration(edit rng: Rng) -> Migration {
  var before = List<Line>()
  for _ in 0..=rng.below(3) { add_service(edit before, edit rng) }
  model.add_random_lines(edit before, rng.below(4), edit rng)
  if rng.below(3) == 0 { add_wildcard(edit before, edit rng) }

  plan = random_plan(before, edit rng)
  var after = carry_out(before, plan, edit rng)
  model.add_random_lines(edit after, rng.below(3), edit rng)
  if rng.below(4) == 0 { add_wildcard(edit after, edit rng) }
  if rng.below(2) == 0 { forget_host(edit after, edit rng) }
  Migration { before, after, plan }
}
