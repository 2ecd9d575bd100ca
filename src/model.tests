// A slow, plain name server for the tests to compare with, and random zones to give it. It works on
// text, and calls nothing of the program's.
import random { Rng }

pub const apex = "example.com"

// Names are in full and in lower case. A text's strings are joined here, and written with a cut
// after their first `cut` characters, unless that's 0.
pub data Line { owner: Text, kind: Text, value: Text, cut: Size = 0 }

pub fn is_under(name: Str, above: Str) -> Bool { name == above or name.ends_with(".{above}") }

pub fn parent(name: Str) -> Text { name.cut('.').1 else panic("the name is below the domain") }

// In these zones, a value's server is its last word.
pub fn server_of(value: Str) -> Text { value.words().last() else panic("a value has a word") }

// Whether the record belongs to or points at this name, or one below it.
pub fn Line.mentions(self, name: Str) -> Bool {
  is_under(@owner, name) or is_under(server_of(@value), name)
}

pub fn values(lines: [Line], owner: Str, kind: Str) -> List<Text> {
  found = lines.filter(line => line.owner == owner and line.kind == kind)
  Set.of(found).map(line => line.value).sorted()
}

fn exists(lines: [Line], name: Str) -> Bool {
  name == apex or lines.any(line => is_under(line.owner, name))
}

fn wildcard_for(lines: [Line], name: Str) -> Text {
  var above: Text = name
  while not exists(lines, above) { above = parent(above) }
  "*.{above}"
}

// `hidden` has the servers that are in `cut` or another delegated subdomain, and `glue` has their
// addresses.
pub data Delegation {
  name: Text,
  cut: Text,
  servers: List<Text>,
  hidden: List<Text>,
  glue: List<Line>,
}

pub type End = found(List<Text>) | nothing | outside(Text) | referred(Delegation) | goes_round

// `path` has each name that the lookup passed through.
pub data Reply { path: List<Text>, end: End }

pub fn Reply.is_failure(self) -> Bool { @end is :nothing | :goes_round }

pub fn resolve(lines: [Line], name: Str, kind: Str) -> Reply {
  var current: Text = name, path = List<Text>()

  // A lookup that follows more aliases than there are has used one twice.
  for _ in 0..=lines.size {
    path.push(current)
    if not is_under(current, apex) { return Reply { path, end: :outside(current) } }

    cuts = lines.filter(line => line.kind == "NS" and is_under(current, line.owner))
    if cuts.min_by(line => line.owner.size) is some(cut)
        and not (kind == "DS" and cut.owner == current) {
      return Reply { path, end: :referred(delegation(lines, current, cut.owner)) }
    }

    owner: Text = if exists(lines, current) { current } else { wildcard_for(lines, current) }
    found = values(lines, owner, kind)
    if not found.is_empty() { return Reply { path, end: :found(found) } }

    var targets = values(lines, owner, "CNAME")
    if kind == "A" or kind == "AAAA" { targets += values(lines, owner, "ALIAS") }
    current = targets.first() else return Reply { path, end: :nothing }
  }

  Reply { path, end: :goes_round }
}

pub fn has_address(lines: [Line], host: Str) -> Bool {
  ["A", "AAAA"].any(kind => not resolve(lines, host, kind).is_failure())
}

// Whether a wildcard answers any step of the host's address lookup.
pub fn is_stand_in(lines: [Line], host: Str) -> Bool {
  (resolve(lines, host, "A").path + resolve(lines, host, "AAAA").path).any(name => {
    is_under(name, apex)
      and not lines.any(line => line.kind == "NS" and is_under(name, line.owner))
      and not exists(lines, name)
      and exists(lines, wildcard_for(lines, name))
  })
}

pub fn Line.is_address(self) -> Bool { @kind == "A" or @kind == "AAAA" }

fn delegation(lines: [Line], name: Str, cut: Str) -> Delegation {
  servers = values(lines, cut, "NS")
  hidden =
    servers.filter(server => lines.any(line => line.kind == "NS" and is_under(server, line.owner)))
  glue = lines.filter(line => line.is_address() and hidden.has(line.owner))
  Delegation { name, cut, servers, hidden, glue }
}

pub fn Reply.text(self) -> Text {
  match @end {
    :found(found) => found.join(", ")
    :nothing => "no answer"
    :outside(name) => "whatever {name} answers"
    :goes_round => "an alias loop"
    :referred(referral) => {
      text = "{referral.name} is delegated to {referral.servers.join(", ")}"
      glue = Set.of(referral.glue.map(line => "{line.owner} at {line.value}")).into_list().sorted()
      if glue.is_empty() { text } else { "{text}, with {glue.join(", ")}" }
    }
  }
}

pub fn answer(lines: [Line], name: Str, kind: Str) -> Text { resolve(lines, name, kind).text() }

// Zones use the labels a, b and *, two deep. So this has all of their names, and a name in each
// gap.
pub fn every_name() -> List<Text> {
  var all: List<Text> = [apex], level: List<Text> = [apex]
  for _ in 0..3 {
    level = level.flat_map(above => ["a.{above}", "b.{above}", "*.{above}", "z.{above}"])
    all += level
  }

  all
}

// The loop that each lookup goes round, if it does.
pub fn loops(lines: [Line]) -> List<List<Text>> {
  every_name().flat_map(name => {
    ["A", "AAAA", "MX"].filter_map(kind => {
      reply = resolve(lines, name, kind)
      if reply.end is not :goes_round { return none }

      // By its end, the lookup is in the loop.
      Set.of(resolve(lines, try reply.path.last(), kind).path).keys()
    })
  })
}

pub fn random_name(edit rng: Rng) -> Text {
  var name: Text = apex
  for _ in 0..[0, 1, 1, 1, 2, 2][rng.below(6)] { name = "{["a", "b", "*"][rng.below(3)]}.{name}" }
  name
}

fn random_line(edit rng: Rng) -> Line {
  owner = random_name(edit rng)
  host: Text = if rng.below(6) == 0 { "x.net" } else { random_name(edit rng) }
  number = 1 + rng.below(3)
  match rng.below(12) {
    0..=2 => Line { owner, kind: "A", value: "192.0.2.{number}" }
    3 => Line { owner, kind: "AAAA", value: "::{number}" }
    4..=5 => Line { owner, kind: "MX", value: "10 {host}" }
    6..=8 => Line { owner, kind: "CNAME", value: host }
    9 => Line { owner, kind: "ALIAS", value: host }
    10 => Line { owner, kind: "NS", value: host }
    else => Line { owner, kind: "DS", value: "{number} 8 2 ab" }
  }
}

// Whether a server would accept the record beside the others. The domain's own NS records and a
// CNAME there have plain tests of their own.
pub fn may_add(lines: [Line], new: Line) -> Bool {
  if new.kind == "NS" and new.owner.starts_with("*") { return false }
  if new.owner == apex and (new.kind == "NS" or new.kind == "CNAME") { return false }
  not lines.filter(line => line.owner == new.owner).any(line => {
    line.kind == "CNAME" or new.kind == "CNAME" or (line.kind == "ALIAS" and new.kind == "ALIAS")
  })
}

pub fn add_random_lines(edit lines: List<Line>, count: Int, edit rng: Rng) {
  for _ in 0..count {
    line = random_line(edit rng)
    if may_add(lines, line) { lines.push(line) }
  }
}

// Returns a zone, and a copy with a few records dropped and added.
pub fn random_pair(edit rng: Rng) -> (List<Line>, List<Line>) {
  var before = List<Line>()
  add_random_lines(edit before, rng.below(14), edit rng)
  var after = before.filter(_ => rng.below(5) > 0)
  add_random_lines(edit after, rng.below(4), edit rng)
  (before, after)
}

// Returns a zone that's mostly aliases, many to themselves, so that it often has several loops.
pub fn random_aliases(edit rng: Rng) -> List<Line> {
  var lines = List<Line>()
  add_random_lines(edit lines, rng.below(4), edit rng)
  for _ in 0..8 {
    owner = random_name(edit rng)
    value: Text = if rng.below(5) == 0 { owner } else { random_name(edit rng) }
    line = Line { owner, kind: ["CNAME", "ALIAS"][rng.below(2)], value }
    if may_add(lines, line) { lines.push(line) }
  }

  lines
}

pub fn write(lines: [Line]) -> Text {
  lines
    .map(line => {
      dot = if ["MX", "SRV", "PTR", "CNAME", "ALIAS", "NS"].has(line.kind) { "." } else { "" }
      value: Text = if line.cut == 0 {
        line.value
      } else {
        "{line.value[..line.cut + 1]}\" \"{line.value[line.cut + 1..]}"
      }

      "{line.owner}. {line.kind} {value}{dot}\n"
    })
    .join("")
}
