// A plain reading of the rules for policies and senders in README.md and NOTES.md, and random
// policies to try it on. It works on text, one address at a time, and calls nothing of the
// program's.
import random { Rng }
import ./model { Line, Reply, resolve }
import ./model_moves { Migration, Move, destinations }

// A word such as `-a:x.net/30`, cut into `-`, `a`, `x.net` and `/30`.
data Term { sign: Text, keyword: Text, subject: Text, lengths: Text }

fn split_term(word: Str) -> Term {
  start = word.cut('/').0
  (keyword, subject) = start.trim_chars(signs).cut(if word.has('=') { '=' } else { ':' })
  sign: Text = if signs.has(word[0]) { word.first_bytes(1) } else { "" }
  Term { sign, keyword, subject: subject else "", lengths: word.trim_prefix(start) }
}

const signs = ascii_set("+-~?")

fn is_policy(text: Str) -> Bool { text.starts_with(`"v=spf1 `) }

fn words(policy: Str) -> List<Text> {
  policy.trim_prefix(`"v=spf1`).trim_suffix(`"`).words().map(word => copy word)
}

fn found(reply: Reply) -> List<Text> {
  if reply.end is :found(values) { values } else { [] }
}

fn is_unknown(reply: Reply) -> Bool { reply.end is :outside(_) | :referred(_) }

// No term but `all` matches this address, since it's far from all the others.
const stranger = "192.0.2.9"

// The addresses of a family differ only in their last digit, which is below 4 but for the stranger.
fn is_near(address: Str, center: Str, lengths: Str) -> Bool {
  if address.has(':') != center.has(':') { return false }

  (pair, four) = if address.has(':') { ("/127", "/126") } else { ("/31", "/30") }
  width: u8 = if lengths.contains(four) { 4 } else if lengths.contains(pair) { 2 } else { 1 }
  address[address.size - 1] / width == center[center.size - 1] / width
}

data Trail { lookups: Int = 0, skipped: List<Text> = [] }

table verdict_of(sign: Str) -> Text {
  "-"  => "fail"
  "~"  => "softfail"
  "?"  => "neutral"
  else => "pass"
}

fn check_host(lines: [Line], name: Str, address: Str, edit trail: Trail) -> Text {
  policies = found(resolve(lines, name, "TXT")).filter(text => is_policy(text))
  written = words(policies.first() else return "none")
  redirects = written.filter(word => word.starts_with("redirect="))
  if policies.size > 1 or written.has("bad") or redirects.size > 1 { return "permerror" }

  for word in written.filter(each => not redirects.has(each)) + redirects {
    term = split_term(word)
    if term.keyword == "all" { return verdict_of(term.sign) }
    if term.keyword.starts_with("ip") {
      if is_near(address, term.subject, term.lengths) { return verdict_of(term.sign) }
      continue
    }

    trail.lookups += 1
    if trail.lookups > 10 { return "permerror" }

    target: Text = if term.subject.is_empty() { name } else { term.subject }
    if term.keyword == "a" or term.keyword == "mx" {
      mx = resolve(lines, target, "MX")
      hosts: List<Text> = if term.keyword == "a" {
        [target]
      } else {
        found(mx).map(value => model.server_of(value))
      }

      replies = hosts.map(host => resolve(lines, host, if address.has(':') { "AAAA" } else { "A" }))
      if replies.flat_map(found).any(center => is_near(address, center, term.lengths)) {
        return verdict_of(term.sign)
      }

      if replies.any(is_unknown) or (term.keyword == "mx" and is_unknown(mx)) {
        trail.skipped.push(word)
      }
    } else if term.keyword == "ptr" or is_unknown(resolve(lines, target, "TXT")) {
      trail.skipped.push(word)
    } else {
      inner = check_host(lines, target, address, edit trail)
      if inner == "none" or inner == "permerror" { return "permerror" }
      if term.keyword == "redirect" { return inner }
      if inner == "pass" { return verdict_of(term.sign) }
    }
  }

  "neutral"
}

fn Term.is_single_address(self) -> Bool {
  @keyword.starts_with("ip") and ["", "/32", "/128"].has(@lengths)
}

fn gives_stranger_permerror(lines: [Line], name: Str) -> Bool {
  var trail = Trail {}
  check_host(lines, name, stranger, edit trail) == "permerror"
}

// The lines of the section "Senders no longer allowed".
pub fn refusals(made: Migration) -> List<Text> {
  policies = made.before.filter(line => line.kind == "TXT" and is_policy(line.value))
  listed = policies.flat_map(line => words(line.value)).map(word => split_term(word))
  candidates = made.before.filter(line => line.is_address()).map(line => line.value)
    + listed.filter(term => term.is_single_address()).map(term => term.subject)
    + made.plan.map(move => move.from).filter(from => addresses.has(from))

  var lines = List<Text>()
  for name in Set.of(policies.map(line => line.owner)) {
    if name.starts_with("_") or is_unknown(resolve(made.after, name, "TXT")) { continue }
    if is_unknown(resolve(made.before, name, "TXT")) { continue }

    earlier_count = lines.size
    for sender in Set.of(candidates) {
      var old_trail = Trail {}
      if check_host(made.before, name, sender, edit old_trail) != "pass" { continue }

      for address in Set.of(model_moves.moved(made.plan, sender)) {
        var trail = Trail {}
        verdict = check_host(made.after, name, address, edit trail)
        origin: Text = if address == sender { "" } else { " (moved from {sender})" }
        skipped = Set.of(trail.skipped).keys().join(" ")
        note: Text = if skipped.is_empty() { "" } else { "; not checked: {skipped}" }
        if verdict != "pass" { lines.push("{name}: {address}{origin} gets {verdict}{note}") }
      }
    }

    if lines.size == earlier_count
        and gives_stranger_permerror(made.after, name)
        and not gives_stranger_permerror(made.before, name) {
      lines.push("{name}: other senders get permerror")
    }
  }

  lines.sorted()
}

// The server that a term names, and all else about it.
fn server_and_rest(word: Str) -> (Text, Term)? {
  term = split_term(word)
  if term.is_single_address() {
    return (term.subject, Term { ..term, subject: "", lengths: "" })
  }

  if term.keyword.starts_with("ip") or term.keyword == "ptr" { return none }
  (term.subject, Term { ..term, subject: "" })
}

fn is_lacking(lines: [Line], host: Str, keyword: Str) -> Bool {
  texts = resolve(lines, host, "TXT")
  match keyword {
    "a" => not model.has_address(lines, host)
    "mx" => resolve(lines, host, "MX").is_failure()
    "include" | "redirect" =>
      not is_unknown(texts) and found(texts).count(text => is_policy(text)) != 1
    else => false
  }
}

fn has_become(made: Migration, word: Str, run: [Text]) -> Bool {
  (server, rest) = server_and_rest(word) else return run == [copy word]
  heirs = Set.of(destinations(made.plan, server))
  if heirs.is_empty() { return run == [copy word] }

  named = Set.of(
    run
      .filter_map(each => server_and_rest(each))
      .filter(parts => parts.1 == rest)
      .map(parts => parts.0)
  )
  named.size == run.size
    and (named == heirs or named == heirs.union(Set.of([server])))
    and not heirs.any(host => is_lacking(made.after, host, rest.keyword))
}

fn have_become(made: Migration, was: [Text], now: [Text]) -> Bool {
  first = was.first() else return now.is_empty()
  for cut in 1..=now.size {
    if has_become(made, first, now[..cut]) and have_become(made, was[1..], now[cut..]) {
      return true
    }
  }

  false
}

// Whether the table explains a change from one TXT answer's texts to another's.
pub fn explains(made: Migration, was: [Text], now: [Text]) -> Bool {
  now.size <= was.size
    and was.all(from => now.count(to => is_heir(made, from, to)) >= was.count(each => each == from))
    and now.all(to => was.count(from => is_heir(made, from, to)) >= now.count(each => each == to))
}

fn is_heir(made: Migration, from: Str, to: Str) -> Bool {
  if is_policy(from) and is_policy(to) {
    have_become(made, words(from), words(to))
  } else {
    from == to
  }
}

const addresses: List<Text> = ["192.0.2.1", "192.0.2.2", "192.0.2.3", "::1", "::2", "::3"]

const owners: List<Text> = [
  "example.com", "a.example.com", "b.example.com", "*.example.com", "_s.example.com",
]

fn pick(choices: [Text], edit rng: Rng) -> Text { choices[rng.below(choices.size)] }

fn random_term(hosts: [Text], edit rng: Rng) -> Text {
  sign = pick(["", "", "", "", "+", "-", "~", "?"], edit rng)
  host = pick(hosts, edit rng)
  lengths = pick(["", "", "/31", "//127", "/30//126"], edit rng)
  match rng.below(40) {
    0..=7 => "{sign}ip4:{pick(addresses[..3], edit rng)}{pick(["", "", "/32", "/31"], edit rng)}"
    8..=11 => "{sign}ip6:{pick(addresses[3..], edit rng)}{pick(["", "/128", "/127"], edit rng)}"
    12..=17 => "{sign}{pick(["a", "mx"], edit rng)}{lengths}"
    18..=23 => "{sign}{pick(["a", "mx"], edit rng)}:{host}{lengths}"
    24..=29 => "{sign}include:{host}"
    30..=31 => "redirect={host}"
    32..=33 => "{sign}ptr:{host}"
    34..=35 => "ptr a a a a a a"
    36..=38 => "{sign}all"
    else => "bad"
  }
}

// Makes a term's move. Now and then the old term stays, a new one is left out, or another slips in.
fn carry_out(word: Str, plan: [Move], edit rng: Rng) -> List<Text> {
  subject = split_term(word).subject
  var run =
    Set.of(destinations(plan, subject)).map(to => word.replace(subject, to).replace("/32", ""))
  if run.is_empty() or rng.below(4) == 0 { run.push(word) }
  rng.shuffle(edit run)
  if rng.below(30) == 0 { _ = run.pop() }
  if rng.below(30) == 0 { run.push(random_term(owners, edit rng)) }
  run
}

// Now and then a text is written again, and may be cut in another place.
fn add_text(edit lines: List<Line>, owner: Str, text: Str, edit rng: Rng) {
  for _ in 0..=rng.below(8) / 7 {
    line = Line { owner, kind: "TXT", value: "\"{text}\"", cut: rng.below(3) }
    model_moves.add(edit lines, line)
  }
}

// Returns a migration whose zones have policies, which name each other and the servers that move.
pub fn random_migration(edit rng: Rng) -> Migration {
  var made = model_moves.random_migration(edit rng)
  for _ in 0..rng.below(3) {
    made.plan.push(Move {
      from: pick(addresses[..3], edit rng),
      to: pick(addresses[..3], edit rng),
    })
  }

  hosts = owners + made.plan.map(move => move.from).filter(from => not addresses.has(from))
  for owner in owners + [pick(owners + ["z.example.com"], edit rng)] {
    was = List.filled_by(1 + rng.below(5), _ => random_term(hosts, edit rng)).join(" ")
    now = words(was).flat_map(word => carry_out(word, made.plan, edit rng)).join(" ")
    version = if rng.below(8) == 0 { "v=spf2" } else { "v=spf1" }
    add_text(edit made.before, owner, "{version} {was}", edit rng)
    if rng.below(12) > 0 {
      add_text(edit made.after, owner, "{version} {now}", edit rng)
    }
  }

  made
}
