// Random tests of the whole check, on lost mail.
import random { Rng }
import ./checks { Check, all_changes, check_migration, compare, for_random, shown_name }
import ./model { Line, every_name, is_stand_in }
import ./model_mail
import ./model_moves { Migration, Move }

fn losers(check: Check) -> Set<Text> {
  Set.of(all_changes(check).flat_map(change => change.lost_mail).map(name => name.text()))
}

// Expects the report to begin with the lost mail, and to name just those who lose it.
pub fn expect_lost_mail(made: Migration, check: Check) {
  first = check.findings[..check.findings.count(finding => finding.severity() is :lost_mail)]
  expect first.all(finding => finding.severity() is :lost_mail)
  expect first.all(finding => finding.changes.any(change => not change.lost_mail.is_empty()))

  lost = first.flat_map(finding => finding.changes).flat_map(change => change.lost_mail)
  for name in every_name() {
    if model_mail.loses_mail(made, name) {
      shown = shown_name(made.before + made.after, name)
      expect lost.any(reported => reported.text() == shown)
    }
  }

  for name in lost.map(each => each.text()) {
    expect model_mail.loses_mail(made, name)
    expect not model_mail.bounces(made.before, name)
    expect model_mail.mail_servers(made.after, name)
      .all(host => is_stand_in(made.after, host) or model_mail.is_numeric(host))
  }
}

test "mail that starts to bounce is reported first, whatever was planned" (seed: u64) {
  plan = [
    Move { from: "a.example.com", to: "b.example.com" },
    Move { from: "x.net", to: "a.example.com" },
    Move { from: "b.example.com", to: "a.b.example.com" },
  ]
  for_random(seed, model.random_pair, ((before, after), _) => {
    check = compare(before, after, model_moves.write(plan))
    expect_lost_mail(Migration { before, after, plan }, check)
  })
}

test "mail that bounces or falls back to another server is lost, with any moves" (seed: u64) {
  for_random(seed, model_moves.random_migration, (made, _) => {
    expect_lost_mail(made, check_migration(made))
  })
}

// Writes some of the MX hosts as addresses.
fn with_numeric_hosts(lines: [Line], edit rng: Rng) -> List<Line> {
  lines.map(line => {
    is_changed = line.kind == "MX" and rng.below(2) == 0
    if is_changed { Line { ..line, value: "10 192.0.2.{1 + rng.below(2)}" } } else { line }
  })
}

test "an address is a mail server only for a name that already had it as one" (seed: u64) {
  for_random(seed, model_moves.random_migration, (made, rng) => {
    before = with_numeric_hosts(made.before, edit rng)
    after = with_numeric_hosts(made.after, edit rng)
    check = compare(before, after, model_moves.write(made.plan))
    expect_lost_mail(Migration { before, after, plan: made.plan }, check)
  })
}

test "a new wildcard for some other server hides no lost mail" (seed: u64) {
  for_random(seed, model_moves.random_migration, (made, rng) => {
    before = made.before.filter(line => not model.write([line]).contains("*"))
    after = made.after.filter(line => not model.write([line]).contains("*"))
    (kind, value) = [("A", "203.0.113.80"), ("ALIAS", "web.net")][rng.below(2)]
    wildcards = ["*", "*.a", "*.b"].map(name => Line { owner: "{name}.example.com", kind, value })
    planned = model_moves.write(made.plan)
    lost = losers(compare(before, after, planned))
    expect losers(compare(before, after + wildcards, planned)).has_all(lost)
  })
}

test "renumbering every server as planned doesn't change whose mail is lost" (seed: u64) {
  next = Map.of_pairs<Text, Text>([
    ("192.0.2.1", "192.0.2.2"),
    ("192.0.2.2", "192.0.2.3"),
    ("192.0.2.3", "192.0.2.1"),
    ("::1", "::2"),
    ("::2", "::1"),
  ])
  planned = next.map((from, to) => "{from} -> {to}").join("\n")
  for_random(seed, model_moves.random_migration, (made, _) => {
    renumbered =
      made.after.map(line => Line { ..line, value: next.get(line.value) else line.value })

    // A stand-in that's renumbered back to its old addresses shows no change, so it counts again.
    lost = losers(compare(made.before, made.after)).filter(name => {
      not model_mail.receivers(renumbered, name).any(host => {
        model_mail.receivers(made.before, name).has(host)
          and not (model_mail.has_mail_server(made.before, name)
            and model_mail.falls_back(renumbered, name))
          and model_mail.keeps_addresses(Migration { ..made, after: renumbered }, host)
      })
    })

    expect losers(compare(made.before, renumbered, planned)) == lost
  })
}
