// Random tests of the whole check, on the table of moves.
import ./checks {
  all_changes, check_migration, compare, expect_reported, expect_same_when_respelled, for_random,
}
import ./model { Line, has_address, resolve }
import ./model_moves
import ./model_senders

test "with any table of moves, just the changes that it explains are left out" (seed: u64) {
  for_random(seed, model_moves.random_migration, (made, _) => {
    check = check_migration(made)
    expect_reported(made.before, made.after, check, (kind, was, now) => {
      model_moves.explains(made, kind, was, now)
    })

    for change in all_changes(check).filter(change => change.lost_mail.is_empty()) {
      was = resolve(made.before, change.name.text(), change.kind.text())
      now = resolve(made.after, change.name.text(), change.kind.text())
      expect not model_moves.explains(made, change.kind.text(), was, now)
    }
  })
}

test "no table of moves passes a new MX, SRV or NS host that has no address" (seed: u64) {
  for_random(seed, model_moves.random_migration, (made, _) => {
    check = check_migration(made)
    for line in made.after {
      kind: Text = if line.kind == "SRV" { "SRV" } else { "MX" }
      host = model.server_of(line.value)
      is_new = model_moves.servers(resolve(made.after, line.owner, kind), kind).has(host)
        and not model_moves.servers(resolve(made.before, line.owner, kind), kind).has(host)
      if ["MX", "SRV", "NS"].has(line.kind) and is_new and not has_address(made.after, host) {
        expect all_changes(check).any(change => {
          change.name.text() == line.owner and change.kind.text() == kind
        })
      }
    }
  })
}

test "a host that moves to a wildcard for some other server is never intended" (seed: u64) {
  for_random(seed, model_moves.random_migration, (made, rng) => {
    record = rng.choice(
      made.before.filter(line => ["MX", "SRV", "NS", "CNAME", "ALIAS"].has(line.kind))
    ) else return
    host = model.server_of(record.value)
    if host.contains("*") { return }

    before = made.before + [Line { owner: "*.z.example.com", kind: "A", value: "203.0.113.80" }]
    after = before.map(line => {
      is_moved = line.owner == record.owner
        and line.kind == record.kind
        and model.server_of(line.value) == host
      if is_moved {
        Line { ..line, value: "{line.value.trim_suffix(host)}new.z.example.com" }
      } else {
        line
      }
    })

    expect compare(before, after, "{host} -> new.z.example.com").intended_count == 0
  })
}

test "a changed text is left out just if the model says that the table explains it" (seed: u64) {
  for_random(seed, model_senders.random_migration, (made, _) => {
    check = check_migration(made)
    reported =
      all_changes(check).filter(change => change.kind is :txt).map(change => change.name.text())
    for owner in Set.of(made.before.map(line => line.owner)) {
      :found(was) = resolve(made.before, owner, "TXT").end else continue
      :found(now) = resolve(made.after, owner, "TXT").end else continue
      expect reported.has(owner) == (was != now and not model_senders.explains(made, was, now))
    }
  })
}

test "order and letter case change nothing with a table of moves, or in it" (seed: u64) {
  for_random(seed, model_moves.random_migration, expect_same_when_respelled)
}
