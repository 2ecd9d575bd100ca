// Random tests of the whole check, on the accept list.
import random { Rng }
import ./accept_list
import ./checks { Check, all_changes, check_migration, for_random, respell, run }
import ./checks_mail { expect_lost_mail }
import ./model { has_address }
import ./model_accepting
import ./model_moves { Migration }
import ./model_senders
import ./moves
import ./report
import ./samples { zone }

fn expect_accepted(made: Migration, edit rng: Rng) {
  plain = check_migration(made)
  share = rng.below(4)
  listed = (made.before + made.after)
    .map(line => "{line.owner} {line.kind}")
    .filter(_ => rng.below(3) < share)
  file = respell(listed.map(record => record.replace(" ", ". ")).join("\n"), edit rng)
  check = run(
    plain.before,
    plain.after,
    moves.parse(model_moves.write(made.plan)),
    accept_list.parse(file, samples.domain()),
  )

  var accepted = copy listed, warned = Set<Text>()
  for finding in plain.findings.filter(each => each.severity() is not :lost_mail) {
    heading = "{finding.cause().owner.text()} {finding.cause().kind.text()}"
    asked = finding.changes.map(change => "{change.name.text()} {change.kind.text()}")
    lines = model_accepting.dead_end_warnings(made.after, asked)
    if listed.has(heading) and not lines.is_empty() {
      accepted.retain(record => record != heading)
      warned.extend(lines)
    }
  }

  expected = model_accepting.with_accepted(report.write(plain), accepted)
  expect check.warnings.sorted() == (plain.warnings + warned.keys()).sorted()
  other_warnings = check.warnings.filter(line => not warned.has(line))
  expect report.write(Check { ..check, warnings: other_warnings }) == expected
  expect check.passed()
    == (expected.contains(": 0 findings")
      and not expected.contains("== Senders no longer allowed ==")
      and plain.new_loops.is_empty())
  expect_lost_mail(made, check)
}

test "an accept list moves just its findings down the report, and hides no lost mail" (seed: u64) {
  for_random(seed, model_moves.random_migration, expect_accepted)
}

test "an accept list hides no refused sender" (seed: u64) {
  for_random(seed, model_senders.random_migration, expect_accepted)
}

test "no list passes an alias, MX, SRV or NS record whose host has lost its address" (seed: u64) {
  for_random(seed, model_moves.random_migration, (made, _) => {
    everything = (made.before + made.after).map(line => "{line.owner}. {line.kind}").join("\n")
    check = run(
      zone(model.write(made.before)),
      zone(model.write(made.after)),
      moves.parse(model_moves.write(made.plan)),
      accept_list.parse(everything, samples.domain()),
    )

    for host in made.after.filter(model_accepting.relies_on_host)
        .map(line => model.server_of(line.value)) {
      if has_address(made.before, host) and not has_address(made.after, host) {
        expect not check.passed()
        expect not check.new_loops.is_empty()
          or all_changes(check)
            .any(change => change.name.text() == host and change.kind.is_address())
      }
    }
  })
}
