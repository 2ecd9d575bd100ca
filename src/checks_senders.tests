// Random tests of the whole check, on the senders that are no longer allowed.
import ./checks { check_migration, expect_same_when_respelled, for_random }
import ./model_senders
import ./report

test "the report has just the senders that the model refuses" (seed: u64) {
  for_random(seed, model_senders.random_migration, (made, _) => {
    check = check_migration(made)
    expected = model_senders.refusals(made)
    text = report.write(check)
    expect text.lines().filter(line => line.contains(" get")).map(line => copy line) == expected
    expect expected.is_empty() or not check.passed()
  })
}

test "order and letter case change nothing that's said of policies" (seed: u64) {
  for_random(seed, model_senders.random_migration, expect_same_when_respelled)
}
