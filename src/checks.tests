// These tests hold the whole check to the rules in NOTES.md, on random zones. This file has the
// helpers, findings, loops, and order and case. Each other topic has its own, such as
// checks_mail.tests.
import random { Rng }
import ./model { Line, Reply, answer, every_name, has_address, is_stand_in, resolve }
import ./model_moves { Migration, Move }
import ./report
import ./samples { zone }

const zones_per_seed = 5

// Runs a test on several cases that `make` draws. The test may draw more from the same generator.
pub fn for_random<T, E>(seed: u64, make: fn(edit Rng) -> T, test_case: fn(T, edit Rng) fails E) {
  var rng = random.new(seed)
  for _ in 0..zones_per_seed { test_case(make(edit rng), edit rng) }
}

pub fn compare(before: [Line], after: [Line], planned: Str = "") -> Check {
  run(zone(model.write(before)), zone(model.write(after)), moves.parse(planned), Set())
}

pub fn check_migration(made: Migration) -> Check {
  compare(made.before, made.after, model_moves.write(made.plan))
}

pub fn all_changes(check: Check) -> List<findings.Change> {
  check.findings.flat_map(finding => finding.changes)
}

// The name that speaks for another in a report: itself if a file lists it, or else its gap.
pub fn shown_name(lines: [Line], name: Str) -> Text {
  var listed: Text = name
  while listed != model.apex and not lines.any(line => line.mentions(listed)) {
    listed = model.parent(listed)
  }

  if listed == name { listed } else { "*.{listed}" }
}

fn expect_true_findings(before: [Line], after: [Line], found: [findings.Finding]) {
  expect Set.of(found.map(finding => finding.cause())).size == found.size
  for finding in found {
    owner = finding.cause().owner.text()
    blamed = finding.cause().kind.text()
    expect model.values(before, owner, blamed) != model.values(after, owner, blamed)

    for change in finding.changes {
      was = answer(before, change.name.text(), change.kind.text())
      now = answer(after, change.name.text(), change.kind.text())
      expect was != now and change.cause == finding.cause()
      expect change.before.answer.text() == was and change.after.answer.text() == now
    }
  }
}

test "each finding shows the model's answers, and blames a record that differs" (seed: u64) {
  for_random(seed, model.random_pair, ((before, after), _) => {
    expect_true_findings(before, after, compare(before, after).findings)
  })
}

test "the findings are as true where servers have moved" (seed: u64) {
  for_random(seed, model_moves.random_migration, (made, _) => {
    check = check_migration(made)
    expect_true_findings(made.before, made.after, check.findings)
  })
}

// Reads each lookup back from a printed report, as "NAME TYPE: OLD -> NEW".
pub fn printed_lookups(text: Str) -> List<Text> {
  lines = text.lines().map(line => line.cut_text(" (").0)
  var shown = List<Text>()
  for at, line in lines {
    some((name, some(kinds))) =
      line.strip_prefix("   lookup ").map(rest => rest.cut(' ')) else continue
    was = lines[at + 1].trim_prefix("     old: ")
    now = lines[at + 2].trim_prefix("     new: ")
    for kind in kinds.split_text(", ") { shown.push("{name} {kind}: {was} -> {now}") }
  }

  shown
}

test "the printed report has every change, loss of mail and loop, in order" (seed: u64) {
  for_random(seed, model_moves.random_migration, (made, _) => {
    check = check_migration(made)
    text = report.write(check)
    expect printed_lookups(text) == all_changes(check).map(change => {
      name = change.name.text()
      kind = change.kind.text()
      "{name} {kind}: {answer(made.before, name, kind)} -> {answer(made.after, name, kind)}"
    })

    printed_losses = text.lines()
      .filter_map(line => line.strip_prefix("   mail is lost for "))
      .flat_map(rest => rest.split_text(", ").map(name => copy name))
    lost = all_changes(check).flat_map(change => change.lost_mail).map(name => name.text())
    expect Set.of(printed_losses) == Set.of(lost)

    expect text.count("\nold file: ") == check.old_loops.size
    expect text.count("\nnew file: ") == check.new_loops.size
  })
}

// A referral begins with the name that was asked for, which this leaves out.
fn unnamed_answer(lines: [Line], name: Str, kind: Str) -> Text {
  answer(lines, name, kind).trim_prefix("{name} is ")
}

// An answer's values, servers and glue, in no order.
fn parts(text: Str) -> Set<Text> {
  Set.of(text.replace("with ", "").split_text(", ").map(part => copy part))
}

// Expects each lookup whose answers differ to be reported, or one that goes the same way.
pub fn expect_reported(
  before: [Line],
  after: [Line],
  check: Check,
  is_excused: fn(Str, Reply, Reply) -> Bool,
) {
  changes = all_changes(check)
  rare_kinds = ["DS", "SRV", "PTR"].filter(kind => (before + after).any(line => line.kind == kind))
  for kind in ["A", "AAAA", "MX"] + rare_kinds {
    reported =
      changes.filter(change => change.kind.text() == kind).map(change => change.name.text())
    for name in every_name() {
      was = resolve(before, name, kind)
      now = resolve(after, name, kind)
      if was.text() == now.text() or is_excused(kind, was, now) { continue }

      shown = shown_name(before + after, name)
      expect reported.has(shown)
      expect unnamed_answer(before, shown, kind) == unnamed_answer(before, name, kind)
      expect unnamed_answer(after, shown, kind) == unnamed_answer(after, name, kind)
    }
  }
}

test "every changed answer is reported, unless a move explains it" (seed: u64, has_move: Bool) {
  for_random(seed, model.random_pair, ((before, after), _) => {
    check = compare(before, after, if has_move { "192.0.2.1 -> 192.0.2.2" } else { "" })
    expect_reported(before, after, check, (_, was, now) => {
      has_move and parts(was.text().replace("192.0.2.1", "192.0.2.2")) == parts(now.text())
    })
  })
}

test "a name server's address can't change unnoticed, wherever it's written" (seed: u64) {
  for_random(seed, model.random_pair, ((lines, _), rng) => {
    server = "ns.{model.random_name(edit rng)}"
    served = lines + [Line { owner: "lab.example.com", kind: "NS", value: server }]
    check = compare(
      served + [Line { owner: server, kind: "A", value: "192.0.2.1" }],
      served + [Line { owner: server, kind: "A", value: "192.0.2.2" }],
    )
    expect check.findings.map(finding => finding.cause().owner.text()) == [server]
  })
}

test "a loop is reported just where a lookup goes round one" (seed: u64) {
  for_random(seed, model.random_pair, ((before, after), _) => {
    check = compare(before, after)
    for (lines, reported) in [(before, check.old_loops[..]), (after, check.new_loops[..])] {
      goes_round = every_name().filter(name => {
        ["A", "AAAA", "MX"].any(kind => answer(lines, name, kind) == "an alias loop")
      })

      expect reported.is_empty() == goes_round.is_empty()
      expect reported.all(members => members.all(name => goes_round.has(name.text())))
    }
  })
}

// A loop's links, which are the same wherever it's begun.
fn links(members: [Text]) -> List<Text> {
  List.filled_by(members.size, at => "{members[at]} -> {members[(at + 1) % members.size]}").sorted()
}

test "each of several loops is reported once, with just its own names in order" (seed: u64) {
  for_random(seed, model.random_aliases, (before, rng) => {
    after = model.random_aliases(edit rng)
    check = compare(before, after)
    for (lines, reported) in [(before[..], check.old_loops[..]), (after[..], check.new_loops[..])] {
      expected = Set.of(model.loops(lines).map(members => links(members))).into_list()
      found = reported.map(members => links(members.map(name => name.text())))
      expect found.sorted() == expected.sorted()
    }

    expect check.passed() == (check.findings.is_empty() and model.loops(after).is_empty())
  })
}

// Writes the same lines in another order and another case, with some of a zone's names relative.
pub fn respell(file: Str, edit rng: Rng) -> Text {
  var written = file.lines().map(line => {
    // Case counts in a text that isn't a policy, and between a policy and its repeat.
    is_repeated_text = line.contains(" TXT ") and file.count(line) > 1
    if line.contains("spf2") or is_repeated_text { return copy line }

    spelled = if rng.below(2) == 0 { line.replace(".example.com.", "") } else { copy line }
    spelled.bytes
      .map(byte => if rng.below(2) == 0 { byte.upper_ascii() } else { byte })
      .utf8_lossy()
  })

  rng.shuffle(edit written)
  written.join("\n")
}

fn without_line_numbers(text: Str) -> List<Text> {
  text.lines()
    .map(line => if line.contains(" file, line ") { line.cut(':').1 else line } else { line })
}

test "record order and letter case change nothing in the report but line numbers" (seed: u64) {
  for_random(seed, model.random_pair, ((before, after), rng) => {
    expect run(
      zone(model.write(before)),
      zone(respell(model.write(before), edit rng)),
      Moves(),
      Set(),
    ).findings.is_empty()

    respelled = run(
      zone(respell(model.write(before), edit rng)),
      zone(respell(model.write(after), edit rng)),
      Moves(),
      Set(),
    )
    expect without_line_numbers(report.write(respelled))
      == without_line_numbers(report.write(compare(before, after)))
  })
}

pub fn expect_same_when_respelled(made: Migration, edit rng: Rng) {
  before = zone(respell(model.write(made.before), edit rng))
  after = zone(respell(model.write(made.after), edit rng))
  planned = moves.parse(respell(model_moves.write(made.plan), edit rng))
  expect without_line_numbers(report.write(run(before, after, planned, Set())))
    == without_line_numbers(report.write(check_migration(made)))
}

const sample = """
  $ORIGIN example.com.
  @ 1h IN SOA ns admin ( 1 2
    3 4 5 ) ; comment
    MX 10 mail
  mail AAAA ::1
  *.a\\.b CNAME @
  t TXT "a\\"\\065" b
  lab NS ns.lab
  lab DS 1 8 2 ab
  h HTTPS 1 . alpn="h2"
  """

test "a damaged file is compared or refused" (damage: List<(u16, u8?)>) {
  var file = copy sample.bytes
  for (position, new_byte) in damage.first_items(4) {
    at = Int(position) % file.size
    if new_byte is some(byte) { file[at] = byte } else { _ = file.remove(at) }
  }

  _ = moves.parse(file) catch _ { Moves() }
  damaged = zone(file.utf8_lossy()) catch _ { return }
  expect report.write(run(zone(sample), damaged, Moves(), Set())).bytes
    .all(byte => byte is '\n' | ' '..='~')
}
