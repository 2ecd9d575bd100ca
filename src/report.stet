// Writes the result of a check for a person to read.
import ./checks { Check }
import ./findings { Change, Finding }
import ./lookups { Ending }
import ./loops { Loop }
import ./records
import ./senders { Refusal }
import ./zones { RecordKey, Zone }

pub fn write(check: Check) -> Text {
  count = check.findings.size.with_noun("finding", "findings")
  var text =
    "{check.before.domain.text()}: {count} from {check.trial_count.with_commas()} trial lookups\n"
  if check.intended_count > 0 {
    intended = check.intended_count.with_noun("answer", "answers")
    text.add("{intended} changed as the table of moves intends\n")
  }

  if not check.accepted.is_empty() {
    text.add("{check.accepted.size.with_noun("finding", "findings")} accepted\n")
  }

  lost_count = check.findings.count(finding => finding.severity() is :lost_mail)
  text.add(describe_findings(check, check.findings[..lost_count], 1))
  text.add(section("Senders no longer allowed", describe_senders(check.refusals)))
  text.add(describe_findings(check, check.findings[lost_count..], lost_count + 1))
  text.add(describe_accepted(check))

  all_loops = check.new_loops.map(each => describe_loop("new", each))
    + check.old_loops.map(each => describe_loop("old", each))
  text + section("Alias loops", all_loops) + section("Warnings", check.warnings)
}

fn heading(title: Str) -> Text { "\n== {title} ==\n" }

fn section(title: Str, lines: [Text]) -> Text {
  if lines.is_empty() { "" } else { "{heading(title)}\n{lines.join("\n")}\n" }
}

fn describe_findings(check: Check, found: [Finding], first_number: Int) -> Text {
  var text = ""
  for at, finding in found {
    if at == 0 or found[at - 1].severity() != finding.severity() {
      text.add(heading(finding.severity().heading))
    }

    text.add(describe_finding(check, finding, first_number + at))
  }

  text
}

fn describe_accepted(check: Check) -> Text {
  if check.accepted.is_empty() { return "" }

  var text = heading("Accepted")
  for at, finding in check.accepted {
    text.add(describe_finding(check, finding, check.findings.size + 1 + at))
  }

  text
}

fn describe_finding(check: Check, finding: Finding, number: Int) -> Text {
  "\n{number}. {describe_cause(check, finding.cause())}"
    + describe_lost_mail(finding)
    + describe_changes(check, finding)
}

fn describe_senders(refusals: [Refusal]) -> List<Text> {
  var lines = refusals.map(describe_refusal)
  lines.sort()
  lines
}

fn describe_refusal(refusal: Refusal) -> Text {
  :known(old_address, new_address) =
    refusal.sender else return "{refusal.name.text()}: other senders get {refusal.verdict.word}"

  var line = "{refusal.name.text()}: {new_address}"
  if new_address != old_address { line.add(" (moved from {old_address})") }
  line.add(" gets {refusal.verdict.word}")
  if not refusal.unchecked.is_empty() { line.add("; not checked: {refusal.unchecked.join(" ")}") }
  line
}

fn describe_loop(side: Str, members: Loop) -> Text {
  "{side} file: {members.map(name => name.text()).join(" -> ")} -> {members[0].text()}"
}

fn describe_cause(check: Check, cause: RecordKey) -> Text {
  before = describe_records("old", check.before, cause)
  after = describe_records("new", check.after, cause)
  verb = if before is none { "added" } else if after is none { "removed" } else { "changed" }
  "{cause.owner.text()} {cause.kind.text()} was {verb}\n{before else ""}{after else ""}"
}

fn describe_records(side: Str, zone: Zone, key: RecordKey) -> Text? {
  set = try zone.records(key.owner, key.kind)
  "   {side} file, line {set.line}: {records.sorted_texts(set.values).join(", ")}\n"
}

fn describe_lost_mail(finding: Finding) -> Text {
  recipients = Set.of(finding.changes.flat_map(change => change.lost_mail)).into_list().sorted()
  if recipients.is_empty() { return "" }
  "   mail is lost for {recipients.map(name => name.text()).join(", ")}\n"
}

// Lookups of one name that changed in the same way are shown as one.
fn describe_changes(check: Check, finding: Finding) -> Text {
  var text = ""
  for alike in finding.changes.chunks_by(change => (change.name, describe_answers(check, change))) {
    name = alike[0].name
    kinds = alike.map(change => change.kind.text()).join(", ")
    gap = if name.is_wildcard() { " (or any unlisted name in its place)" } else { "" }
    text.add("   lookup {name.text()} {kinds}{gap}\n{describe_answers(check, alike[0])}")
  }

  text
}

fn describe_answers(check: Check, change: Change) -> Text {
  before = describe_answer(check.before, change, change.before)
  after = describe_answer(check.after, change, change.after)
  "     old: {before}\n     new: {after}\n"
}

// Says where the lookup ended up, if an alias or a wildcard took it to another name.
fn describe_answer(zone: Zone, change: Change, ending: Ending) -> Text {
  text = ending.answer.text()
  if ending.answer is not :records(_) | :nothing { return text }

  end = ending.last_name
  source = if zone.locate(end) is :wildcard(owner) { owner } else { end }
  if source == change.name { text } else { "{text} (from {source.text()})" }
}
