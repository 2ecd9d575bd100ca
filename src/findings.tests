import ./samples { zone }

fn short(name: Name) -> Text {
  name.text().trim_suffix(".example.com").replace("example.com", "@")
}

// One line for each finding: its severity, its cause and its lookups.
fn outline(old_file: Str, new_file: Str, planned: Str = "") -> List<Text> {
  before = zone(old_file)
  after = zone(new_file)
  find(before, after, moves.parse(planned), trials.choose(before, after)).findings.map(finding => {
    asked = finding.changes.map(change => "{short(change.name)} {change.kind.text()}").join(", ")
    cause = finding.cause()
    "{finding.severity().name} by {short(cause.owner)} {cause.kind.text()}: {asked}"
  })
}

test "files that are written differently but answer alike have no findings" {
  expect outline(
    "@ NS ns.old.net.\nwww CNAME web\nweb A 192.0.2.1\nweb A 192.0.2.2\nx A 192.0.2.3\n* A 192.0.2.3",
    "@ NS ns.new.net.\nWEB A 192.0.2.2\nweb A 192.0.2.1\nwww ALIAS Web\n* A 192.0.2.3\nx CNAME y",
  ).is_empty()
}

test "changes are grouped under their cause" {
  aliases = "www CNAME web\nblog CNAME www\n"
  expect outline(aliases + "web A 192.0.2.1", aliases + "web A 192.0.2.2")
    == ["changed_answer by web A: blog A, web A, www A"]
}

test "lost answers come before changed ones, and those before new ones" {
  expect outline("b TXT x\nc TXT x", "a TXT x\nb TXT X") == [
    "lost_answer by c TXT: c TXT",
    "changed_answer by b TXT: b TXT",
    "new_answer by a TXT: a TXT",
  ]
}

test "a new name takes itself and the gap below it away from a wildcard" {
  expect outline("* A 192.0.2.1", "* A 192.0.2.1\nx TXT new")
    == ["lost_answer by x TXT: x A, *.x A, x TXT"]
}

test "aliases to different names in one delegated subdomain differ" {
  expect outline("lab NS x.net.\nwww CNAME a.lab", "lab NS x.net.\nwww CNAME b.lab")
    == ["changed_answer by www CNAME: www A, www AAAA, www MX"]
}

test "a planned move is no finding, and nor is one that wasn't made" {
  planned = "192.0.2.1 -> 192.0.2.2"
  old_file = "a A 192.0.2.1\nb A 192.0.2.1\nc A 192.0.2.1"
  new_file = "a A 192.0.2.2\nb A 192.0.2.1\nc A 192.0.2.3"
  expect outline(old_file, new_file, planned) == ["changed_answer by c A: c A"]
}
