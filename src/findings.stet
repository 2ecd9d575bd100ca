// Runs the trial lookups on both sides, and groups the changed answers by their cause.
import ./causes { Side }
import ./lookups { Answer, Lookup, look_up }
import ./names { Name }
import ./records { Kind }
import ./trials { Trials }
import ./zones { RecordKey, Zone }

// The worst comes first.
pub table Severity | heading: Str {
  lost_answer      | "Lost answers"
  changed_answer   | "Changed answers"
  new_answer       | "New answers"
}

// A lookup whose answers differ.
pub data Change {
  name: Name,
  kind: Kind,
  before: Lookup,
  after: Lookup,
  severity: Severity,
  cause: RecordKey,
}

// The changes that one record caused, with the worst first.
pub data Finding { changes: List<Change> } where changes.size > 0

pub fn Finding.cause(self) -> read RecordKey { @changes[0].cause }
pub fn Finding.severity(self) -> Severity { @changes[0].severity }

pub fn find(before: Zone, after: Zone, tried: Trials) -> List<Finding> {
  group(find_changes(Side(before), Side(after), tried))
}

fn find_changes(before: Side, after: Side, tried: Trials) -> List<Change> {
  var changes = List<Change>()
  for name in tried.names {
    for kind in tried.kinds {
      if try_lookup(before, after, name, kind) is some(change) { changes.push(change) }
    }
  }

  changes
}

fn try_lookup(before: Side, after: Side, name: Name, kind: Kind) -> Change? {
  was = look_up(before.zone, name, kind)
  now = look_up(after.zone, name, kind)
  if was.answer == now.answer { return none }

  severity = rate(was.answer, now.answer)
  cause = causes.blame(before, after, causes.parting_name(was, now), kind)
  Change { name, kind, before: was, after: now, severity, cause }
}

fn rate(before: Answer, after: Answer) -> Severity {
  match (before.is_failure(), after.is_failure()) {
    (false, true) => :lost_answer
    (true, false) => :new_answer
    else => :changed_answer
  }
}

// The worst finding comes first, since each is placed where its worst change is met.
fn group(take changes: List<Change>) -> List<Finding> {
  changes.sort_by(change => Int(change.severity))
  var findings = List<Finding>(), positions = Map<RecordKey, Int>()
  for change in take changes {
    if positions.get(change.cause) is some(at) {
      findings[at].changes.push(change)
    } else {
      positions[change.cause] = findings.size
      findings.push(Finding { changes: [change] })
    }
  }

  findings
}
