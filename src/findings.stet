// Runs the trial lookups on both sides, and groups the changed answers by their cause.
import ./causes { Side }
import ./lookups { Answer, Ending, look_up }
import ./mail
import ./moves { Moves }
import ./names { Name }
import ./records { Kind }
import ./trials { Trials }
import ./zones { RecordKey, Zone }

// The worst comes first.
pub table Severity | heading: Str {
  lost_mail        | "Lost mail delivery"
  changed_mail     | "Other changes to mail"
  lost_answer      | "Lost answers"
  changed_answer   | "Changed answers"
  new_answer       | "New answers"
}

// A lookup whose answers differ.
pub data Change {
  name: Name,
  kind: Kind,
  before: Ending,
  after: Ending,
  severity: Severity,
  cause: RecordKey,
  lost_mail: List<Name>,  // the names whose mail this change stops
}

// The changes that one record caused, with the worst first.
pub data Finding { changes: List<Change> } where changes.size > 0

pub fn Finding.cause(self) -> read RecordKey { @changes[0].cause }
pub fn Finding.severity(self) -> Severity { @changes[0].severity }

// `intended_count` is how many lookups changed just as the table of moves says.
pub data Outcome { findings: List<Finding>, intended_count: Int }

pub fn find(before: Zone, after: Zone, planned: Moves, tried: Trials) -> Outcome {
  survey = mail.survey(before, after, planned, tried.names)
  judge = Judge { before: Side(before), after: Side(after), planned, survey }
  var changes = List<Change>(), intended_count = 0
  for name in tried.names {
    for kind in tried.kinds {
      match take judge.try_lookup(name, kind) {
        :same => {}
        :intended => intended_count += 1
        :changed(change) => changes.push(change)
      }
    }
  }

  Outcome { findings: group(changes), intended_count }
}

type Judge { before: Side, after: Side, planned: read Moves, survey: mail.Survey }
type Verdict = same | intended | changed(Change)

fn Judge.try_lookup(self, name: Name, kind: Kind) -> Verdict {
  was = look_up(@before.zone, name, kind)
  now = look_up(@after.zone, name, kind)
  if was.answer == now.answer { return :same }

  lost_mail: List<Name> = @survey.losses.get((name, kind)) else []
  if lost_mail.is_empty() and @planned.explain(was, now) { return :intended }

  severity: Severity = if not lost_mail.is_empty() {
    :lost_mail
  } else if @survey.concerns_mail(name, kind, was.answer, now.answer) {
    :changed_mail
  } else {
    rate(was.answer, now.answer)
  }

  cause = causes.blame(@before, @after, causes.parting_name(was, now), kind)
  :changed(Change {
    name,
    kind,
    before: was.ending(),
    after: now.ending(),
    severity,
    cause,
    lost_mail,
  })
}

fn rate(before: Answer, after: Answer) -> Severity {
  match (before.is_failure(), after.is_failure()) {
    (false, true) => :lost_answer
    (true, false) => :new_answer
    else => :changed_answer
  }
}

// The worst finding comes first, since each is placed where its worst change is met.
fn group(take changes: List<Change>) -> List<Finding> {
  changes.sort_by(change => Int(change.severity))
  var findings = List<Finding>(), positions = Map<RecordKey, Int>()
  for change in take changes {
    if positions.get(change.cause) is some(at) {
      findings[at].changes.push(change)
    } else {
      positions[change.cause] = findings.size
      findings.push(Finding { changes: [change] })
    }
  }

  findings
}
